// Which of the page's two screens is showing.

pub table Screen | label: Str {
  ring           | "Plan"
  sheets         | "Print"
}

pub var showing = Screen.ring

pub fn show(chosen: Screen) { @showing = chosen }
