import test_tabs { BrowserTab, css }
import ../helpers { number_at, open_with }
import ../rules/sketch { sketch }

with test_tabs

fn open_three() -> BrowserTab {
  open_with(sketch(50, 90, [
    (:start, 9, 85), (:sit, 9, 78), (:weave_once, 9, 66), (:down, 9, 30), (:finish, 9, 5),
  ]))
}

fn names(tab: BrowserTab) -> List<Text> { tab.texts(css(".running-order .name")) }

test "each row has the walk from where the last exercise ended" {
  tab = open_three()
  expect tab.is_visible("3 signs") and names(tab) == ["Sit", "Weave Once", "Down"]
  expect tab.texts(css(".running-order .walk")) == ["7 ft", "12 ft", "9 ft"]
}

test "a sign that's inserted after a chosen row leaves no gap in the numbers" {
  tab = open_three()
  tab.click(css(".entry", showing: "Sit"))
  tab.click("Add Slow")
  expect names(tab) == ["Sit", "Slow", "Weave Once", "Down"]
  expect tab.texts(css(".running-order .count")) == ["1", "2", "3", "4"]
}

test "moving a row by the keys renumbers its sign, and leaves it on its spot" {
  tab = open_three()
  tab.click(css(".entry", showing: "Sit"))
  tab.press_in("Move Sit", "space")
  for key in ["down", "down", "space"] { tab.press(key) }
  expect names(tab) == ["Weave Once", "Down", "Sit"] and number_at(tab, 9, 78) == "3"
}

test "dragging a row to the top makes its sign the first" {
  tab = open_three()
  tab.hover("Move Down")
  tab.pointer_down()
  tab.point_at(css(".running-order ul"), 12.0, 2.0)
  tab.pointer_up()
  expect number_at(tab, 9, 30) == "1"
}
