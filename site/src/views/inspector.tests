import test_tabs { css, open_tab }
import ../helpers { begin_drag, findings, number_at, open_with, point_to }
import ../rules/helpers as courses { corner, straight }
import ../rules/sketch { feet }

with test_tabs

test "a sign that's turned away is flagged until it's turned back" {
  tab = open_with(corner())
  tab.focus("Sign 1, Right Turn")
  expect tab.texts(css(".facts span"))
    == ["5 ft from west, 10 ft from north", "Faces south, sends them east"]
  tab.click("Turn clockwise")
  expect findings(tab) == ["It's at an angle to the handler, who comes from the south."]
  tab.press("r")
  expect tab.is_visible("Faces west, sends them east")
  expect findings(tab) == ["It faces away from the handler, who comes from the south."]
  tab.click("Turn counterclockwise")
  expect tab.is_visible("Faces south-west, sends them east")
  tab.press("f")
  expect findings(tab) == []
}

test "another exercise sends the handler another way" {
  tab = open_with(corner())
  tab.focus("Sign 1, Right Turn")
  tab.type("Exercise", "270° Right")
  expect findings(tab) == ["The handler leaves sign 1 heading west, but this is behind them."]
  tab.type("Exercise", "270° Left")
  expect findings(tab) == []
}

test "removing a sign closes up the numbers, and a second press removes nothing more" {
  tab = open_tab("/")
  tab.press_in("Sign 4, Slow", "delete")
  tab.press("delete")
  expect tab.texts(css(".plan .spot text")).join(" ") == "1 2 3 4 5 6 7 8 9"
  expect number_at(tab, 16, 7) == "4"
  tab.press("ctrl+z")
  expect number_at(tab, 16, 7) == "5"
  tab.press("ctrl+shift+z")
  expect number_at(tab, 16, 7) == "4"
}

test "Start and Finish can't be removed" {
  tab = open_with(corner())
  tab.press_in(each("Start", "Finish"), "backspace")
  expect tab.is_disabled("Remove the sign") and tab.count(css(".plan .station")) == 3
}

test "the arrow keys move the chosen sign a foot at a time, and don't pan the ring" {
  tab = open_tab("/")
  tab.click("Zoom in")
  point_to(tab, 36, 20)
  tab.pointer_down()
  tab.pointer_up()
  floor = tab.bounding_box(css(".plan .floor"))
  for key in ["left", "left", "down"] { tab.press(key) }
  expect number_at(tab, 34, 21) == "2" and tab.bounding_box(css(".plan .floor")) == floor
}

test "in meters, an arrow key moves a sign by 0.2 m, and Backspace removes it" {
  tab = open_with(straight())
  tab.click("Meters")
  tab.press_in("Sign 1, Sit", "right")
  expect tab.is_visible("6.2 m from west, 7.32 m from north")
  tab.press("right")
  expect tab.is_visible("6.4 m from west, 7.32 m from north")
  tab.press("backspace")
  expect tab.texts(css(".plan .sign-card text")) == ["START", "FINISH"]
}

test "keys don't change the course in the middle of a drag" {
  tab = open_with(corner())
  begin_drag(tab, feet(5, 10), feet(5, 20))
  for key in ["delete", "m"] { tab.press(key) }
  tab.pointer_up()
  expect number_at(tab, 5, 20) == "1" and number_at(tab, 30, 10) == ""
}
