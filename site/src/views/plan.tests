import test_tabs { css, open_tab }
import ../helpers { corner, findings, number_at, open_with, point_to }
import ../rules/sketch { sketch }

with test_tabs

test "a drag is checked as it goes, and is one step for Undo" {
  tab = open_with(corner())
  point_to(tab, 5, 10)
  tab.pointer_down()
  point_to(tab, 5, 12)
  point_to(tab, 5, 15)
  expect findings(tab)
    == ["The handler leaves sign 1 heading east, but this is 5 ft to their left."]
  tab.pointer_up()
  expect number_at(tab, 5, 15) == "1"
  tab.click("Undo")
  expect number_at(tab, 5, 10) == "1" and tab.is_disabled("Undo")
}

test "a sign that's grabbed by its card moves as far as the pointer, and stops at the fence" {
  tab = open_with(corner())
  point_to(tab, 5, 6)
  tab.pointer_down()
  point_to(tab, 15, 16)
  expect number_at(tab, 15, 20) == "1"
  point_to(tab, 58, 16)
  tab.pointer_up()
  expect number_at(tab, 50, 20) == "1"
}

test "Escape puts a dragged sign back" {
  tab = open_with(corner())
  point_to(tab, 5, 10)
  tab.pointer_down()
  point_to(tab, 20, 20)
  tab.press("escape")
  point_to(tab, 22, 22)
  tab.pointer_up()
  expect number_at(tab, 5, 10) == "1" and tab.is_disabled("Undo")
}

test "a finger moves a sign, unless the touch is interrupted" {
  tab = open_with(corner())
  tab.finger_down(css(".plan"), 60.0, 120.0)
  tab.finger_move(css(".plan"), 60.0, 240.0)
  tab.finger_up()
  expect number_at(tab, 5, 20) == "1"

  tab.finger_down(css(".plan"), 60.0, 240.0)
  tab.finger_move(css(".plan"), 240.0, 240.0)
  expect number_at(tab, 20, 20) == "1"
  tab.cancel_touch()
  expect number_at(tab, 5, 20) == "1"
}

test "a drag ends if another tab changes the course" {
  tab = open_with(corner())
  other = open_tab("/")
  point_to(tab, 5, 10)
  tab.pointer_down()
  point_to(tab, 20, 20)
  other.click("Mirror")
  tab.pointer_up()
  expect number_at(tab, 45, 10) == "1"
}

test "a sign follows the pointer while the ring is zoomed in" {
  tab = open_tab("/")
  tab.click("Zoom in")
  point_to(tab, 36, 20)
  tab.pointer_down()
  point_to(tab, 25, 20)
  tab.pointer_up()
  expect number_at(tab, 25, 20) == "2"
}

test "a press on a number takes that sign, though a later sign's card lies under it" {
  tab = open_with(sketch(50, 40, [
    (:start, 10, 36), (:sit, 10, 24), (:right_turn, 10, 10), (:right_turn, 16, 10),
    (:down, 14, 24), (:finish, 14, 33),
  ]))
  point_to(tab, 10, 24)
  tab.pointer_down()
  point_to(tab, 10, 20)
  tab.pointer_up()
  expect tab.texts(css(".inspector .which strong")) == ["Sign 1"]
  expect number_at(tab, 10, 20) == "1" and number_at(tab, 14, 24) == "4"

  // The keys go to that sign too.
  tab.press("up")
  expect number_at(tab, 10, 19) == "1"
}
