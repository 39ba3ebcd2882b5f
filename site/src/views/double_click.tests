// A double click on a button under a finding counts as one.
import test_tabs { css }
import ../helpers { accept_first, accepted, open_with, saved_course, summary }
import ../rules/course { Course }
import ../rules/helpers as courses { among, corner, pillar, straight, trap, with_all_accepted }
import ../rules/sketch { feet }

with test_tabs

test "a double click on Accept accepts one finding" {
  tab = open_with(trap())
  tab.point_at(css(".findings > ul > li:first-child .answers button"), 10.0, 10.0)
  tab.double_click(css(".findings > ul > li:first-child .answers button"))
  expect summary(tab) == ["1 thing to look at", "1 accepted"]
}

// Sit faces west, and Pillar is in the dog's way there.
fn turned_by_a_pillar() -> Course {
  var course = among(straight(), [pillar(16, 23)])
  course.face(1, :west)
  course
}

test "a double click that turns a sign doesn't also move it" {
  tab = open_with(turned_by_a_pillar())
  tab.point_at("Turn it to the handler", 10.0, 10.0)
  tab.double_click("Turn it to the handler")
  expect saved_course(tab) == among(straight(), [pillar(16, 23)])
}

// Clicks or double-clicks one of the buttons in the checks' lists. Returns all that the page then
// shows and saves, or none if there aren't that many buttons.
fn after_pressing(course: Course, button: Size, is_double: Bool) -> (Text, Course)? {
  tab = open_with(course)
  tab.resize(1280, 1200)
  if summary(tab).size > 1 { _ = accepted(tab) }
  (list, boxes) = (tab.bounding_box(css(".review")), tab.bounding_boxes(css(".findings li button")))
  box = try boxes.get(button)
  tab.point_at(css(".review"), box.x + box.width - 4.0 - list.x, box.y + box.height / 2.0 - list.y)
  if is_double {
    tab.double_click(css(".review"))
  } else {
    tab.pointer_down()
    tab.pointer_up()
  }

  outcome = (tab.screen(), saved_course(tab))
  tab.close()
  outcome
}

test "a double click on any button under a finding does just what one click does" {
  set_time_limit(120s)
  var astray = corner()
  astray.move(2, feet(30, 16))
  course = each(trap(), with_all_accepted(trap()), turned_by_a_pillar(), astray)
  for button in 0..10 {
    once = after_pressing(course, button, false) else break
    expect after_pressing(course, button, true) == once
  }
}

test "separate clicks, or presses of a key, each accept a finding" {
  tab = open_with(trap())
  if each(true, false) {
    for _ in 0..2 { accept_first(tab) }
  } else {
    tab.focus(css(".findings > ul > li:first-child button", text: "Accept"))
    for _ in 0..2 { tab.press("enter") }
  }

  expect summary(tab) == ["Ready to walk", "2 accepted"]
}
