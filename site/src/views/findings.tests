import test_tabs { BrowserTab, css }
import ../helpers {
  accept_first, accepted, drag, findings, number_at, open_with, saved_course, summary,
}
import ../rules/course { Course }
import ../rules/geometry { Point }
import ../rules/helpers as courses {
  among, corner, pillar, short_walk, straight, trap, with_all_accepted,
}
import ../rules/obstacle { Obstacle }
import ../rules/samples
import ../rules/sketch { feet, sketch }

with test_tabs

test "a backward sign and a turn the wrong way are each mended by a click" {
  tab = open_with(samples.spot_the_mistakes())
  tab.click("Turn it to the handler")
  tab.click("Change sign 8 to 270° Left")
  expect tab.texts(css(".findings .title")) == ["Sign 1, Right Turn", "Sign 1, Right Turn"]
}

test "a sign that's off to one side slides over, and a swap that wouldn't help isn't offered" {
  var course = corner()
  course.move(2, feet(30, 16))
  tab = open_with(course)
  expect tab.texts(css(".remedies button")) == ["Move it into line"]
  tab.click("Move it into line")
  expect number_at(tab, 30, 10) == "" and tab.is_visible("Ready to walk")
}

test "nothing is offered when the handler is sent straight into the fence" {
  tab = open_with(sketch(50, 40, [(:start, 9, 35), (:sit, 9, 0), (:finish, 30, 9)]))
  expect findings(tab) == [
    "The handler passes within 1 ft of the fence.",
    "The handler leaves sign 1 heading north, but this is 21 ft to their right.",
  ]
  expect tab.count(css(".remedies button")) == 0
}

test "a finding's title chooses its sign" {
  tab = open_with(samples.spot_the_mistakes())
  tab.click("Choose Sign 4, Sit")
  expect tab.value("Exercise") == "sit"
}

test "Start can be turned toward the first sign" {
  var course = corner()
  course.face(0, :west)
  tab = open_with(course)
  tab.click("Start off north")
  expect tab.is_visible("Ready to walk")
}

test "a spiral that's too near the fence is moved out just far enough" {
  tab = open_with(samples.saturday_novices().mirrored())
  tab.click("Move sign 1 aside")
  expect number_at(tab, 5, 29) == "1" and tab.is_visible("Ready to walk")
}

test "a turn sign on the way back from an about turn is moved out of the way up" {
  tab = open_with(sketch(50, 40, [
    (:start, 20, 37), (:about_right, 20, 6), (:left_turn, 20, 18), (:finish, 40, 18),
  ]))
  expect findings(tab) == ["The team runs into sign 2."]
  tab.click("Move sign 2 aside")
  expect number_at(tab, 22, 18) == "2" and tab.is_visible("Ready to walk")
}

test "each button takes away the finding that it's under" {
  tab = open_with(samples.spot_the_mistakes())
  (button, row) = each(
    ("Move sign 1 aside", 1),
    ("Turn it to the handler", 3),
    ("Change sign 8 to 270° Left", 4),
    ("Move it into line", 4),
  )
  expect tab.count(css(".remedies button")) == 4

  var others = findings(tab)
  _ = others.remove(row - 1)
  tab.click(css(".findings li:nth-child({row}) .remedies button", text: button))
  expect findings(tab) == others
}

test "a spiral that takes the handler to the fence is a fault, on the screen and on paper" {
  tab = open_with(sketch(50, 40, [(:start, 20, 37), (:spiral_left, 20, 20), (:finish, 5, 11)]))
  expect findings(tab) == ["The handler passes within 1 ft of the fence."]
  expect tab.texts(css(".findings .fault .title")) == ["Sign 1, Spiral Left"]
  expect tab.count(css(".remedies button")) == 0

  tab.click("Print")
  expect tab.texts(css(".unmended li"))
    == ["Sign 1, Spiral Left: The handler passes within 1 ft of the fence."]
  tab.click("Plan")
  tab.click("Meters")
  expect findings(tab) == ["The handler passes within 0.3 m of the fence."]

  // In the mirror, the dog's finding names the fence already.
  tab.click("Mirror")
  expect findings(tab) == ["The team runs into the fence."]
}

test "a foot from the fence is enough, and Start and Finish can be in a gateway" {
  tab = open_with(
    each(
      sketch(50, 40, [(:start, 20, 37), (:spiral_left, 20, 21), (:finish, 5, 12)]),
      sketch(50, 40, [(:start, 20, 40), (:sit, 20, 30), (:finish, 20, 0)]),
    )
  )
  expect tab.is_visible("Ready to walk")
}

// The first sample, after one of the signs that are 36 ft from the west fence is dragged south.
fn novices_with_a_slip(from: Int, to: Int) -> BrowserTab {
  tab = open_with(samples.saturday_novices())
  drag(tab, feet(36, from), feet(36, to))
  tab
}

test "no button lines a sign up with an earlier mistake, if that makes more faults" {
  tab = novices_with_a_slip(20, 25)
  expect tab.is_visible("4 things to look at")
  expect tab.texts(css(".findings .fault .title")) == ["Sign 2, Right Turn", "Sign 3, 270° Right"]
  expect tab.texts(css(".findings .fault:has(.remedies) .title")) == ["Sign 2, Right Turn"]
  tab.click("Move it into line")
  expect tab.is_visible("Ready to walk")
}

test "a button that leaves as many faults is still offered" {
  tab = novices_with_a_slip(7, 10)
  expect tab.texts(css(".findings .fault .title")) == ["Sign 4, Slow"]
  tab.click("Move it into line")
  expect tab.texts(css(".findings .fault .title")) == ["Sign 5, Normal"]
}

const takes_sign_5 = "On leaving it, the handler may take sign 5 for sign 1."
const takes_finish = "On leaving it, the handler may take Finish for sign 1."

test "an accepted finding leaves the list, the count, the maps and the sheets" {
  tab = open_with(trap())
  expect findings(tab) == [takes_sign_5, takes_finish] and summary(tab) == ["2 things to look at"]
  expect tab.count(css(".plan .glance")) == 2

  accept_first(tab)
  expect findings(tab) == [takes_finish] and summary(tab) == ["1 thing to look at", "1 accepted"]
  expect tab.count(css(".plan .glance")) == 1
  expect tab.count(css(".plan .glance [cx='192'][cy='168']")) == 1
  expect tab.count(css(".plan .station.flagged")) == 1
  tab.click("Print")
  expect tab.texts(css(".unmended li")) == ["Start: {takes_finish}"]
  expect tab.count(css(".map .station.flagged")) == 1 and tab.is_visible("Still to look at")
  tab.click("Plan")

  accept_first(tab)
  expect summary(tab) == ["Ready to walk", "2 accepted"]
  expect tab.texts(css(".findings > p")) == ["The checks find nothing but what you accepted."]
  expect tab.count(css(".flagged, .glance")) == 0
  tab.click("Print")
  expect tab.count(css(".flagged")) == 0 and not tab.is_visible("Still to look at")
  tab.click("Plan")

  tab.click("Undo")
  expect findings(tab) == [takes_finish] and summary(tab) == ["1 thing to look at", "1 accepted"]
}

test "a course with nothing accepted says what has been checked" {
  tab = open_with(corner())
  expect summary(tab) == ["Ready to walk"]
  expect tab.has_text(css(".findings > p"), "no wrong sign lies ahead")
}

test "an accepted fault has no red line, paw or number" {
  tab = open_with(sketch(50, 40, [(:start, 4, 36), (:right_turn, 2, 20), (:finish, 30, 30)]))
  for mark in [".plan .astray", ".map .astray", ".true-heading", ".paw", ".count.faulty"] {
    expect tab.count(css(mark)) == 1
  }

  accept_first(tab)
  accept_first(tab)
  expect summary(tab) == ["Ready to walk", "2 accepted"]
  expect tab.count(css(".astray, .true-heading, .paw, .faulty, .flagged, .fault")) == 0
}

test "a finding that can't be accepted says why, in place of the button" {
  var backward = straight()
  backward.face(1, :north)
  (course, why) = each(
    (backward, "A sign that faces away can't be accepted."),
    (among(straight(), [pillar(16, 29)]), "This can't be accepted while Pillar is in the way."),
    (
      sketch(50, 40, [(:start, 20, 37), (:spiral_left, 20, 20), (:finish, 5, 11)]),
      "This can't be accepted while the handler is within 1 ft of the fence.",
    ),
  )

  // A file could have been edited to say that it's accepted.
  tab = open_with(if each(false, true) { with_all_accepted(course) } else { course })
  expect summary(tab) == ["1 thing to look at"] and tab.count(css(".unmended li")) == 1
  expect tab.texts(css(".findings .answers small")) == [why] and not tab.is_visible("Accept")
}

test "accepting and flagging again work by keyboard, and each is one step for Undo" {
  tab = open_with(short_walk())
  tab.press_in("Accept", "enter")
  expect summary(tab) == ["Ready to walk", "1 accepted"]
  expect not tab.is_visible("Flag it again")
  tab.press("tab")
  tab.press("enter")
  tab.press("tab")
  tab.press("tab")
  expect tab.is_focused("Flag it again")
  tab.press("space")
  expect summary(tab) == ["1 thing to look at"] and tab.is_focused(css(".findings"))
  expect saved_course(tab) == short_walk()

  tab.press("control+z")
  expect summary(tab) == ["Ready to walk", "1 accepted"]
  tab.press("control+z")
  expect summary(tab) == ["1 thing to look at"] and tab.is_disabled("Undo")
}

// Accepts the first finding that can be, until none can.
fn accept_all(tab: BrowserTab) {
  loop {
    rows = tab.texts(css(".findings > ul > li"))
    row = rows.find_where(it => it.ends_with("Accept")) else return
    tab.click(css(".findings > ul > li:nth-child({row + 1}) button", text: "Accept"))
  }
}

test "a pillar in the turn onto an accepted off-course walk keeps the course from being ready" {
  course = sketch(50, 40, [(:start, 20, 36), (:sit, 20, 20), (:finish, 40, 20)])
  tab = open_with(among(course, [Obstacle { ..pillar(0, 0), at: Point { x: 198, y: 198 } }]))
  accept_all(tab)
  expect findings(tab) == ["The dog has only 2.1 ft beside Pillar, and needs 3 ft."]
  expect tab.texts(css(".findings .answers small"))
    == ["This can't be accepted while Pillar is in the way."]
  expect tab.count(css(".plan .paw")) == 1 and tab.count(css(".remedies button")) == 0
}

test "an accepted off-course walk is measured, and what that finds has its own acceptance" {
  off_course = "The handler leaves sign 1 heading north, but this is 12 ft to their right."
  tab = open_with(sketch(50, 40, [(:start, 20, 36), (:sit, 20, 24), (:finish, 32, 24)]))
  expect findings(tab) == [off_course]

  accept_first(tab)
  expect findings(tab) == ["The team runs into sign 1."]
  expect tab.texts(css(".findings .fault .title")) == ["Finish"]
  expect tab.count(css(".remedies button")) == 0
  tab.click("Print")
  expect tab.texts(css(".unmended li")) == ["Finish: The team runs into sign 1."]
  tab.click("Plan")

  accept_first(tab)
  expect summary(tab) == ["Ready to walk", "2 accepted"]
  expect accepted(tab) == [off_course, "The team runs into sign 1."]
  tab.click(css(".accepted li:first-child button", text: "Flag it again"))
  expect findings(tab) == [off_course]

  // The second acceptance is kept while it's out of sight.
  tab.reload()
  accept_first(tab)
  expect summary(tab) == ["Ready to walk", "2 accepted"]
}

test "the wider squeezes behind an accepted one are listed" {
  tab = open_with(sketch(50, 40, [
    (:start, 20, 36), (:left_turn, 20, 5), (:left_turn, 6, 5), (:left_turn, 6, 30),
    (:left_turn, 15, 30), (:sit, 15, 22), (:finish, 15, 14),
  ]))
  expect findings(tab)
    == [takes_sign_5, takes_finish, "The dog has only 1 ft beside sign 4, and needs 3 ft."]

  for _ in 0..3 { accept_first(tab) }
  expect findings(tab) == [
    "The dog has only 2 ft beside sign 5, and needs 3 ft.",
    "The dog has only 2 ft beside Finish, and needs 3 ft.",
  ]
  expect tab.texts(css(".findings .fault .title")) == ["Sign 1, Left Turn", "Sign 1, Left Turn"]
  accept_all(tab)
  expect summary(tab) == ["Ready to walk", "5 accepted"]
}

test "a sign whose faults are all accepted is listed if it's hidden" {
  narrow = sketch(50, 40, [(:start, 2, 36), (:sit, 2, 24), (:finish, 2, 6)])
  tab = open_with(among(narrow, [pillar(3, 29)]))
  expect summary(tab) == ["3 things to look at"]
  for title in ["Start", "Sign 1, Sit", "Finish"] {
    tab.click(css(".findings .fault:has([aria-label='Choose {title}']) button", text: "Accept"))
  }

  expect findings(tab) == ["Pillar hides it from the handler."]
  expect tab.texts(css(".findings > ul .title")) == ["Sign 1, Sit"]
}

test "a second obstacle that hides a sign is listed, though the first is accepted" {
  tab = open_with(among(straight(), [pillar(21, 29)]))
  accept_first(tab)
  tab.click("Add an obstacle…")
  tab.type("Name", "Chairs")
  tab.type("From the west fence (ft)", "22")
  tab.type("From the north fence (ft)", "26")
  tab.click("Add")
  expect saved_course(tab).obstacles.map(it => it.at) == [feet(21, 29), feet(22, 26)]
  expect findings(tab) == ["Chairs hides it from the handler."]
  expect summary(tab) == ["1 thing to look at", "1 accepted"]
}

test "a double click on Accept accepts one finding" {
  tab = open_with(trap())
  tab.point_at(css(".findings > ul > li:first-child .answers button"), 10.0, 10.0)
  tab.double_click(css(".findings > ul > li:first-child .answers button"))
  expect summary(tab) == ["1 thing to look at", "1 accepted"]
}

// Sit faces west, and Pillar is in the dog's way there.
fn turned_by_a_pillar() -> Course {
  var course = among(straight(), [pillar(16, 23)])
  course.face(1, :west)
  course
}

test "a double click that turns a sign doesn't also move it" {
  tab = open_with(turned_by_a_pillar())
  tab.point_at("Turn it to the handler", 10.0, 10.0)
  tab.double_click("Turn it to the handler")
  expect saved_course(tab) == among(straight(), [pillar(16, 23)])
}

// Clicks or double-clicks one of the buttons in the checks' lists. Returns all that the page then
// shows and saves, or none if there aren't that many buttons.
fn after_pressing(course: Course, button: Size, is_double: Bool) -> (Text, Course)? {
  tab = open_with(course)
  tab.resize(1280, 1200)
  if summary(tab).size > 1 { _ = accepted(tab) }
  (list, boxes) = (tab.bounding_box(css(".review")), tab.bounding_boxes(css(".findings li button")))
  box = try boxes.get(button)
  tab.point_at(css(".review"), box.x + box.width - 4.0 - list.x, box.y + box.height / 2.0 - list.y)
  if is_double {
    tab.double_click(css(".review"))
  } else {
    tab.pointer_down()
    tab.pointer_up()
  }

  outcome = (tab.screen(), saved_course(tab))
  tab.close()
  outcome
}

test "a double click on any button under a finding does just what one click does" {
  set_time_limit(120s)
  var astray = corner()
  astray.move(2, feet(30, 16))
  course = each(trap(), with_all_accepted(trap()), turned_by_a_pillar(), astray)
  for button in 0..10 {
    once = after_pressing(course, button, false) else break
    expect after_pressing(course, button, true) == once
  }
}

test "separate clicks, or presses of a key, each accept a finding" {
  tab = open_with(trap())
  if each(true, false) {
    for _ in 0..2 { accept_first(tab) }
  } else {
    tab.focus(css(".findings > ul > li:first-child button", text: "Accept"))
    for _ in 0..2 { tab.press("enter") }
  }

  expect summary(tab) == ["Ready to walk", "2 accepted"]
}
