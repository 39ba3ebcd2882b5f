// Accepting a finding, flagging it again, and what accepting brings out.
import test_tabs { BrowserTab, css }
import ../helpers { accept_first, accepted, findings, open_with, saved_course, summary }
import ../rules/geometry { Point }
import ../rules/helpers as courses { among, pillar, short_walk, straight, trap, with_all_accepted }
import ../rules/obstacle { Obstacle }
import ../rules/sketch { feet, sketch }

with test_tabs

const takes_sign_5 = "On leaving it, the handler may take sign 5 for sign 1."
const takes_finish = "On leaving it, the handler may take Finish for sign 1."

test "an accepted finding leaves the list, the count, the maps and the sheets" {
  tab = open_with(trap())
  expect findings(tab) == [takes_sign_5, takes_finish] and summary(tab) == ["2 things to look at"]
  expect tab.count(css(".plan .glance")) == 2

  accept_first(tab)
  expect findings(tab) == [takes_finish] and summary(tab) == ["1 thing to look at", "1 accepted"]
  expect tab.count(css(".plan .glance")) == 1
  expect tab.count(css(".plan .glance [cx='192'][cy='168']")) == 1
  expect tab.count(css(".plan .station.flagged")) == 1
  tab.click("Print")
  expect tab.texts(css(".unmended li")) == ["Start: {takes_finish}"]
  expect tab.count(css(".map .station.flagged")) == 1 and tab.is_visible("Still to look at")
  tab.click("Plan")

  accept_first(tab)
  expect summary(tab) == ["Ready to walk", "2 accepted"]
  expect tab.texts(css(".findings > p")) == ["The checks find nothing but what you accepted."]
  expect tab.count(css(".flagged, .glance")) == 0
  tab.click("Print")
  expect tab.count(css(".flagged")) == 0 and not tab.is_visible("Still to look at")
  tab.click("Plan")

  tab.click("Undo")
  expect findings(tab) == [takes_finish] and summary(tab) == ["1 thing to look at", "1 accepted"]
}

test "an accepted fault has no red line, paw or number" {
  tab = open_with(sketch(50, 40, [(:start, 4, 36), (:right_turn, 2, 20), (:finish, 30, 30)]))
  for mark in [".plan .astray", ".map .astray", ".true-heading", ".paw", ".count.faulty"] {
    expect tab.count(css(mark)) == 1
  }

  accept_first(tab)
  accept_first(tab)
  expect summary(tab) == ["Ready to walk", "2 accepted"]
  expect tab.count(css(".astray, .true-heading, .paw, .faulty, .flagged, .fault")) == 0
}

test "a finding that can't be accepted says why, in place of the button" {
  var backward = straight()
  backward.face(1, :north)
  (course, why) = each(
    (backward, "A sign that faces away can't be accepted."),
    (among(straight(), [pillar(16, 29)]), "This can't be accepted while Pillar is in the way."),
    (
      sketch(50, 40, [(:start, 20, 37), (:spiral_left, 20, 20), (:finish, 5, 11)]),
      "This can't be accepted while the handler is within 1 ft of the fence.",
    ),
  )

  // A file could have been edited to say that it's accepted.
  tab = open_with(if each(false, true) { with_all_accepted(course) } else { course })
  expect summary(tab) == ["1 thing to look at"] and tab.count(css(".unmended li")) == 1
  expect tab.texts(css(".findings .answers small")) == [why] and not tab.is_visible("Accept")
}

test "accepting and flagging again work by keyboard, and each is one step for Undo" {
  tab = open_with(short_walk())
  tab.press_in("Accept", "enter")
  expect summary(tab) == ["Ready to walk", "1 accepted"]
  expect not tab.is_visible("Flag it again")
  tab.press("tab")
  tab.press("enter")
  tab.press("tab")
  tab.press("tab")
  expect tab.is_focused("Flag it again")
  tab.press("space")
  expect summary(tab) == ["1 thing to look at"] and tab.is_focused(css(".findings"))
  expect saved_course(tab) == short_walk()

  tab.press("control+z")
  expect summary(tab) == ["Ready to walk", "1 accepted"]
  tab.press("control+z")
  expect summary(tab) == ["1 thing to look at"] and tab.is_disabled("Undo")
}

// Accepts the first finding that can be, until none can.
fn accept_all(tab: BrowserTab) {
  loop {
    rows = tab.texts(css(".findings > ul > li"))
    row = rows.find_where(it => it.ends_with("Accept")) else return
    tab.click(css(".findings > ul > li:nth-child({row + 1}) button", text: "Accept"))
  }
}

test "a pillar in the turn onto an accepted off-course walk keeps the course from being ready" {
  course = sketch(50, 40, [(:start, 20, 36), (:sit, 20, 20), (:finish, 40, 20)])
  tab = open_with(among(course, [Obstacle { ..pillar(0, 0), at: Point { x: 198, y: 198 } }]))
  accept_all(tab)
  expect findings(tab) == ["The dog has only 2.1 ft beside Pillar, and needs 3 ft."]
  expect tab.texts(css(".findings .answers small"))
    == ["This can't be accepted while Pillar is in the way."]
  expect tab.count(css(".plan .paw")) == 1 and tab.count(css(".remedies button")) == 0
}

test "an accepted off-course walk is measured, and what that finds has its own acceptance" {
  off_course = "The handler leaves sign 1 heading north, but this is 12 ft to their right."
  tab = open_with(sketch(50, 40, [(:start, 20, 36), (:sit, 20, 24), (:finish, 32, 24)]))
  expect findings(tab) == [off_course]

  accept_first(tab)
  expect findings(tab) == ["The team runs into sign 1."]
  expect tab.texts(css(".findings .fault .title")) == ["Finish"]
  expect tab.count(css(".remedies button")) == 0
  tab.click("Print")
  expect tab.texts(css(".unmended li")) == ["Finish: The team runs into sign 1."]
  tab.click("Plan")

  accept_first(tab)
  expect summary(tab) == ["Ready to walk", "2 accepted"]
  expect accepted(tab) == [off_course, "The team runs into sign 1."]
  tab.click(css(".accepted li:first-child button", text: "Flag it again"))
  expect findings(tab) == [off_course]

  // The second acceptance is kept while it's out of sight.
  tab.reload()
  accept_first(tab)
  expect summary(tab) == ["Ready to walk", "2 accepted"]
}

test "the wider squeezes behind an accepted one are listed" {
  tab = open_with(sketch(50, 40, [
    (:start, 20, 36), (:left_turn, 20, 5), (:left_turn, 6, 5), (:left_turn, 6, 30),
    (:left_turn, 15, 30), (:sit, 15, 22), (:finish, 15, 14),
  ]))
  expect findings(tab)
    == [takes_sign_5, takes_finish, "The dog has only 1 ft beside sign 4, and needs 3 ft."]

  for _ in 0..3 { accept_first(tab) }
  expect findings(tab) == [
    "The dog has only 2 ft beside sign 5, and needs 3 ft.",
    "The dog has only 2 ft beside Finish, and needs 3 ft.",
  ]
  expect tab.texts(css(".findings .fault .title")) == ["Sign 1, Left Turn", "Sign 1, Left Turn"]
  accept_all(tab)
  expect summary(tab) == ["Ready to walk", "5 accepted"]
}

test "a sign whose faults are all accepted is listed if it's hidden" {
  narrow = sketch(50, 40, [(:start, 2, 36), (:sit, 2, 24), (:finish, 2, 6)])
  tab = open_with(among(narrow, [pillar(3, 29)]))
  expect summary(tab) == ["3 things to look at"]
  for title in ["Start", "Sign 1, Sit", "Finish"] {
    tab.click(css(".findings .fault:has([aria-label='Choose {title}']) button", text: "Accept"))
  }

  expect findings(tab) == ["Pillar hides it from the handler."]
  expect tab.texts(css(".findings > ul .title")) == ["Sign 1, Sit"]
}

test "a second obstacle that hides a sign is listed, though the first is accepted" {
  tab = open_with(among(straight(), [pillar(21, 29)]))
  accept_first(tab)
  tab.click("Add an obstacle…")
  tab.type("Name", "Chairs")
  tab.type("From the west fence (ft)", "22")
  tab.type("From the north fence (ft)", "26")
  tab.click("Add")
  expect saved_course(tab).obstacles.map(it => it.at) == [feet(21, 29), feet(22, 26)]
  expect findings(tab) == ["Chairs hides it from the handler."]
  expect summary(tab) == ["1 thing to look at", "1 accepted"]
}
