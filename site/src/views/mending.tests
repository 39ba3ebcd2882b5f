// The buttons that mend a finding.
import test_tabs { BrowserTab, css }
import ../helpers { drag, findings, number_at, open_with }
import ../rules/helpers as courses { corner }
import ../rules/samples
import ../rules/sketch { feet, sketch }

with test_tabs

test "a backward sign and a turn the wrong way are each mended by a click" {
  tab = open_with(samples.spot_the_mistakes())
  tab.click("Turn it to the handler")
  tab.click("Change sign 8 to 270° Left")
  expect tab.texts(css(".findings .title")) == ["Sign 1, Right Turn", "Sign 1, Right Turn"]
}

test "a sign that's off to one side slides over, and a swap that wouldn't help isn't offered" {
  var course = corner()
  course.move(2, feet(30, 16))
  tab = open_with(course)
  expect tab.texts(css(".remedies button")) == ["Move it into line"]
  tab.click("Move it into line")
  expect number_at(tab, 30, 10) == "" and tab.is_visible("Ready to walk")
}

test "nothing is offered when the handler is sent straight into the fence" {
  tab = open_with(sketch(50, 40, [(:start, 9, 35), (:sit, 9, 0), (:finish, 30, 9)]))
  expect findings(tab) == [
    "The handler passes within 1 ft of the fence.",
    "The handler leaves sign 1 heading north, but this is 21 ft to their right.",
  ]
  expect tab.count(css(".remedies button")) == 0
}

test "Start can be turned toward the first sign" {
  var course = corner()
  course.face(0, :west)
  tab = open_with(course)
  tab.click("Start off north")
  expect tab.is_visible("Ready to walk")
}

test "a spiral that's too near the fence is moved out just far enough" {
  tab = open_with(samples.saturday_novices().mirrored())
  tab.click("Move sign 1 aside")
  expect number_at(tab, 5, 29) == "1" and tab.is_visible("Ready to walk")
}

test "a turn sign on the way back from an about turn is moved out of the way up" {
  tab = open_with(sketch(50, 40, [
    (:start, 20, 37), (:about_right, 20, 6), (:left_turn, 20, 18), (:finish, 40, 18),
  ]))
  expect findings(tab) == ["The team runs into sign 2."]
  tab.click("Move sign 2 aside")
  expect number_at(tab, 22, 18) == "2" and tab.is_visible("Ready to walk")
}

test "each button takes away the finding that it's under" {
  tab = open_with(samples.spot_the_mistakes())
  (button, row) = each(
    ("Move sign 1 aside", 1),
    ("Turn it to the handler", 3),
    ("Change sign 8 to 270° Left", 4),
    ("Move it into line", 4),
  )
  expect tab.count(css(".remedies button")) == 4

  var others = findings(tab)
  _ = others.remove(row - 1)
  tab.click(css(".findings li:nth-child({row}) .remedies button", text: button))
  expect findings(tab) == others
}

// The first sample, after one of the signs that are 36 ft from the west fence is dragged south.
fn novices_with_a_slip(from: Int, to: Int) -> BrowserTab {
  tab = open_with(samples.saturday_novices())
  drag(tab, feet(36, from), feet(36, to))
  tab
}

test "no button lines a sign up with an earlier mistake, if that makes more faults" {
  tab = novices_with_a_slip(20, 25)
  expect tab.is_visible("4 things to look at")
  expect tab.texts(css(".findings .fault .title")) == ["Sign 2, Right Turn", "Sign 3, 270° Right"]
  expect tab.texts(css(".findings .fault:has(.remedies) .title")) == ["Sign 2, Right Turn"]
  tab.click("Move it into line")
  expect tab.is_visible("Ready to walk")
}

test "a button that leaves as many faults is still offered" {
  tab = novices_with_a_slip(7, 10)
  expect tab.texts(css(".findings .fault .title")) == ["Sign 4, Slow"]
  tab.click("Move it into line")
  expect tab.texts(css(".findings .fault .title")) == ["Sign 5, Normal"]
}
