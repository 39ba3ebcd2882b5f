import test_tabs { BrowserTab, css, wait }
import ../helpers { open_with }
import ../rules/helpers as courses { corner }
import ../rules/sketch { sketch }

with test_tabs

fn team(tab: BrowserTab) -> Text? { tab.attribute(css(".team"), "transform") }

// Start takes 1.25 s, sixteen feet take 2 s, the 270 takes 1.2 s, and a halt takes 1.25 s.
test "the team turns the long way at a 270, halts, slows down and finishes" {
  tab = open_with(sketch(60, 40, [
    (:start, 50, 26), (:right_270, 50, 10), (:sit, 34, 10), (:slow, 26, 10), (:finish, 10, 10),
  ]))
  tab.click("Walk it")
  wait(2s)
  expect tab.texts(css(".inspector strong")) == ["Sign 1, 270° Right"]
  wait(5s)
  expect team(tab) == "translate(408.0 120.0) rotate(270)"
  wait(6300ms)
  expect team(tab) == "translate(120.0 120.0) rotate(270)"
  wait(1s)
  expect tab.count(css(".team")) == 0 and tab.is_visible("Walk it")
}

test "the walk ends when it's stopped, the course changes, or the ring is put away" {
  tab = open_with(corner())
  tab.click("Walk it")
  wait(2s)
  tab.click(each("Stop", "Mirror", "Print"))
  wait(100ms)
  expect tab.count(css(".team")) == 0
  tab.click("Walk it")
  expect tab.texts(css(".inspector strong")) == ["Start"]
}

test "choosing a sign ends the walk, and brings back its controls" {
  tab = open_with(corner())
  tab.click("Walk it")
  tab.focus("Finish")
  expect tab.count(css(".team")) == 0 and tab.is_visible("Turn clockwise")
}

test "the dog is drawn on the left of a handler who's heading north" {
  tab = open_with(corner())
  tab.click("Walk it")
  (dog, handler) = (tab.bounding_box(css(".team .dog")), tab.bounding_box(css(".team .hair")))
  expect dog.x + dog.width < handler.x
}
