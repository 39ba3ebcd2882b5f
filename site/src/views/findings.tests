import test_tabs { css }
import ../helpers { findings, open_with, summary }
import ../rules/helpers as courses { corner }
import ../rules/samples
import ../rules/sketch { sketch }

with test_tabs

test "a finding's title chooses its sign" {
  tab = open_with(samples.spot_the_mistakes())
  tab.click("Choose Sign 4, Sit")
  expect tab.value("Exercise") == "sit"
}

test "a spiral that takes the handler to the fence is a fault, on the screen and on paper" {
  tab = open_with(sketch(50, 40, [(:start, 20, 37), (:spiral_left, 20, 20), (:finish, 5, 11)]))
  expect findings(tab) == ["The handler passes within 1 ft of the fence."]
  expect tab.texts(css(".findings .fault .title")) == ["Sign 1, Spiral Left"]
  expect tab.count(css(".remedies button")) == 0

  tab.click("Print")
  expect tab.texts(css(".unmended li"))
    == ["Sign 1, Spiral Left: The handler passes within 1 ft of the fence."]
  tab.click("Plan")
  tab.click("Meters")
  expect findings(tab) == ["The handler passes within 0.3 m of the fence."]

  // In the mirror, the dog's finding names the fence already.
  tab.click("Mirror")
  expect findings(tab) == ["The team runs into the fence."]
}

test "a foot from the fence is enough, and Start and Finish can be in a gateway" {
  tab = open_with(
    each(
      sketch(50, 40, [(:start, 20, 37), (:spiral_left, 20, 21), (:finish, 5, 12)]),
      sketch(50, 40, [(:start, 20, 40), (:sit, 20, 30), (:finish, 20, 0)]),
    )
  )
  expect tab.is_visible("Ready to walk")
}

test "a course with nothing accepted says what has been checked" {
  tab = open_with(corner())
  expect summary(tab) == ["Ready to walk"]
  expect tab.has_text(css(".findings > p"), "no wrong sign lies ahead")
}
