import json
import test_tabs { css, open_blank_tab, open_tab }
import ./helpers { findings, number_at, open_with, summary }
import ./rules/helpers as courses { among, block, straight }
import ./rules/samples
import ./rules/shelf { Shelf }

with test_tabs

test "the README's example runs as shown" {
  tab = open_tab("/")
  expect tab.is_visible("Saturday novices") and tab.is_visible("50 × 40 ft")
  expect tab.is_visible("10 signs") and summary(tab) == ["Ready to walk"]

  tab.click("Mirror")
  expect tab.texts(css(".findings .title")) == ["Sign 1, Spiral Right"]
  expect findings(tab) == ["The dog has only 2 ft beside the fence, and needs 3 ft."]
  tab.click("Move sign 1 aside")
  expect number_at(tab, 5, 29) == "1" and summary(tab) == ["Ready to walk"]

  tab.click("Add an obstacle…")
  tab.type("Name", "Pillar")
  tab.type("From the west fence (ft)", "29")
  tab.type("From the north fence (ft)", "8")
  tab.click("Add")
  expect tab.texts(css(".findings .title")) == ["Sign 5, Normal"]
  expect findings(tab) == ["Pillar hides it from the handler."]
  tab.click("Accept")
  expect summary(tab) == ["Ready to walk", "1 accepted"]

  tab.click("Walk it")
  expect tab.count(css(".team")) == 1
  tab.click("Print")
  expect tab.has_text(css(".setup header"), "Bring 12 sign holders and 3 cones. One pace is 30 in.")
  expect tab.texts(css(".setup td:nth-child(3)"))[..2] == [
    "From the south-west corner, 1½ paces east, then 1 pace north.",
    "From the starting spot, 3½ paces north, then ½ pace east.",
  ]
  expect tab.is_visible("Print the sheets")
}

test "mirroring flips the course and rechecks the dog's room" {
  tab = open_tab("/")
  expect tab.is_visible("Ready to walk") and number_at(tab, 46, 29) == "1"
  tab.click("Mirror")
  expect tab.is_visible("1 thing to look at") and number_at(tab, 4, 29) == "1"
  expect findings(tab) == ["The dog has only 2 ft beside the fence, and needs 3 ft."]
  tab.click("Mirror")
  expect tab.is_visible("Ready to walk")
}

test "each problem is marked where it happens" {
  tab = open_with(samples.spot_the_mistakes())
  expect tab.is_visible("4 things to look at")
  expect tab.texts(css(".plan .faulty .spot")) == ["1", "4", ""]
  expect tab.texts(css(".running-order .faulty")) == ["1", "4"]
  expect tab.attribute(css(".plan .paw"), "transform") == "translate(1 240)"
  expect tab.attribute(css(".plan .true-heading"), "transform") == "translate(336 384) rotate(90)"
  expect tab.count(css(".plan .glance [cx='384'][cy='180']")) == 1
}

test "a change can be undone and redone, and is there after a reload" {
  tab = open_tab("/")
  expect tab.is_disabled("Undo") and tab.is_disabled("Redo")
  tab.click("Mirror")
  tab.click("Undo")
  expect number_at(tab, 46, 29) == "1"
  tab.click("Redo")
  tab.reload()
  expect number_at(tab, 4, 29) == "1"
}

test "Undo can't erase what another tab has done" {
  (first, second) = (open_tab("/"), open_tab("/"))
  first.click("Mirror")
  second.click("Mirror")
  expect number_at(first, 46, 29) == "1" and first.is_disabled("Undo")
}

test "a tab that slept through a change doesn't overwrite it" {
  tab = open_tab("/")
  newer = Shelf { courses: [samples.cones_and_circles()], open: 0 }
  tab.store(:local, "courses", json.encode(newer), is_heard: false)
  tab.click("Mirror")
  expect number_at(tab, 6, 40) == "1" and tab.is_disabled("Undo")
}

test "the help gives the distances that the checks use" {
  tab = open_tab("/")
  tab.click("Help")
  expect tab.is_visible("The dog has 3 ft on the handler's left, in turns and weaves too.")
  expect tab.is_visible("The handler has 1 ft from every fence, except at Start and Finish.")
  expect tab.is_visible("The walk from each exercise to the next is at least 6 ft.")
  tab.click("Close")
  expect tab.count(css("dialog")) == 0
}

test "the help explains obstacles, and lists their keys" {
  tab = open_tab("/")
  tab.click("Help")
  expect tab.has_text(css(".help"), "Add up to 12 of your hall's pillars")
  expect tab.is_visible("With an obstacle chosen") and tab.is_visible("Change it")
}

test "the help explains accepting" {
  tab = open_tab("/")
  tab.click("Help")
  expect tab.is_visible("Accepting a finding") and tab.has_text(css(".help"), "Flag it again")
}

test "both screens fit a phone, a tablet and a laptop, and choosing a sign doesn't move the ring" {
  tab = open_tab("/")
  tab.resize(each(360, 820, 1024, 1280), 800)
  floor = tab.bounding_box(css(".plan .floor"))
  tab.focus("Sign 10, Down")
  expect tab.bounding_box(css(".plan .floor")) == floor
  expect not tab.overflows_horizontally(css("html, .review, .inspector"))
  tab.click("Print")
  expect not tab.overflows_horizontally(css("html, .paper"))
}

test "the longest name fits every screen, and choosing its obstacle doesn't move the ring" {
  set_time_limit(120s)
  name = "W".repeat(20)
  tab = open_with(among(straight(), [block(name, 40, 20)]))
  tab.resize(each(360, 1024), 800)
  floor = tab.bounding_box(css(".plan .floor"))
  tab.focus("Obstacle, {name}")
  expect tab.bounding_box(css(".plan .floor")) == floor
  expect not tab.overflows_horizontally(css("html, .review, .inspector"))
  tab.click("Change the obstacle")
  expect not tab.overflows_horizontally(css("dialog"))
}

test "random use doesn't break the page" {
  set_time_limit(120s)
  tab = if each(true, false) {
    open_tab("/")
  } else {
    open_with(among(straight(), [block("Bench", 10, 29, width: 20)]))
  }

  tab.run_random_steps(80)
}

test "saved courses that can't be read are reported, and aren't thrown away" {
  tab = open_blank_tab()
  tab.store(:local, "courses", "damaged")
  tab.visit("/")
  expect tab.is_visible("Your saved courses couldn't be read, so these are the samples.")
  tab.click("Mirror")
  expect tab.stored(:local, "courses.unread") == "damaged"
}
