import test_tabs { BrowserTab, css, wait }
import ../helpers { carry_new, drop_new, findings, number_at, open_with, point_to }
import ../rules/helpers as courses { corner }
import ../rules/sketch { feet }

with test_tabs

test "a sign that's dropped on a leg takes its number there, and the later ones move up" {
  tab = open_with(corner())
  drop_new(tab, "Sit", 6, 22)
  expect number_at(tab, 5, 22) == "1" and number_at(tab, 5, 10) == "2"
  expect tab.attribute("Sign 1, Sit", "aria-pressed") == "true"
  expect findings(tab) == [] and tab.count(css(".plan .station")) == 4
}

test "a sign that's carried back to the box isn't added, and the next click still works" {
  tab = open_with(corner())
  carry_new(tab, "Sit", 20, 20)
  expect number_at(tab, 20, 20) == "2" and tab.count(css(".carried")) == 0
  tab.point_at("Add Sit", 10.0, 10.0)
  expect tab.count(css(".carried")) == 1
  tab.pointer_up()
  expect tab.count(css(".plan .station")) == 3 and tab.is_disabled("Undo")
  tab.press_in("Add Down", "enter")
  tab.click("Add Sit")
  expect tab.count(css(".plan .station")) == 5
}

test "clicks add signs along the handler's heading, and Finish keeps ahead" {
  tab = open_with(corner())
  tab.click("Add Right Turn")
  tab.click("Add Sit")
  expect number_at(tab, 15, 10) == "2" and number_at(tab, 15, 20) == "3"
  expect number_at(tab, 15, 30) == "" and findings(tab) == []
}

test "a click adds a sign after the chosen one" {
  tab = open_with(corner())
  tab.focus("Start")
  tab.click("Add Down")
  expect number_at(tab, 5, 25) == "1" and number_at(tab, 5, 10) == "2"
}

test "a full course takes no more signs" {
  var course = corner()
  for east in 0..48 { course.insert(1, :sit, feet(east, 30), :south) }
  tab = open_with(course)
  tab.click("Add Sit")
  expect tab.is_disabled("Add Sit") and tab.is_visible("This course is full, at 50 signs.")
  tab.point_at(css(".family", showing: "Halts"), 20.0, 40.0)
  tab.pointer_down()
  point_to(tab, 20, 20)
  tab.pointer_up()
  expect tab.count(css(".plan .station")) == 52
}

test "a sign can't be dropped on a part of the ring that zooming has hidden" {
  tab = open_with(corner())
  tab.click("Zoom in")
  tab.click("Zoom in")
  tab.hover("Add Sit")
  tab.pointer_down()
  tab.point_at("Add Down", 20.0, 20.0)
  tab.pointer_up()
  expect tab.count(css(".plan .station")) == 3
}

test "on a phone, a finger holds a sign to lift it, and a tap adds one" {
  tab = open_with(corner())
  tab.resize(390, 800)
  tab.finger_down("Add Left Turn", 20.0, 20.0)
  wait(1s)
  tab.finger_move(css(".plan"), 240.0, 360.0)
  tab.finger_up()
  expect number_at(tab, 20, 30) == "2"
  tab.tap("Add Right Turn")
  expect tab.is_visible("3 signs")
}
