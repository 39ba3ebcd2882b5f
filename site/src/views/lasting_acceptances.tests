// Which edits an acceptance outlasts, and which end it.
import test_tabs { BrowserTab, css, open_tab }
import ../helpers {
  accept_first, accepted, begin_drag, drag, drop_new, findings, number_at, open_with, pick,
  point_to, saved_course, summary,
}
import ../rules/helpers as courses { among, block, pillar, short_walk, straight, trap }
import ../rules/sketch { feet, sketch }

with test_tabs

const only_5_ft = "The walk to it is only 5 ft. A team needs 6 ft to settle."
const ready_with_one: List<Text> = ["Ready to walk", "1 accepted"]

fn accepted_short_walk() -> BrowserTab {
  tab = open_with(short_walk())
  tab.click("Accept")
  tab
}

// Drags a sign along the line that's 20 ft from the west fence.
fn slide(tab: BrowserTab, from: Int, to: Int) {
  drag(tab, feet(20, from), feet(20, to))
  expect number_at(tab, 20, to) is not none
}

test "an acceptance follows a sign to its new number" {
  tab = open_with(trap())
  accept_first(tab)
  drop_new(tab, "Stand", 13, 8)
  expect number_at(tab, 13, 8) == "2" and summary(tab) == ["1 thing to look at", "1 accepted"]
  expect findings(tab) == ["On leaving it, the handler may take Finish for sign 1."]
  expect accepted(tab) == ["On leaving it, the handler may take sign 6 for sign 1."]
  tab.click("Flag it again")
  expect summary(tab) == ["2 things to look at"]
}

test "an acceptance outlasts a drag elsewhere, a new sign, a mirror and a change of units" {
  tab = accepted_short_walk()
  slide(tab, 6, 9)
  expect summary(tab) == ready_with_one
  drop_new(tab, "Stand", 20, 30)
  expect summary(tab) == ready_with_one
  tab.click("Mirror")
  expect summary(tab) == ready_with_one
  tab.click("Meters")
  expect summary(tab) == ready_with_one
  expect accepted(tab) == ["The walk to it is only 1.52 m. A team needs 1.83 m to settle."]
  expect tab.texts(css(".accepted .title")) == ["Sign 3, Down"]
}

test "an edit that changes or clears a finding ends its acceptance, and only Undo brings it back" {
  tab = accepted_short_walk()
  slide(tab, 24, 23)
  expect findings(tab) == ["The walk to it is only 4 ft. A team needs 6 ft to settle."]
  expect summary(tab) == ["1 thing to look at"]
  tab.click("Undo")
  expect summary(tab) == ready_with_one
  slide(tab, 24, 25)
  expect summary(tab) == ["Ready to walk"]
  slide(tab, 25, 24)
  expect findings(tab) == [only_5_ft] and summary(tab) == ["1 thing to look at"]
}

test "a drag that comes back, or is canceled, ends no acceptance" {
  tab = accepted_short_walk()
  begin_drag(tab, feet(20, 24), feet(20, 22))
  expect summary(tab) == ["1 thing to look at"]
  if each(true, false) { point_to(tab, 20, 24) } else { tab.press("escape") }
  tab.pointer_up()
  expect summary(tab) == ready_with_one
  tab.click("Undo")
  expect findings(tab) == [only_5_ft] and tab.is_disabled("Undo")
}

test "an acceptance follows an obstacle to its new name, and goes with it" {
  tab = open_with(among(straight(), [pillar(21, 29)]))
  expect findings(tab) == ["Pillar hides it from the handler."]
  tab.click("Accept")
  tab.click("Choose Pillar")
  tab.click("Change the obstacle")
  tab.type("Name", "Post")
  tab.click("Save")
  expect summary(tab) == ready_with_one and accepted(tab) == ["Post hides it from the handler."]
  tab.click("Remove the obstacle")
  expect summary(tab) == ["Ready to walk"] and saved_course(tab) == straight()
}

test "an acceptance outlasts a reload, a copy has its own, and a new course has none" {
  tab = accepted_short_walk()
  tab.reload()
  expect summary(tab) == ready_with_one
  pick(tab, "Make a copy")
  expect saved_course(tab).name == "Sketch 2" and accepted(tab) == [only_5_ft]
  tab.click("Flag it again")
  expect findings(tab) == [only_5_ft]
  pick(tab, "Sketch")
  expect summary(tab) == ready_with_one
  pick(tab, "New course…")
  tab.click("Create")
  expect saved_course(tab).accepted == []
}

test "two tabs each see what the other accepts" {
  first = open_with(trap())
  second = open_tab("/")
  accept_first(first)
  accept_first(second)
  expect summary(first) == ["Ready to walk", "2 accepted"] and first.is_disabled("Undo")
}

test "a mirror ends the acceptances whose findings it changes, and Undo brings them back" {
  tab = open_with(sketch(50, 40, [(:start, 20, 36), (:sit, 20, 24), (:finish, 32, 24)]))
  for _ in 0..2 { accept_first(tab) }
  expect summary(tab) == ["Ready to walk", "2 accepted"]
  expect accepted(tab)[1] == "The team runs into sign 1."

  tab.click("Mirror")
  expect summary(tab) == ["1 thing to look at"]
  expect findings(tab)
    == ["The handler leaves sign 1 heading north, but this is 12 ft to their left."]
  accept_first(tab)
  expect summary(tab) == ready_with_one
  for _ in 0..2 { tab.click("Undo") }
  expect summary(tab) == ["Ready to walk", "2 accepted"]
}

test "an acceptance that a fault puts out of sight isn't counted, and outlasts a reload" {
  tab = open_with(among(straight(), [pillar(21, 29)]))
  accept_first(tab)
  tab.focus("Sign 1, Sit")
  tab.click("Turn clockwise")
  expect findings(tab) == ["It's at an angle to the handler, who comes from the south."]
  expect summary(tab) == ["1 thing to look at", "1 accepted"]
  tab.press("r")
  expect findings(tab) == ["It faces away from the handler, who comes from the south."]
  expect summary(tab) == ["1 thing to look at"]

  tab.reload()
  tab.click("Turn it to the handler")
  expect summary(tab) == ready_with_one
}

test "an acceptance that was brought out outlasts the one that it was behind" {
  tab = open_with(among(straight(), [pillar(21, 29), block("Chairs", 22, 26)]))
  expect findings(tab) == ["Pillar hides it from the handler."]
  for _ in 0..2 { accept_first(tab) }
  expect summary(tab) == ["Ready to walk", "2 accepted"]
  tab.click("Choose Pillar")
  tab.click("Remove the obstacle")
  expect summary(tab) == ready_with_one and accepted(tab) == ["Chairs hides it from the handler."]
}

test "an acceptance outlasts a change of size that gives its sign another finding" {
  tab = accepted_short_walk()
  pick(tab, "Rename or resize…")
  tab.type("West to east (ft)", "22")
  tab.click("Save")
  expect findings(tab) == List.filled(4, "The sign would stand outside the ring.")
  expect summary(tab) == ["4 things to look at", "1 accepted"]
  tab.click("Undo")
  expect summary(tab) == ready_with_one
}
