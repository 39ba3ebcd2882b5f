import random
import test_tabs { BrowserTab, css, open_tab, role }
import ../helpers { findings, number_at, open_with, pick, saved_course }
import ../rules/helpers as courses { among, block, corner, pillar }
import ../rules/samples

with test_tabs

fn open_name(tab: BrowserTab) -> Text { tab.texts(css(".course-name"))[0] }

test "a new course is empty and sound, and Undo can't reach back into the last one" {
  tab = open_tab("/")
  tab.click("Mirror")
  pick(tab, "New course…")
  tab.type("Name", " Puppies ")
  tab.type("West to east (ft)", "30.5")
  tab.click("Create")
  expect open_name(tab) == "Puppies" and tab.is_visible("30.5 × 40 ft")
  expect tab.is_visible("0 signs") and tab.is_visible("Ready to walk") and tab.is_disabled("Undo")
  pick(tab, "Saturday novices")
  expect number_at(tab, 4, 29) == "1"
}

test "a form with a mistake says so, and leaves nothing behind when it's canceled" {
  tab = open_tab("/")
  tab.click("50 × 40 ft")
  for side in ["", "14", "151", "wide"] {
    tab.type("North to south (ft)", side)
    tab.click("Save")
    expect tab.texts(role(:alert)) == ["Each side has to be from 15 to 150 ft."]
  }

  tab.type("North to south (ft)", "20")
  tab.type("Name", " ")
  tab.click("Save")
  expect tab.is_visible("Give the course a name.")
  tab.click("Cancel")
  tab.click("50 × 40 ft")
  expect tab.value("Name") == "Saturday novices" and tab.value("North to south (ft)") == "40"
}

test "a smaller ring brings signs in to its fence, and Undo puts them back" {
  tab = open_with(corner())
  tab.click("50 × 40 ft")
  tab.type("West to east (ft)", "25")
  tab.click("Save")
  tab.click("Move and save")
  expect number_at(tab, 25, 10) == ""
  tab.click("Undo")
  expect number_at(tab, 30, 10) == "" and tab.is_visible("50 × 40 ft")
}

test "a size that would move signs asks first, and declining changes nothing" {
  tab = open_tab("/")
  tab.click("50 × 40 ft")
  tab.type("Name", "Sunday")
  tab.type("West to east (ft)", "30")
  tab.click("Save")
  expect tab.is_visible("Move 5 signs to fit the ring?")

  if each(true, false) { tab.click("Go back") } else { tab.press("escape") }
  expect tab.value("Name") == "Sunday" and tab.value("West to east (ft)") == "30"
  expect open_name(tab) == "Saturday novices" and tab.is_visible("50 × 40 ft")
  expect number_at(tab, 46, 29) == "1" and tab.is_disabled("Undo")

  tab.click("Save")
  tab.click("Move and save")
  expect open_name(tab) == "Sunday" and tab.count(css("dialog")) == 0
  expect tab.texts(css(".plan .numbers > g > .spot[transform^='translate(360 ']"))
    == ["", "1", "2", "3", ""]

  tab.click("Undo")
  expect open_name(tab) == "Saturday novices" and tab.is_visible("50 × 40 ft")
  expect number_at(tab, 46, 29) == "1" and tab.is_disabled("Undo")
}

test "a size that moves no sign asks nothing" {
  tab = open_tab("/")
  tab.click("50 × 40 ft")
  tab.type("West to east (ft)", "46")
  tab.click("Save")
  expect tab.count(css("dialog")) == 0 and tab.is_visible("46 × 40 ft")
  expect number_at(tab, 46, 37) == "" and number_at(tab, 46, 29) == "1"
}

test "any size asks exactly when signs would move, says how many, and waits for a yes" {
  set_time_limit(120s)
  var rng = random.new(u32(each(0..8)))
  before = courses.random_course(edit rng, rng.below(6))
  (width, length) = (15 + rng.below(20), 15 + rng.below(20))
  outside = before.signs.count(sign => sign.at.x > 12 * width or sign.at.y > 12 * length)

  tab = open_with(before)
  pick(tab, "Rename or resize…")
  tab.type("West to east (ft)", "{width}")
  tab.type("North to south (ft)", "{length}")
  tab.click("Save")
  if outside > 0 {
    expect saved_course(tab) == before
    expect tab.is_visible("Move {outside.with_noun("sign", "signs")} to fit the ring?")
    tab.click("Move and save")
  }

  after = saved_course(tab)
  expect tab.count(css("dialog")) == 0 and tab.is_visible("{width} × {length} ft")
  expect after.signs.count(sign => not before.signs.has(sign)) == outside
}

test "meters are used everywhere, and renaming in them doesn't round the ring" {
  tab = open_tab("/")
  tab.click("Meters")
  tab.click("Mirror")
  expect findings(tab) == ["The dog has only 0.6 m beside the fence, and needs 0.91 m."]
  expect tab.texts(css(".plan .down")).join(" ") == "0 2 4 6 8 10 12"
  tab.click("15.24 × 12.2 m")
  tab.type("Name", "Sunday")
  tab.click("Save")
  tab.click("Feet")
  expect open_name(tab) == "Sunday" and tab.is_visible("50 × 40 ft")
}

test "a copy gets a name of its own, and changes by itself" {
  tab = open_with(corner())
  pick(tab, "Make a copy")
  tab.click("Mirror")
  expect open_name(tab) == "Sketch 2"
  pick(tab, "Sketch")
  expect number_at(tab, 5, 10) == "1"
}

test "deleting asks first, and the last course is replaced by an empty one" {
  tab = open_with(corner())
  pick(tab, "Delete…")
  tab.click("Cancel")
  expect open_name(tab) == "Sketch"
  pick(tab, "Delete…")
  tab.click("Delete")
  expect open_name(tab) == "My course" and tab.is_visible("0 signs")
}

test "the course that was asked about is deleted, even if another tab has opened a different one" {
  (tab, other) = (open_tab("/"), open_tab("/"))
  pick(tab, "Delete…")
  pick(other, "Spot the mistakes")
  tab.click("Delete")
  expect open_name(tab) == "Spot the mistakes"
  tab.click("Courses")
  expect tab.texts(role(:menuitemradio)) == ["Cones and circles", "Spot the mistakes"]
}

test "keys that are pressed in the menu don't change the course" {
  tab = open_with(corner())
  tab.focus("Sign 1, Right Turn")
  tab.click("Courses")
  for key in ["down", "right", "m", "r", "delete", "escape"] { tab.press(key) }
  expect tab.is_disabled("Undo")
  tab.press("m")
  expect tab.is_enabled("Undo")
}

test "a form that was opened for a course that another tab deletes doesn't alter the next one" {
  (tab, other) = (open_tab("/"), open_tab("/"))
  pick(tab, "Rename or resize…")
  tab.type("Name", "Sunday")
  pick(other, "Delete…")
  other.click("Delete")
  tab.click("Save")
  expect open_name(tab) == "Cones and circles" and tab.is_visible("60 × 50 ft")
}

type Errand = switch | duplicate | delete | rename | enlarge | mirror

fn run_errand(tab: BrowserTab, errand: Errand) {
  match errand {
    :switch => pick(tab, "Cones and circles")
    :duplicate => pick(tab, "Make a copy")
    :delete => {
      pick(tab, "Delete…")
      tab.click("Delete")
    }
    :rename => change_field(tab, "Name", "Sunday")
    :enlarge => change_field(tab, "West to east (ft)", "90")
    :mirror => tab.click("Mirror")
  }
}

fn change_field(tab: BrowserTab, label: Str, text: Str) {
  pick(tab, "Rename or resize…")
  tab.type(label, text)
  tab.click("Save")
}

test "saving a form that wasn't typed in changes no course, whatever another tab did meanwhile" {
  set_time_limit(120s)
  (tab, other) = (open_tab("/"), open_tab("/"))
  pick(tab, "Rename or resize…")
  run_errand(other, each(Errand.all))
  saved = other.stored(:local, "courses")
  tab.click("Save")
  expect tab.stored(:local, "courses") == saved
}

test "a question about moving signs is withdrawn if another tab changes the course" {
  set_time_limit(120s)
  (tab, other) = (open_tab("/"), open_tab("/"))
  change_field(tab, "West to east (ft)", "30")
  expect tab.is_visible("Move and save")

  run_errand(other, each(Errand.all))
  saved = other.stored(:local, "courses")
  expect not tab.is_visible("Move and save")
  tab.click("Save")
  expect tab.stored(:local, "courses") == saved
}

test "choosing the course that's already open doesn't lose a removed sign" {
  tab = open_with(corner())
  tab.press_in("Sign 1, Right Turn", "delete")
  pick(tab, "Sketch")
  tab.press("ctrl+z")
  expect number_at(tab, 5, 10) == "1"
}

test "Undo and Redo outlast everything that leaves the same course open and unchanged" {
  set_time_limit(120s)
  clicks: List<Str> = each(
    ["Courses", "Sketch"],
    ["Courses", "New course…", "Cancel"],
    ["Courses", "Rename or resize…", "Save"],
    ["Courses", "Download as a file"],
    ["Courses", "Delete…", "Cancel"],
    ["Meters", "Courses", "Rename or resize…", "Save"],
    ["Help", "Close"],
    ["Walk it", "Stop"],
    ["Print", "Plan"],
  )

  tab = open_with(corner())
  tab.focus("Sign 1, Right Turn")
  for key in ["down", "down", "ctrl+z"] { tab.press(key) }
  for control in clicks { tab.click(control) }
  tab.press("ctrl+shift+z")
  expect number_at(tab, 5, 12) == "1"
  for _ in 0..2 { tab.press("ctrl+z") }
  expect number_at(tab, 5, 10) == "1"
}

fn novices_with_pillar() -> Course { among(samples.saturday_novices(), [pillar(28, 20)]) }

test "a size that would cut an obstacle is refused before any question about signs" {
  tab = open_with(novices_with_pillar())
  change_field(tab, "West to east (ft)", "29")
  expect tab.texts(role(:alert)) == ["That size would leave part of Pillar outside the ring."]
  expect tab.count(css("dialog")) == 1 and tab.value("West to east (ft)") == "29"
  expect saved_course(tab) == novices_with_pillar()

  tab.type("West to east (ft)", "30")
  tab.click("Save")
  expect tab.is_visible("Move 5 signs to fit the ring?")
  tab.click("Move and save")
  expect tab.is_visible("30 × 40 ft") and saved_course(tab).obstacles == [pillar(28, 20)]
}

test "the obstacle that's named is the one that wouldn't fit" {
  tab = open_with(among(corner(), [pillar(28, 20), block("Chairs", 0, 36)]))
  change_field(tab, "North to south (ft)", "37.9")
  expect tab.texts(role(:alert)) == ["That size would leave part of Chairs outside the ring."]
}

test "a new course keeps the obstacles unless the box is unticked" {
  is_kept = each(true, false)
  tab = open_with(novices_with_pillar())
  pick(tab, "New course…")
  expect tab.is_checked("Keep the obstacles")
  if not is_kept { tab.click("Keep the obstacles") }
  tab.click("Create")
  expect tab.is_visible("0 signs")
  expect saved_course(tab).obstacles.has(pillar(28, 20)) == is_kept

  pick(tab, "New course…")
  expect tab.is_visible("Keep the obstacles") == is_kept
}

test "a new course's ring has to hold the obstacles that it keeps" {
  tab = open_with(novices_with_pillar())
  pick(tab, "New course…")
  tab.type("West to east (ft)", "29")
  tab.click("Create")
  expect tab.texts(role(:alert)) == ["That size would leave part of Pillar outside the ring."]
  expect saved_course(tab) == novices_with_pillar()

  tab.click("Keep the obstacles")
  tab.click("Create")
  expect tab.is_visible("29 × 40 ft") and saved_course(tab).obstacles == []
}
