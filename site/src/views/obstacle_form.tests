import test_tabs { BrowserTab, css, open_tab, role }
import ../helpers { findings, open_with, saved_course }
import ../rules/helpers as courses { among, block, pillar, straight }

with test_tabs

const fields: List<Text> = [
  "Name",
  "From the west fence (ft)",
  "From the north fence (ft)",
  "West to east (ft)",
  "North to south (ft)",
]

fn add(tab: BrowserTab, typed: [Text]) {
  tab.click("Add an obstacle…")
  for i, text in typed { tab.type(fields[i], text) }
  tab.click("Add")
}

test "adding, changing and removing an obstacle are each checked, and are one step for Undo" {
  tab = open_with(straight())
  add(tab, ["Pillar", "16", "29"])
  expect findings(tab) == ["The dog has only 2 ft beside Pillar, and needs 3 ft."]
  expect tab.texts(css(".inspector :is(strong, span)"))
    == ["Pillar", "16 ft from west, 29 ft from north", "2 × 2 ft"]

  tab.click("Change the obstacle")
  expect fields.map(field => tab.value(field)) == ["Pillar", "16", "29", "2", "2"]
  for i, text in ["Bench", "10", "29", "20", "1"] { tab.type(fields[i], text) }
  tab.click("Save")
  expect findings(tab) == ["The team runs into Bench."]

  tab.click("Remove the obstacle")
  expect tab.is_visible("Ready to walk") and saved_course(tab) == straight()

  tab.click("Undo")
  expect saved_course(tab).obstacles == [block("Bench", 10, 29, width: 20, length: 1)]
  tab.click("Undo")
  expect saved_course(tab).obstacles == [pillar(16, 29)]
  tab.click("Undo")
  expect saved_course(tab) == straight() and tab.is_disabled("Undo")
}

test "an obstacle that's refused gets the reason, and stays as it was typed" {
  set_time_limit(120s)
  (typed, reason): (List<Text>, Str) = each(
    (
      ["Pillar", "49", "20", "2", "2"],
      "It would cross the east fence. It has to be wholly inside the 50 × 40 ft ring.",
    ),
    (["Pillar", "28", "20", "2", "0.4"], "Each side has to be a number, and at least 0.5 ft."),
    (
      ["Pillar", "near", "20", "2.50", "2"],
      "Give its distances from the west and north fences as numbers.",
    ),
    (["Pillar", "28", "20", "", "2"], "Each side has to be a number, and at least 0.5 ft."),
    (["The pillar by the bar", "28", "20", "2", "2"], "Give it a name of 1 to 20 characters."),
  )
  tab = open_tab("/")
  add(tab, typed)
  expect tab.texts(role(:alert)) == [reason] and fields.map(field => tab.value(field)) == typed
  tab.click("Cancel")
  expect tab.count(css(".obstacle")) == 0 and tab.is_disabled("Undo")
}

test "an obstacle is typed in the chosen units" {
  tab = open_with(straight())
  tab.click("Meters")
  tab.click("Add an obstacle…")
  tab.type("Name", "Piano")
  tab.type("From the west fence (m)", "10")
  tab.type("West to east (m)", "1.5")
  tab.click("Add")
  expect saved_course(tab).obstacles.map(it => (it.at.x, it.width, it.length)) == [(394, 59, 24)]
}

test "an obstacle outlasts a reload and goes into a copy, which then changes by itself" {
  tab = open_tab("/")
  add(tab, ["Pillar", "28", "20"])
  expect tab.is_visible("Ready to walk")
  tab.reload()
  for control in ["Courses", "Make a copy", "Choose Pillar", "Remove the obstacle"] {
    tab.click(control)
  }

  expect tab.count(css(".plan .obstacle")) == 0
  for control in ["Courses", "Saturday novices"] { tab.click(control) }
  expect tab.texts(css(".plan .name-tags text")) == ["Pillar"]
}

test "a twelfth obstacle can be added, but not a thirteenth" {
  tab = open_with(among(straight(), List.filled(11, pillar(40, 20))))
  add(tab, ["Last"])
  expect tab.count(css(".obstacle-list li")) == 12 and tab.is_disabled("Add an obstacle…")
  expect tab.is_visible("A course can't have more than 12 obstacles.")
}

test "the form closes if another tab changes the course, so that it can't save onto that" {
  tab = open_with(among(straight(), [pillar(40, 20)]))
  other = open_tab("/")
  for page in [tab, other] { page.click("Choose Pillar") }
  tab.click(each("Change the obstacle", "Add an obstacle…"))
  expect tab.count(css("dialog")) == 1
  other.click("Remove the obstacle")
  expect tab.count(css("dialog")) == 0 and saved_course(tab) == straight()
}
