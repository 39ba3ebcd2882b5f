import test_tabs { BrowserTab, css, open_tab }
import ../helpers { corner, number_at, open_with }

with test_tabs

fn choose_file(tab: BrowserTab, name: Str, contents: [u8]) {
  tab.add_file(name, "application/json", contents)
  tab.type("Open a course file", name)
}

test "a course that's downloaded opens in another browser, beside those already there" {
  tab = open_with(corner())
  tab.click("Courses")
  tab.click("Download as a file")
  file = tab.downloads()[0]
  expect file.name == "Sketch.rally.json"

  friend = open_tab("/", browser: "friend")
  choose_file(friend, file.name, file.body)
  expect number_at(friend, 5, 10) == "1"
  friend.click("Courses")
  expect friend.count(css("[role=menuitemradio]")) == 4
}

test "a file that isn't a whole course is refused" {
  tab = open_tab("/")
  choose_file(tab, "odd.json", json.encode(corner()).replace("finish", "sit"))
  expect tab.is_visible("odd.json isn't a course that this page can open.")
  expect tab.texts(css(".course-name")) == ["Saturday novices"]
}
