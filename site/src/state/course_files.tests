import test_tabs { BrowserTab, css, open_blank_tab, open_tab }
import ../helpers { findings, number_at, open_with, pick, saved_course, summary }
import ../rules/helpers as courses { among, corner, pillar, short_walk, with_all_accepted }
import ../rules/samples
import ../rules/sketch { feet }

with test_tabs

fn choose_file(tab: BrowserTab, name: Str, contents: [u8]) {
  tab.add_file(name, "application/json", contents)
  tab.type("Open a course file", name)
}

test "a course that's downloaded opens in another browser, beside those already there" {
  tab = open_with(corner())
  pick(tab, "Download as a file")
  file = tab.downloads()[0]
  expect file.name == "Sketch.rally.json"

  friend = open_tab("/", browser: "friend")
  choose_file(friend, file.name, file.body)
  expect number_at(friend, 5, 10) == "1"
  friend.click("Courses")
  expect friend.count(css("[role=menuitemradio]")) == 4
}

test "a file that isn't a whole course is refused" {
  tab = open_tab("/")
  choose_file(tab, "odd.json", json.encode(corner()).replace("finish", "sit"))
  expect tab.is_visible("odd.json isn't a course that this page can open.")
  expect tab.texts(css(".course-name")) == ["Saturday novices"]
}

test "obstacles go with a downloaded course" {
  tab = open_with(among(samples.saturday_novices(), [pillar(28, 20)]))
  pick(tab, "Download as a file")
  file = tab.downloads()[0]

  friend = open_tab("/", browser: "friend")
  choose_file(friend, file.name, file.body)
  expect saved_course(friend).obstacles == [pillar(28, 20)]
}

test "a file whose obstacle crosses the fence is refused" {
  tab = open_tab("/")
  touching = json.encode(among(corner(), [pillar(48, 20)]))
  choose_file(tab, "odd.json", touching.replace(`"x":576`, `"x":577`))
  expect tab.is_visible("odd.json isn't a course that this page can open.")
  expect tab.texts(css(".course-name")) == ["Saturday novices"]
}

// The page wrote this before it had obstacles.
const older_course = """
  \{"name":"Spot the mistakes","ring":\{"width":600,"length":480},"signs":[
  \{"id":0,"exercise":"start","at":\{"x":48,"y":432},"facing":"south"},
  \{"id":2,"exercise":"right_turn","at":\{"x":24,"y":240},"facing":"south"},
  \{"id":3,"exercise":"left_turn","at":\{"x":516,"y":240},"facing":"west"},
  \{"id":4,"exercise":"left_turn","at":\{"x":516,"y":84},"facing":"south"},
  \{"id":5,"exercise":"sit","at":\{"x":348,"y":84},"facing":"west"},
  \{"id":6,"exercise":"left_turn","at":\{"x":168,"y":84},"facing":"east"},
  \{"id":7,"exercise":"left_turn","at":\{"x":168,"y":156},"facing":"north"},
  \{"id":8,"exercise":"right_turn","at":\{"x":336,"y":180},"facing":"west"},
  \{"id":9,"exercise":"right_270","at":\{"x":336,"y":384},"facing":"north"},
  \{"id":1,"exercise":"finish","at":\{"x":180,"y":384},"facing":"east"}]}
  """

fn open_older(text: Str, is_file: Bool) -> BrowserTab {
  tab = open_blank_tab()
  if not is_file {
    tab.store(:local, "courses", `{"courses":[` + text + `],"open":0}`)
  }

  tab.visit("/")
  if is_file { choose_file(tab, "older.rally.json", text) }
  tab
}

test "an older course opens from the browser or a file, with no obstacles and the same findings" {
  tab = open_older(older_course, is_file: each(true, false))
  expect saved_course(tab).obstacles == []
  expect findings(tab) == [
    "The dog has only 2 ft beside the fence, and needs 3 ft.",
    "On leaving it, the handler may take sign 7 for sign 2.",
    "It faces away from the handler, who comes from the east.",
    "The handler leaves sign 8 heading east, but this is behind them.",
  ]
}

test "an acceptance goes with a downloaded course" {
  tab = open_with(short_walk())
  tab.click("Accept")
  pick(tab, "Download as a file")
  file = tab.downloads()[0]

  friend = open_tab("/", browser: "friend")
  choose_file(friend, file.name, file.body)
  expect summary(friend) == ["Ready to walk", "1 accepted"]
  expect saved_course(friend) == with_all_accepted(short_walk())
}

test "a file can't accept a finding ahead of time" {
  var course = with_all_accepted(short_walk())
  course.move(2, feet(20, 18))
  tab = open_tab("/")
  choose_file(tab, "edited.rally.json", json.encode(course))
  tab.press_in("Sign 2, Down", "down")
  expect summary(tab) == ["1 thing to look at"]
}

// The page wrote this before a finding could be accepted.
const older_short_walk = """
  \{"name":"Sketch","ring":\{"width":600,"length":480},"signs":[
  \{"id":0,"exercise":"start","at":\{"x":240,"y":432},"facing":"south"},
  \{"id":2,"exercise":"sit","at":\{"x":240,"y":288},"facing":"south"},
  \{"id":3,"exercise":"down","at":\{"x":240,"y":228},"facing":"south"},
  \{"id":1,"exercise":"finish","at":\{"x":240,"y":72},"facing":"south"}],"obstacles":[]}
  """

test "a course from before there was accepting opens with its finding listed" {
  tab = open_older(older_short_walk, is_file: each(true, false))
  expect saved_course(tab) == short_walk() and summary(tab) == ["1 thing to look at"]
  expect findings(tab) == ["The walk to it is only 5 ft. A team needs 6 ft to settle."]
}
