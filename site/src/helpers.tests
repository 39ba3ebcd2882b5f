// Steps and questions that the page tests share.
import json
import test_tabs { BoundingBox, BrowserTab, css, open_blank_tab }
import ./rules/course { Course }
import ./rules/geometry { Point }
import ./rules/shelf { Shelf }

// Opens the page with just this course saved.
pub fn open_with(course: Course) -> BrowserTab {
  tab = open_blank_tab()
  tab.store(:local, "courses", json.encode(Shelf { courses: [course], open: 0 }))
  tab.visit("/")
  tab
}

pub fn findings(tab: BrowserTab) -> List<Text> { tab.texts(css(".findings > ul p")) }

// The checks' heading, and then the count of accepted findings if there are any.
pub fn summary(tab: BrowserTab) -> List<Text> { tab.texts(css(".findings :is(h2, summary)")) }

// This opens the list of accepted findings if it's closed.
pub fn accepted(tab: BrowserTab) -> List<Text> {
  if tab.count(css(".accepted:not([open])")) > 0 { tab.click(css(".accepted summary")) }
  tab.texts(css(".accepted li p"))
}

pub fn accept_first(tab: BrowserTab) {
  tab.click(css(".findings > ul > li:first-child button", text: "Accept"))
}

// The number on the spot that's drawn this many feet from the west and north fences.
pub fn number_at(tab: BrowserTab, east: Int, south: Int) -> Text? {
  tab.texts(css(".plan .spot[transform='translate({east * 12} {south * 12})']")).first()
}

pub fn point_to(tab: BrowserTab, east: Int, south: Int) {
  tab.point_at(css(".plan"), F64(east * 12), F64(south * 12))
}

pub type Pointer = mouse | finger

// Presses at one place on the map and moves to another, without letting go.
pub fn begin_drag(tab: BrowserTab, from: Point, to: Point, pointer: Pointer = :mouse) {
  if pointer == :mouse {
    tab.point_at(css(".plan"), F64(from.x), F64(from.y))
    tab.pointer_down()
    tab.point_at(css(".plan"), F64(to.x), F64(to.y))
  } else {
    tab.finger_down(css(".plan"), F64(from.x), F64(from.y))
    tab.finger_move(css(".plan"), F64(to.x), F64(to.y))
  }
}

pub fn drag(tab: BrowserTab, from: Point, to: Point, pointer: Pointer = :mouse) {
  begin_drag(tab, from, to, pointer: pointer)
  if pointer == :mouse { tab.pointer_up() } else { tab.finger_up() }
}

// Takes a new sign out of the box, and holds it over the map.
pub fn carry_new(tab: BrowserTab, exercise: Str, east: Int, south: Int) {
  tab.hover("Add {exercise}")
  tab.pointer_down()
  point_to(tab, east, south)
}

pub fn drop_new(tab: BrowserTab, exercise: Str, east: Int, south: Int) {
  carry_new(tab, exercise, east, south)
  tab.pointer_up()
}

// Picks an item from the menu of courses.
pub fn pick(tab: BrowserTab, item: Str) {
  tab.click("Courses")
  tab.click(item)
}

// The open course, as it's saved in the browser.
pub fn saved_course(tab: BrowserTab) -> Course {
  shelf = json.try_decode<Shelf>(tab.stored(:local, "courses") else "") else panic("it was saved")
  shelf.courses[shelf.open]
}

pub fn middle(box: BoundingBox) -> (F64, F64) {
  (box.x + box.width / 2.0, box.y + box.height / 2.0)
}

pub fn overlap(a: BoundingBox, b: BoundingBox) -> Bool {
  a.x < b.x + b.width and b.x < a.x + a.width and a.y < b.y + b.height and b.y < a.y + a.height
}

pub fn are_apart(boxes: [BoundingBox]) -> Bool {
  boxes.all(box => boxes.count(other => overlap(box, other)) == 1)
}
