import json
import test_tabs { BoundingBox, BrowserTab, css, open_tab }
import ../helpers { middle, number_at, open_with, saved_course }
import ../rules/course { Course }
import ../rules/helpers as courses { among, block }
import ../rules/ring { Ring }
import ../rules/samples
import ../rules/shelf { Shelf }
import ../rules/sketch { sketch }

with test_tabs

const frame = css(".ring-frame")

fn floor_box(tab: BrowserTab) -> BoundingBox { tab.bounding_box(css(".plan .floor")) }

// Where a place in a 50 ft wide ring is drawn, in pixels from the frame's corner.
fn pixel(tab: BrowserTab, east: F64, south: F64) -> (F64, F64) {
  (floor, corner) = (floor_box(tab), tab.bounding_box(frame))
  foot = floor.width / 50.0
  (floor.x - corner.x + east * foot, floor.y - corner.y + south * foot)
}

// Puts two fingers down in this order, and spreads them by 60 px each, sideways.
fn spread(tab: BrowserTab, first: (F64, F64), second: (F64, F64)) {
  away = if first.0 < second.0 { -60.0 } else { 60.0 }
  tab.finger_down(frame, first.0, first.1)
  tab.finger_down(frame, second.0, second.1, finger: 2)
  tab.finger_move(frame, first.0 + away, first.1)
  tab.finger_move(frame, second.0 - away, second.1, finger: 2)
  tab.finger_up()
  tab.finger_up(finger: 2)
}

test "a pinch with one finger on a number zooms, and moves no sign" {
  tab = open_with(samples.saturday_novices())
  tab.resize(390, 800)
  (width, on_floor, on_number) =
    (floor_box(tab).width, pixel(tab, 15.0, 15.0), pixel(tab, 26.0, 7.0))
  if each(true, false) {
    spread(tab, on_floor, on_number)
  } else {
    spread(tab, on_number, on_floor)
  }

  expect number_at(tab, 26, 7) == "4" and saved_course(tab) == samples.saturday_novices()
  expect floor_box(tab).width > 2.0 * width and tab.is_disabled("Undo")
}

// This has one of each thing that a finger can land on.
fn one_of_each() -> Course {
  course = sketch(50, 40, [
    (:start, 15, 36), (:sit, 15, 28), (:about_right, 15, 8), (:left_turn, 15, 28),
    (:spiral_right, 22, 28), (:finish, 31, 38),
  ])
  among(course, [block("Stage", 28, 8, width: 8, length: 6)])
}

// The middle of something on the map, in pixels from the frame's corner.
fn pixel_on(tab: BrowserTab, selector: Str) -> (F64, F64) {
  (x, y) = middle(tab.bounding_boxes(css(".plan {selector}"))[0])
  corner = tab.bounding_box(frame)
  (x - corner.x, y - corner.y)
}

// The first is beside the map, and the second is on bare floor.
fn landings(tab: BrowserTab) -> List<(F64, F64)> {
  things = [
    "#piece-3 .stand",
    ".numbers > g:nth-child(5) .spot",
    ".spares .spot",
    "#piece-5 .cone",
    ".name-tags text",
  ]
  [(190.0, 3.0), pixel(tab, 6.0, 18.0), pixel(tab, 35.0, 13.0)]
    + things.map(it => pixel_on(tab, it))
}

test "a pinch zooms by as much as it spreads, and changes nothing, wherever the fingers land" {
  set_time_limit(120s)
  tab = open_with(one_of_each())
  tab.resize(390, 800)
  tab.set_reduced_motion(true)
  (width, places) = (floor_box(tab).width, landings(tab))
  first = places[each(0..8)]
  for second in places.filter(it => it != first) {
    // The second finger goes away from the first, by a quarter of their gap.
    to = (second.0 + (second.0 - first.0) / 4.0, second.1 + (second.1 - first.1) / 4.0)
    tab.finger_down(frame, first.0, first.1)
    tab.finger_down(frame, second.0, second.1, finger: 2)
    tab.finger_move(frame, to.0, to.1, finger: 2)
    tab.finger_up(finger: 2)
    tab.finger_up()
    expect saved_course(tab) == one_of_each() and tab.is_disabled("Undo")
    expect (floor_box(tab).width / width - 1.25).abs() < 0.01
    tab.click("Zoom out")
  }
}

test "a second finger cancels a drag, and the pinch goes on from where the first has got to" {
  set_time_limit(120s)
  tab = open_with(one_of_each())
  tab.resize(390, 800)
  (width, drawn) = (floor_box(tab).width, tab.texts(css(".findings")))

  // The first is a number's copy, which goes away once its sign has moved.
  from = pixel_on(tab, each(".spares .spot", "#piece-3 .stand", ".name-tags text"))
  tab.finger_down(frame, from.0, from.1)
  tab.finger_move(frame, 150.0, 215.0)
  expect tab.texts(css(".findings")) != drawn

  tab.finger_down(frame, 250.0, 215.0, finger: 2)
  expect tab.texts(css(".findings")) == drawn
  tab.finger_move(frame, 50.0, 215.0)
  expect (floor_box(tab).width / width - 2.0).abs() < 0.01

  // Nor does the finger that's left take up the drag again.
  tab.finger_up(finger: 2)
  tab.finger_move(frame, 80.0, 150.0)
  tab.finger_up()
  expect saved_course(tab) == one_of_each() and tab.is_disabled("Undo")
}

test "a second finger cancels a drag even if it lands off the map" {
  tab = open_with(one_of_each())
  tab.resize(390, 800)
  (width, from) = (floor_box(tab).width, pixel_on(tab, ".spares .spot"))
  tab.finger_down(frame, from.0, from.1)
  tab.finger_move(frame, 150.0, 400.0)
  tab.finger_down(css(".inspector"), 4.0, 4.0, finger: 2)
  tab.finger_up(finger: 2)
  tab.finger_up()
  expect saved_course(tab) == one_of_each()

  // The first finger was off the map too, and the frame mustn't take it to be down still.
  spread(tab, (135.0, 40.0), (255.0, 40.0))
  expect (floor_box(tab).width / width - 2.0).abs() < 0.01
}

test "one finger drags a sign on a map that's zoomed in, and doesn't pan it" {
  tab = open_with(samples.saturday_novices())
  tab.resize(390, 800)
  spread(tab, pixel(tab, 26.0, 7.0), pixel(tab, 15.0, 15.0))
  (floor, from, to) = (floor_box(tab), pixel(tab, 26.0, 7.0), pixel(tab, 22.0, 12.0))
  tab.finger_down(frame, from.0, from.1)
  tab.finger_move(frame, to.0, to.1)
  tab.finger_up()
  expect number_at(tab, 22, 12) == "4" and floor_box(tab) == floor
}

// Opens an empty course. Its sides are in feet, and the window's are in pixels.
fn open_ring(sides: (Int, Int), window: (Int, Int)) -> BrowserTab {
  var course = Course("Empty", Ring { width: 12 * sides.0, length: 12 * sides.1 })

  // No pan begins in the south-west corner.
  course.move(1, course.signs[0].at)
  tab = open_with(course)
  tab.resize(window.0, window.1)
  tab.set_reduced_motion(true)
  tab
}

fn is_centered(tab: BrowserTab) -> Bool {
  (floor, box) = (floor_box(tab), tab.bounding_box(frame))
  (floor.x + floor.width / 2.0 - box.x - box.width / 2.0).abs() < 1.0
    and (floor.y + floor.height / 2.0 - box.y - box.height / 2.0).abs() < 1.0
}

test "Zoom in keeps a narrow ring in the middle of a wide frame" {
  (sides, window) = each(((30, 50), (1366, 650)), ((20, 100), (1400, 900)))
  tab = open_ring(sides, window)
  for _ in 0..2 {
    tab.click("Zoom in")
    expect is_centered(tab)
  }
}

// Whether the floor reaches over a tenth of the frame, or is wholly in it, each way.
fn is_floor_in_sight(tab: BrowserTab) -> Bool {
  (floor, box) = (floor_box(tab), tab.bounding_box(frame))
  across = min(floor.x + floor.width, box.x + box.width) - max(floor.x, box.x)
  down = min(floor.y + floor.height, box.y + box.height) - max(floor.y, box.y)
  across >= min(box.width / 10.0, floor.width - 1.0)
    and down >= min(box.height / 10.0, floor.height - 1.0)
}

type Corner = north_west | south_east

// Drags the map by most of the frame, often enough to get from one corner to the other.
fn pan_to(tab: BrowserTab, corner: Corner) {
  box = tab.bounding_box(frame)
  near = (4.0, 4.0)
  far = (box.width - 4.0, box.height - 4.0)
  from = if corner == :north_west { near } else { far }
  to = if corner == :north_west { far } else { near }
  for _ in 0..4 {
    tab.point_at(frame, from.0, from.1)
    tab.pointer_down()
    tab.point_at(frame, to.0, to.1)
    tab.pointer_up()
  }
}

test "any ring, in any window, zooms about its middle, and can't be panned out of sight" {
  set_time_limit(120s)
  sides = each((15, 15), (30, 50), (20, 100), (15, 150), (150, 15), (150, 150))
  tab = open_ring(sides, (1280, 800))
  for (width, height) in [(1366, 650), (390, 800), (2400, 500), (1000, 2200)] {
    tab.resize(width, height)
    expect is_centered(tab) and floor_box(tab).width < tab.bounding_box(frame).width
    expect floor_box(tab).height < tab.bounding_box(frame).height
    for _ in 0..2 {
      tab.click("Zoom in")
      expect is_centered(tab)
    }

    for corner in Corner.all {
      pan_to(tab, corner)
      expect not is_centered(tab) and is_floor_in_sight(tab)
    }

    tab.press_in(css(".zoomable-frame"), "0")
  }
}

test "a ring stays in sight if it's panned to a corner, and then the window or the ring changes" {
  tab = open_ring((50, 40), (1280, 800))
  for _ in 0..2 { tab.click("Zoom in") }
  pan_to(tab, :south_east)
  tab.resize(2400, 500)
  expect is_floor_in_sight(tab)

  tall = Course("Tall", Ring { width: 180, length: 1800 })
  tab.store(:local, "courses", json.encode(Shelf { courses: [tall], open: 0 }))
  expect floor_box(tab).height > 9.0 * floor_box(tab).width and is_floor_in_sight(tab)
}
