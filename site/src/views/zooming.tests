import test_tabs { BoundingBox, BrowserTab, css, open_tab }
import ../helpers { number_at, open_with, saved_course }
import ../rules/samples

with test_tabs

const frame = css(".ring-frame")

fn floor_box(tab: BrowserTab) -> BoundingBox { tab.bounding_box(css(".plan .floor")) }

// Where a place in a 50 ft wide ring is drawn, in pixels from the frame's corner.
fn pixel(tab: BrowserTab, east: F64, south: F64) -> (F64, F64) {
  (floor, corner) = (floor_box(tab), tab.bounding_box(frame))
  foot = floor.width / 50.0
  (floor.x - corner.x + east * foot, floor.y - corner.y + south * foot)
}

// Puts two fingers down in this order, and spreads them by 60 px each, sideways.
fn spread(tab: BrowserTab, first: (F64, F64), second: (F64, F64)) {
  away = if first.0 < second.0 { -60.0 } else { 60.0 }
  tab.finger_down(frame, first.0, first.1)
  tab.finger_down(frame, second.0, second.1, finger: 2)
  tab.finger_move(frame, first.0 + away, first.1)
  tab.finger_move(frame, second.0 - away, second.1, finger: 2)
  tab.finger_up()
  tab.finger_up(finger: 2)
}

test "a pinch with one finger on a number zooms, and moves no sign" {
  tab = open_with(samples.saturday_novices())
  tab.resize(390, 800)
  (width, on_floor, on_number) =
    (floor_box(tab).width, pixel(tab, 15.0, 15.0), pixel(tab, 26.0, 7.0))
  if each(true, false) {
    spread(tab, on_floor, on_number)
  } else {
    spread(tab, on_number, on_floor)
  }

  expect number_at(tab, 26, 7) == "4" and saved_course(tab) == samples.saturday_novices()
  expect floor_box(tab).width > 2.0 * width and tab.is_disabled("Undo")
}
