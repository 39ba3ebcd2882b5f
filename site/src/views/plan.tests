import random
import test_tabs { BoundingBox, BrowserTab, css, open_tab, wait }
import ../helpers {
  Pointer, begin_drag, drag, findings, middle, number_at, open_with, point_to, saved_course,
}
import ../rules/geometry { Point }
import ../rules/helpers as courses { among, block, corner, pillar, straight }
import ../rules/samples
import ../rules/sketch { feet, sketch }

with test_tabs

test "a drag is checked as it goes, and is one step for Undo" {
  tab = open_with(corner())
  begin_drag(tab, feet(5, 10), feet(5, 12))
  point_to(tab, 5, 15)
  expect findings(tab)
    == ["The handler leaves sign 1 heading east, but this is 5 ft to their left."]
  tab.pointer_up()
  expect number_at(tab, 5, 15) == "1"
  tab.click("Undo")
  expect number_at(tab, 5, 10) == "1" and tab.is_disabled("Undo")
}

test "a sign that's grabbed by its card moves as far as the pointer, and stops at the fence" {
  tab = open_with(corner())
  begin_drag(tab, feet(5, 6), feet(15, 16))
  expect number_at(tab, 15, 20) == "1"
  point_to(tab, 58, 16)
  tab.pointer_up()
  expect number_at(tab, 50, 20) == "1"
}

test "Escape puts a dragged sign back" {
  tab = open_with(corner())
  begin_drag(tab, feet(5, 10), feet(20, 20))
  tab.press("escape")
  point_to(tab, 22, 22)
  tab.pointer_up()
  expect number_at(tab, 5, 10) == "1" and tab.is_disabled("Undo")
}

test "a finger moves a sign, unless the touch is interrupted" {
  tab = open_with(corner())
  drag(tab, feet(5, 10), feet(5, 20), pointer: :finger)
  expect number_at(tab, 5, 20) == "1"

  begin_drag(tab, feet(5, 20), feet(20, 20), pointer: :finger)
  expect number_at(tab, 20, 20) == "1"
  tab.cancel_touch()
  expect number_at(tab, 5, 20) == "1"
}

test "a drag ends if another tab changes the course" {
  tab = open_with(corner())
  other = open_tab("/")
  begin_drag(tab, feet(5, 10), feet(20, 20))
  other.click("Mirror")
  tab.pointer_up()
  expect number_at(tab, 45, 10) == "1"
}

test "a sign follows the pointer while the ring is zoomed in" {
  tab = open_tab("/")
  tab.click("Zoom in")
  drag(tab, feet(36, 20), feet(25, 20))
  expect number_at(tab, 25, 20) == "2"
}

test "a press on a number takes that sign, though a later sign's card lies under it" {
  tab = open_with(sketch(50, 40, [
    (:start, 10, 36), (:sit, 10, 24), (:right_turn, 10, 10), (:right_turn, 16, 10),
    (:down, 14, 24), (:finish, 14, 33),
  ]))
  drag(tab, feet(10, 24), feet(10, 20))
  expect tab.texts(css(".inspector .which strong")) == ["Sign 1"]
  expect number_at(tab, 10, 20) == "1" and number_at(tab, 14, 24) == "4"

  // The keys go to that sign too.
  tab.press("up")
  expect number_at(tab, 10, 19) == "1"
}

// How many pixels a point is outside the circle that fills this box.
fn outside(box: BoundingBox, x: F64, y: F64) -> F64 {
  (x - middle(box).0).hypot(y - middle(box).1) - box.width / 2.0
}

test "on a crowded map, a press on any number chooses the one that's on top there" {
  set_time_limit(120s)
  pointer = each(Pointer.all)
  var rng = random.new(u32(each(0..3)))
  course = courses.random_course(edit rng, 15)
  tab = open_with(course)
  floor = tab.bounding_box(css(".plan .floor"))
  inch = floor.width / F64(course.ring.width)
  (discs, numbers) = (tab.bounding_boxes(css(".plan .spot circle")), tab.texts(css(".plan .spot")))
  expect numbers.size > course.signs.size

  for disc in discs {
    (x, y) = middle(disc)
    top = discs.find_last_where(it => outside(it, x, y) < 2.0 * inch) else panic("there's this one")

    // On the very rim of a number, either answer would be fair.
    if outside(discs[top], x, y) > -2.0 * inch { continue }

    (east, south) = ((x - floor.x) / inch, (y - floor.y) / inch)
    if pointer == :mouse {
      tab.point_at(css(".plan"), east, south)
      tab.pointer_down()
      tab.pointer_up()
    } else {
      tab.finger_down(css(".plan"), east, south)
      tab.finger_up()
    }

    name = if top == 0 {
      "Start"
    } else if numbers[top] == "" {
      "Finish"
    } else {
      "Sign {numbers[top]}"
    }

    expect tab.texts(css(".inspector .which strong")) == [name]
    expect tab.is_focused(css(".piece[aria-pressed=true]"))
  }
}

test "a number that's repeated beside its card drags its sign, even once the copy has gone" {
  tab = open_with(sketch(50, 40, [
    (:start, 9, 35), (:sit, 9, 25), (:about_right, 9, 9), (:finish, 9, 25),
  ]))

  // On a phone, the page would scroll under a finger that the drag had lost.
  tab.resize(390, 600)

  // The copy is at (122, 278), and the spot is at (108, 300).
  if each(Pointer.all) == :mouse {
    tab.point_at(css(".plan"), 122.0, 278.0)
    tab.pointer_down()
    for south in [218.0, 158.0] { tab.point_at(css(".plan"), 122.0, south) }
    tab.pointer_up()
  } else {
    tab.finger_down(css(".plan"), 122.0, 278.0)
    for south in [218.0, 158.0] { tab.finger_move(css(".plan"), 122.0, south) }
    tab.finger_up()
  }

  expect number_at(tab, 9, 15) == "1" and number_at(tab, 9, 25) == ""
  expect tab.count(css(".plan .spares .spot")) == 0
}

test "a number lights up its sign, and a press doesn't shift the view to show the rest of that" {
  tab = open_with(sketch(50, 40, [(:start, 25, 38), (:weave_once, 25, 18), (:finish, 25, 0)]))
  for _ in 0..2 { tab.click("Zoom in") }
  point_to(tab, 25, 18)
  expect tab.name_of(css(".piece.pointed-at")) == "Sign 1, Weave Once"

  floor = tab.bounding_box(css(".plan .floor"))
  tab.pointer_down()
  wait(1s)
  expect tab.is_focused("Sign 1, Weave Once") and tab.bounding_box(css(".plan .floor")) == floor

  tab.pointer_up()
  point_to(tab, 22, 18)
  expect tab.count(css(".piece.pointed-at")) == 0
}

test "an obstacle is dragged by itself or by its name, as one step for Undo" {
  set_time_limit(120s)
  tab = open_with(among(straight(), [pillar(16, 29)]))
  y = each(360, 340)
  drag(tab, Point { x: 204, y }, Point { x: 192, y }, pointer: each(Pointer.all))
  expect saved_course(tab) == among(straight(), [pillar(15, 29)])
  expect tab.is_visible("Ready to walk") and tab.is_focused("Obstacle, Pillar")
  tab.click("Undo")
  expect findings(tab) == ["The dog has only 2 ft beside Pillar, and needs 3 ft."]
  expect tab.is_disabled("Undo")
}

test "an obstacle's drag is checked as it goes, stops at the fence, and is ended by Escape" {
  tab = open_with(among(straight(), [pillar(10, 29)]))
  begin_drag(tab, feet(11, 30), feet(20, 30))
  expect findings(tab) == ["The team runs into Pillar."]
  point_to(tab, 53, 42)
  expect tab.attribute(css(".plan .obstacle"), "transform") == "translate(576 456)"
  tab.press("escape")
  tab.pointer_up()
  expect tab.attribute(css(".plan .obstacle"), "transform") == "translate(120 348)"
  expect tab.is_disabled("Undo")
}

test "a press takes a sign or a number first, and a small obstacle before a large one" {
  set_time_limit(120s)
  tab = open_with(among(straight(), [pillar(14, 22), block("Stage", 12, 20, width: 18, length: 8)]))
  pointer = each(Pointer.all)
  for (x, y, name) in [
    (240, 288, "Sign 1"), (180, 276, "Pillar"), (276, 288, "Sign 1"), (350, 250, "Stage"),
  ] {
    drag(tab, Point { x, y }, Point { x, y }, pointer: pointer)
    expect tab.texts(css(".inspector .which strong")) == [name]
  }

  expect tab.is_disabled("Undo")
}

test "an obstacle that's close beside a sign takes a press on the part of it that shows" {
  tab = open_with(among(samples.saturday_novices(), [block("Chairs", 48, 38)]))
  for (x, y, name) in [(579, 473, "Chairs"), (582, 459, "Start")] {
    drag(tab, Point { x, y }, Point { x, y })
    expect tab.texts(css(".inspector .which strong")) == [name]
  }
}

test "keys move an obstacle as far as the fence, open its form, and remove it" {
  tab = open_with(among(straight(), [pillar(47, 1)]))
  tab.focus(each("Obstacle, Pillar", "Choose Pillar"))
  for key in ["enter", "right", "right", "down", "r", "f"] { tab.press(key) }
  expect saved_course(tab) == among(straight(), [pillar(48, 2)])

  tab.press("c")
  expect tab.value("Name") == "Pillar"
  tab.type("West to east (ft)", "1")
  tab.press("enter")
  expect saved_course(tab).obstacles == [block("Pillar", 48, 2, width: 1)]

  tab.press("delete")
  expect saved_course(tab) == straight()
  for _ in 0..4 { tab.press("ctrl+z") }
  expect saved_course(tab).obstacles == [pillar(47, 1)] and tab.is_disabled("Undo")
}

test "Mirror leaves an obstacle where it is, and checks again" {
  tab = open_with(among(straight(), [pillar(26, 29)]))
  tab.click("Mirror")
  expect number_at(tab, 30, 24) == "1"
  expect tab.attribute(css(".plan .obstacle"), "transform") == "translate(312 348)"
  expect findings(tab) == ["The dog has only 2 ft beside Pillar, and needs 3 ft."]
  tab.click("Mirror")
  expect tab.is_visible("Ready to walk")
}
