import random
import test_tabs { BrowserTab, css, open_tab }
import ../helpers { are_apart, open_with }
import ../rules/helpers as courses
import ../rules/ring { Ring }
import ../rules/samples
import ../rules/sketch { sketch }

with test_tabs

test "the map has the rulers, the numbers and the cones of the first sample" {
  tab = open_tab("/")
  expect tab.texts(css(".plan .across")).join(" ") == "0 5 10 15 20 25 30 35 40 45 50"
  expect tab.texts(css(".plan .down")).join(" ") == "0 5 10 15 20 25 30 35 40"
  expect tab.attribute(css(".plan .down", text: "15"), "y") == "180"
  expect tab.texts(css(".plan .spot text")).join(" ") == "1 2 3 4 5 6 7 8 9 10"
  expect tab.count(css(".plan .cone")) == 3
  expect tab.count(css(".plan .cone[transform='translate(552 132)']")) == 1
}

test "a leg that runs west has the dog's lane to its south, and its sign to the north" {
  tab = open_tab("/")
  expect tab.count(css(".plan .leg [points='312,84 192,84']")) == 1
  expect tab.count(css(".plan .approach[points='312,84 192,84 192,120 312,120']")) == 1

  // An unturned card faces south, so this one faces east.
  expect tab.count(css(".plan .stand[transform='translate(192 48)'] [transform='rotate(270)']"))
    == 1
}

test "a number that a later spot would hide is shown on its card" {
  tab = open_with(sketch(50, 40, [
    (:start, 9, 35), (:sit, 9, 25), (:about_right, 9, 9), (:finish, 9, 25),
  ]))
  expect tab.texts(css(".plan .spares .spot")) == ["1"]
  expect tab.attribute(css(".plan .spares .spot"), "transform") == "translate(122 278)"
}

test "a leg's arrow points the way that it's walked" {
  tab = open_tab("/")
  expect tab.count(css(".plan .leg [transform='translate(252 84) rotate(180)']")) == 1
  expect tab.count(css(".plan .leg [transform='translate(144 336) rotate(45)']")) == 1
}

test "the arrow on a card reaches out to the side that it turns to" {
  tab = open_tab("/")
  side = each("Left", "Right")
  card = tab.bounding_box(css("[aria-label='Add {side} Turn'] rect"))
  arrow = tab.bounding_box(css("[aria-label='Add {side} Turn'] .arrow"))
  expect (arrow.x + arrow.width / 2.0 > card.x + card.width / 2.0) == (side == "Right")
}

test "the dog's lane is shaded all the way to the end of Weave Once" {
  tab = open_with(sketch(50, 60, [(:start, 20, 56), (:weave_once, 20, 48), (:finish, 20, 5)]))
  expect tab.count(css(".plan .dog-lane [points='240,576 240,252 204,252 204,576']")) == 1
}

// The numbers on a map that have no card, cone or spot drawn over their middle, in order.
fn readable_numbers(tab: BrowserTab, map: Str) -> List<Int> {
  shapes = css("{map} :is(.sign-card rect, .cone, .spot)")
  (boxes, texts) = (tab.bounding_boxes(shapes), tab.texts(shapes))
  var numbers = List<Int>()
  for i, box in boxes {
    number = texts[i].to_int() else continue
    (x, y) = (box.x + box.width / 2.0, box.y + box.height / 2.0)
    is_covered = boxes[i + 1..].any(over => {
      0.0 <= x - over.x <= over.width and 0.0 <= y - over.y <= over.height
    })

    if not is_covered and not numbers.has(number) { numbers.push(number) }
  }

  numbers.sorted()
}

test "a later sign's card doesn't hide a number" {
  tab = open_with(sketch(50, 40, [
    (:start, 10, 36), (:sit, 10, 24), (:right_turn, 10, 10), (:right_turn, 16, 10),
    (:down, 14, 24), (:finish, 14, 33),
  ]))
  expect tab.is_visible("Ready to walk")
  tab.click("Print")
  expect readable_numbers(tab, ".map") == [1, 2, 3, 4]
}

test "every number of a crowded course can be read, in the editor and on the printed map" {
  set_time_limit(120s)
  var rng = random.new(u32(each(0..8)))
  tab = open_with(courses.random_course(edit rng, 15))
  all = List.filled_by(15, i => i + 1)
  expect readable_numbers(tab, ".plan") == all
  tab.click("Print")
  expect readable_numbers(tab, ".map") == all
}

// How many pixels high the smallest of these is.
fn least_height(tab: BrowserTab, texts: Str) -> F64 {
  tab.bounding_boxes(css(texts)).map(box => box.height).min() else panic("there's no {texts}")
}

test "in a 150 ft ring, the numbers and rulers can be read on both maps, and don't run together" {
  set_time_limit(120s)
  (width, length, units) = each((150, 150, "Feet"), (150, 40, "Meters"), (50, 150, "Feet"))
  var course = samples.saturday_novices()
  course.resize(Ring { width: width * 12, length: length * 12 })
  tab = open_with(course)
  tab.resize(1280, 800)
  tab.click(units)
  usual = open_tab("/", browser: "usual")
  usual.resize(1280, 800)
  for map in [".plan", ".map"] {
    // Nothing is smaller than the rulers of a 50 × 40 ft ring, to within a pixel's rounding.
    least = least_height(usual, "{map} .across") - 1.0
    expect least > 10.0 and least_height(tab, "{map} :is(.spot text, .across, .down)") >= least
    expect are_apart(tab.bounding_boxes(css("{map} :is(.across, .down, .compass)")))
    expect readable_numbers(tab, map) == List.filled_by(10, i => i + 1)
    for page in [tab, usual] { page.click("Print") }
  }
}

test "in a large ring, a number that a larger disc would hide is repeated, until it's zoomed in" {
  tab = open_with(sketch(150, 150, [
    (:start, 75, 95), (:sit, 75, 75), (:about_right, 75, 55), (:down, 75, 73), (:finish, 75, 100),
  ]))
  expect tab.texts(css(".plan .spares .spot")) == ["1"]
  for _ in 0..2 { tab.click("Zoom in") }
  expect tab.count(css(".plan .spares .spot")) == 0
}

test "on both maps, a walk out and back has two arrows that stand apart" {
  tab = open_with(sketch(50, 40, [(:start, 9, 35), (:about_right, 9, 11), (:finish, 9, 35)]))
  for map in [".plan", ".map"] {
    expect tab.count(css("{map} .leg [transform='translate(108 228) rotate(-90)']")) == 1
    expect tab.count(css("{map} .leg [transform='translate(108 324) rotate(90)']")) == 1
    tab.click("Print")
  }
}
