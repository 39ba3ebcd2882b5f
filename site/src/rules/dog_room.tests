import ./course { Course }
import ./exercise { Exercise }
import ./helpers { exercises }
import ./sketch { feet, sketch }
import ./trail { Dot }

// The room that's left at the tightest spot for one sign, and what takes the rest.
fn squeeze(course: Course, place: Size) -> (Int, Culprit)? {
  pinch = try tightest(Layout.of(course), place)
  (pinch.room, pinch.culprit)
}

// A route with nothing on the floor but these.
fn with_only(ring: Ring, stops: [Stop], props: [Prop]) -> Layout {
  Layout { ring, obstacles: [], stops, props }
}

fn northward(east: Int) -> Course { sketch(50, 40, [(:start, east, 35), (:finish, east, 5)]) }

test "a fence is in the way only on the handler's left, and only within three feet" {
  expect squeeze(northward(2), 1) == some((24, :fence))
  expect squeeze(northward(3), 1) is none
  expect squeeze(northward(50), 1) is none
}

test "on a diagonal, the room is measured straight out from the handler's side" {
  course = sketch(50, 40, [(:start, 2, 30), (:finish, 22, 10)])
  expect squeeze(course, 0) == some((33, :fence))
}

test "a full circle swings the dog round to the handler's other side" {
  var course = sketch(50, 40, [(:start, 48, 35), (:sit, 48, 20), (:finish, 48, 5)])
  expect squeeze(course, 1) is none
  course.set_exercise(1, each(Exercise.right_360, Exercise.left_360))
  expect squeeze(course, 1) == some((24, :fence))
}

test "the dog goes round the outside of a right turn, and the inside of its mirror image" {
  course = sketch(50, 40, [(:start, 10, 35), (:right_turn, 10, 1), (:finish, 30, 1)])
  expect squeeze(course, 1) == some((12, :fence))
  expect squeeze(course.mirrored(), 1) is none
}

test "the dog goes round the outside of a right spiral, and the inside of its mirror image" {
  course = sketch(50, 40, [(:start, 4, 38), (:spiral_right, 4, 30), (:finish, 30, 21)])
  expect squeeze(course, 1) == some((24, :fence))
  expect squeeze(course.mirrored(), 1) is none
}

test "a weave swings the dog wider than its cones" {
  east = each(4, 5)
  course = sketch(50, 60, [(:start, east, 55), (:weave_once, east, 45), (:finish, east, 5)])
  expect squeeze(course, 1) == if east == 4 { some((24, :fence)) } else { none }
}

// The team goes north past sign 1, which stands at 23 ft, and comes back south at `east`.
fn hairpin(east: Int) -> Course {
  turn = if east < 20 { Exercise.left_turn } else { Exercise.right_turn }
  sketch(50, 40, [
    (:start, 20, 38),
    (:sit, 20, 20),
    (turn, 20, 8),
    (turn, east, 8),
    (:finish, east, 30),
  ])
}

test "another sign is in the way in the dog's lane or the handler's, but not on their right" {
  expect squeeze(hairpin(14), 4) is none
  expect squeeze(hairpin(21), 4) == some((24, :sign(1)))
  expect squeeze(hairpin(23), 4) == some((0, :sign(1)))
  expect squeeze(hairpin(25), 4) is none
}

test "a leg that crosses a line of cones has to leave the dog room between them" {
  south = each(31, 33)
  course = sketch(50, 60, [
    (:start, 20, 56), (:weave_once, 20, 48), (:left_turn, 20, 10), (:left_turn, 8, 10),
    (:left_turn, 8, south), (:finish, 40, south),
  ])
  expect squeeze(course, 5) == if south == 31 { some((12, :cone(1))) } else { none }
}

test "the dog needs room between a sign's spot and its first cone" {
  stops = route.follow(sketch(50, 60, [(:start, 20, 56), (:weave_once, 20, 48), (:finish, 20, 5)]))
  stray = Prop { at: Point { x: 222, y: 552 }, owner: 2, culprit: :sign(2) }
  pinch = tightest(with_only(Ring { width: 600, length: 720 }, stops, [stray]), 1)
  expect pinch?.room == 18
}

test "a sign that stands anywhere among the cones is in the way" {
  exercise = each(Exercise.all.filter(it => it.cones > 0))
  stops = route.follow(sketch(50, 60, [(:start, 20, 56), (exercise, 20, 48), (:finish, 20, 5)]))
  stray = Prop {
    at: Point { x: 240 + each(-24, -12, 0, 12, 24), y: 396 },
    owner: 2,
    culprit: :sign(2),
  }

  pinch = tightest(with_only(Ring { width: 600, length: 720 }, stops, [stray]), 1)
  expect pinch?.culprit == :sign(2)
}

test "a Bear Right's sign is in the way of a walk that drifts toward it" {
  course = sketch(50, 40, [(:start, 20, 36), (:bear_right, 20, 20), (:finish, 24, 14)])
  expect squeeze(course, 2) == some((33, :sign(1)))
  expect squeeze(course.mirrored(), 2) is none
}

// One exercise in the middle of a large ring, with a dead straight walk to it and away from it.
fn in_the_open(exercise: Exercise, arrival: Heading) -> Course {
  var course = Course("Open", Ring { width: 1200, length: 1200 })
  spot = Point { x: 600, y: 600 }
  course.move(0, spot.moved(arrival, -72))
  course.face(0, arrival.opposite())
  course.insert(1, exercise, spot, arrival.opposite())
  stop = route.follow(course)[1]
  course.move(2, stop.exit().moved(stop.departure(), 180))
  course
}

test "every exercise is laid out to leave the dog room, on every heading" {
  exercise = each(exercises)
  course = in_the_open(exercise, each(Heading.all))
  expect route.follow(course).all(stop => stop.is_on_course)
  for place in 0..3 { expect squeeze(course, place) is none }
}

test "the walk out of a spiral is measured against its cones" {
  stops = route.follow(in_the_open(:spiral_right, :north))
  cone = Prop { at: stops[1].exit().moved(:north, 35), owner: 1, culprit: :cone(1) }
  expect tightest(with_only(Ring { width: 1200, length: 1200 }, stops, [cone]), 2)?.room == 35
}

test "of several things in the way, the nearest is the one that's named" {
  stops = route.follow(northward(2))
  strays = [(18, 300), (6, 200), (12, 100)].map(((room, y)) => {
    Prop { at: Point { x: 24 - room, y }, owner: room, culprit: :sign(room) }
  })

  expect tightest(with_only(Ring { width: 600, length: 480 }, stops, strays), 1)
    == Pinch { at: Point { x: 24, y: 200 }, heading: :north, room: 6, culprit: :sign(6) }
}

test "a squeeze is marked where a drifting handler really is" {
  course = sketch(50, 40, [(:start, 20, 35), (:finish, 18, 15)])
  stray = Prop { at: feet(17, 25), owner: 9, culprit: :sign(9) }
  expect tightest(with_only(course.ring, route.follow(course), [stray]), 1)
    == Pinch { at: feet(19, 25), heading: :north, room: 24, culprit: :sign(9) }
}

// Whether a stray sign at this place would be flagged, on the way to a stop or at it.
fn is_flagged(stops: [Stop], place: Size, dot: Dot) -> Bool {
  at = Point { x: dot.x.round().to_int_clamped(), y: dot.y.round().to_int_clamped() }
  stray = Prop { at, owner: 9, culprit: :sign(9) }
  tightest(with_only(Ring { width: 1200, length: 1200 }, stops, [stray]), place) is not none
}

// The place that's this far to the left of a handler who's halfway between two dots.
fn beside(from: Dot, to: Dot, inches: Int) -> Dot {
  (east, south) = (to.x - from.x, to.y - from.y)
  scale = F64(inches) / east.hypot(south)
  Dot { x: from.x + east / 2.0 + south * scale, y: from.y + south / 2.0 - east * scale }
}

// Room is measured to the nearest inch, and putting a dot on a whole inch can take one more.
const sure_room = 34

test "nothing goes unflagged in the dog's way along the curve that the map draws among cones" {
  exercise = each(Exercise.all.filter(it => it.cones > 0))
  stops = route.follow(in_the_open(exercise, each(Heading.all)))
  curve = trail.through(stops[1])
  var missed = List<Dot>()
  for i in 1..curve.size {
    (from, to) = (curve[i - 1], curve[i])

    // Rounding can leave a step this short pointing any way at all.
    if (to.x - from.x).hypot(to.y - from.y) < 1.5 { continue }
    for inches in 0..=sure_room {
      dot = beside(from, to, inches)
      if not is_flagged(stops, 1, dot) { missed.push(dot) }
    }
  }

  expect missed == []
}

test "a line of cones needs 5 ft on a side where the dog is outermost, and 3 ft otherwise" {
  exercise = each(Exercise.all.filter(it => it.cones > 0))
  stops = route.follow(in_the_open(exercise, :north))
  last_cone = 600 - 72 * exercise.cones

  west = if exercise == :spiral_left { 36 } else { 60 }
  east = if exercise is :spiral_left | :weave_once { 36 } else { 60 }
  for y in last_cone..=528 by 12 {
    for x in 520..=680 by 4 {
      // Crossing a spiral's end, the team takes a full foot ahead and behind, which is just 3 ft
      // out.
      is_at_an_end = exercise == :spiral_left and (y == last_cone or y == 528) and x is 564 | 636
      is_too_near = 600 - west < x < 600 + east or is_at_an_end
      expect is_flagged(stops, 1, Dot.at(Point { x, y })) == is_too_near
    }
  }
}

test "a turn adds just the arc that the dog sweeps" {
  exercise = each(Exercise.all.filter(it => it.family == :turns))
  arrival = each(Heading.north, Heading.south_west)
  stops = route.follow(in_the_open(exercise, arrival))
  without_turning = route.follow(in_the_open(:sit, arrival))
  for share in 0..=16 {
    angle = (F64(arrival.degrees() - 90) + F64(exercise.turn * 45 * share) / 16.0).to_radians()
    for inches in [1, 12, 24, sure_room, 39, 48] {
      dot = Dot { x: 600.0 + F64(inches) * angle.sin(), y: 600.0 - F64(inches) * angle.cos() }
      is_beside_walk_in = is_flagged(without_turning, 1, dot)
      expect is_flagged(stops, 1, dot) == (inches <= sure_room or is_beside_walk_in)
    }
  }
}

test "the dog's room follows a walk that drifts, on every heading" {
  heading = each(Heading.all)
  (ahead, left) = each((80, 22), (80, -22), (300, 22), (300, -22), (150, 0))
  var course = in_the_open(:sit, heading)
  course.move(2, course.signs[1].at.moved(heading, ahead).moved(heading.left(), left))
  stops = route.follow(course)
  expect stops[2].is_on_course

  (from, to) = (Dot.at(stops[2].from), Dot.at(stops[2].sign.at))
  line = List.filled_by(11, tenth => Dot {
    x: from.x + (to.x - from.x) * F64(tenth) / 10.0,
    y: from.y + (to.y - from.y) * F64(tenth) / 10.0,
  })

  for i in 1..line.size {
    for inches in [-24, -14, -9, 0, 18, sure_room, 38, 60] {
      dot = beside(line[i - 1], line[i], inches)
      expect is_flagged(stops, 2, dot) == (-12 < inches <= sure_room)
    }
  }
}

test "a walk that drifts left out of a Spiral Right passes too near its second cone" {
  course = sketch(50, 40, [(:start, 20, 38), (:spiral_right, 20, 30), (:finish, 27, 19)])
  expect squeeze(course, 2) == some((35, :cone(1)))
}

test "a diagonal walk that drifts toward the fence swings the dog into it" {
  var course = sketch(50, 40, [(:start, 3, 30), (:finish, 13, 20)])
  course.move(0, Point { x: 26, y: 360 })
  course.move(1, Point { x: 74, y: 280 })
  expect squeeze(course, 1) == some((30, :fence))
}

test "the dog needs its room halfway between two headings of a turn" {
  expect is_flagged(route.follow(in_the_open(:right_turn, :north)), 1, Dot { x: 568.0, y: 587.0 })
}

type Ahead = Int where 72 <= it <= 200
type Aside = Int where -22 <= it <= 22

// Sign 2 is at the end of a walk from the middle of the ring.
fn drifting(heading: Heading, ahead: Ahead, left: Aside) -> List<Stop> {
  var course = in_the_open(:sit, heading)
  course.move(2, course.signs[1].at.moved(heading, ahead).moved(heading.left(), left))
  route.follow(course)
}

test "a sign beside a walk is flagged exactly when a tape says that it's too near" (
  heading: Heading,
  ahead: Ahead,
  left: Aside,
) {
  stops = drifting(heading, ahead, left)
  (from, to) = (Dot.at(stops[2].from), Dot.at(stops[2].sign.at))
  way = (to.x - from.x).atan2(from.y - to.y)
  for inches in -20..45 {
    near = beside(from, to, inches)
    dot = Dot { x: near.x.round(), y: near.y.round() }
    tape = (from.x - dot.x) * way.cos() + (from.y - dot.y) * way.sin()
    expect is_flagged(stops, 2, dot) == (-11.5 < tape < 35.5)
  }
}

test "a fence on the dog's side is flagged exactly when a tape says that it's too near" (
  ahead: Ahead,
  left: Aside,
) {
  (heading, fence) = each(
    (Heading.south_east, Heading.east),
    (Heading.south, Heading.east),
    (Heading.south_west, Heading.east),
    (Heading.south_west, Heading.south),
    (Heading.west, Heading.south),
    (Heading.north_west, Heading.south),
  )
  [_, last, stop] = drifting(heading, ahead, left) else panic("there are three signs")
  setting_off = Stop { ..last, from: last.sign.at }
  (from, to) = (stop.from, stop.sign.at)
  walking = F64(to.x - from.x).atan2(F64(from.y - to.y))
  square = F64(heading.degrees()).to_radians()
  poses = [(from, square), (from, walking), (to, walking), (to, square)]
  edges = poses.map(((at, way)) => {
    if fence == :east { F64(at.x) - 36.0 * way.cos() } else { F64(at.y) - 36.0 * way.sin() }
  })

  for side in 600..800 {
    ring = if fence == :east {
      Ring { width: side, length: 1200 }
    } else {
      Ring { width: 1200, length: side }
    }

    is_squeezed = [setting_off, stop].any(it => tightest(with_only(ring, [it], []), 0) is not none)
    if edges.any(edge => edge > F64(side) + 0.1) { expect is_squeezed }
    if edges.all(edge => edge < F64(side) - 0.1) { expect not is_squeezed }
  }
}

test "every inch of floor that the dog sweeps in a turn is measured" {
  exercise = each(Exercise.all.filter(it => it.family == :turns))
  arrival = each(Heading.north, Heading.south_west)
  stops = route.follow(in_the_open(exercise, arrival))
  for east in -36..=36 {
    for north in -36..=36 {
      clockwise = F64(east).atan2(F64(north)).to_degrees() - F64(arrival.left().degrees())
      swept = (clockwise * F64(exercise.turn.sign())).floor_mod(360.0)
      if swept <= F64(45 * exercise.turn.abs()) and F64(east).hypot(F64(north)) < 35.5 {
        expect is_flagged(stops, 1, Dot.at(Point { x: 600 + east, y: 600 - north }))
      }
    }
  }
}
