import ./course { Course, Sign }
import ./exercise { Exercise }
import ./geometry { Heading }
import ./sketch { feet, sketch }

// The team sets off north at 20 ft, goes round to the right, and comes north again to Finish.
fn round_to(east: Int, south: Int) -> Course {
  sketch(50, 60, [
    (:start, 20, 45), (:right_turn, 20, 20), (:right_turn, 40, 20), (:right_turn, 40, 55),
    (:right_turn, east, 55), (:finish, east, south),
  ])
}

fn after_start(course: Course) -> List<Size> { after(route.follow(course), 0) }

test "a sign tempts the handler up to five feet from their line" {
  expect after_start(round_to(22, 30)) == [5]
  expect after_start(round_to(23, 30)) == []
  expect after_start(round_to(12, 30)) == [5]
  expect after_start(round_to(11, 30)) == []
}

test "a sign doesn't tempt from behind the handler, beside them, or beyond the right sign" {
  expect after_start(round_to(22, each(48, 44, 10))) == []
}

test "a sign tempts only if it can be read" {
  var course = round_to(22, 30)
  course.face(5, :south_west)
  expect after_start(course) == [5]
  course.face(5, :west)
  expect after_start(course) == []
}

test "if the right sign isn't ahead at all, a far one tempts too" {
  var course = round_to(22, 10)
  course.move(1, feet(30, 20))
  expect after_start(course) == [5]
}

expect after(route.follow(round_to(22, 30)), 5) == []

// Whether a stray sign that stands just here would tempt a handler who's leaving sign 1.
fn tempts_after_first(course: Course, east: Int, south: Int, facing: Heading) -> Bool {
  spot = feet(east - 3, south)
  sign = Sign { id: 9, exercise: :sit, at: spot, facing }
  stray = Stop { sign, from: spot, is_on_course: false, arrival: :north }
  expect stray.stand() == feet(east, south)
  after(route.follow(course) + [stray], 1) == [3]
}

// The handler walks north to a sign at 30 ft from the west and 50 ft from the north.
fn by_way_of(exercise: Exercise, east: Int, south: Int) -> Course {
  sketch(60, 70, [(:start, 30, 58), (exercise, 30, 50), (:finish, east, south)])
}

test "along a diagonal, the five feet are measured square to the line" {
  course = by_way_of(:bear_right, 50, 30)

  // These are 4.9 ft and 5.7 ft from the line, on each side.
  expect tempts_after_first(course, 36, 37, :south_west)
  expect not tempts_after_first(course, 36, 36, :south_west)
  expect tempts_after_first(course, 44, 43, :south_west)
  expect not tempts_after_first(course, 44, 44, :south_west)

  // These are level with Finish, and just beyond it.
  expect tempts_after_first(course, 49, 29, :south_west)
  expect not tempts_after_first(course, 50, 29, :south_west)

  expect Heading.all.filter(facing => tempts_after_first(course, 40, 40, facing))
    == [:south, :south_west, :west]
  expect Heading.all.filter(facing => tempts_after_first(course.mirrored(), 20, 40, facing))
    == [:east, :south_east, :south]
}

test "after Weave Once, the handler looks up from beyond the last cone" {
  course = by_way_of(:weave_once, 30, 5)
  expect tempts_after_first(course, 26, 18, :south)
  expect not tempts_after_first(course, 26, each(19, 23, 35), :south)
}

test "after a spiral, the handler looks sideways from between the first two cones" {
  course = by_way_of(:spiral_right, 55, 41)
  expect tempts_after_first(course, 45, each(36, 46), :west)
  expect not tempts_after_first(course, 45, each(35, 47, 50), :west)
  expect not tempts_after_first(course, 30, 25, :south)
}

test "after Weave Twice, the handler looks back from the sign's spot" {
  course = by_way_of(:weave_twice, 30, 68)
  expect tempts_after_first(course, 26, 60, :north)
  expect not tempts_after_first(course, 26, 40, each(Heading.north, Heading.south))
}
