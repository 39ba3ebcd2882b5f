import ./course { Course }
import ./sketch { feet, sketch }

// The team sets off north at 20 ft, goes round to the right, and comes north again to Finish.
fn round_to(east: Int, south: Int) -> Course {
  sketch(50, 60, [
    (:start, 20, 45), (:right_turn, 20, 20), (:right_turn, 40, 20), (:right_turn, 40, 55),
    (:right_turn, east, 55), (:finish, east, south),
  ])
}

fn after_start(course: Course) -> List<Size> { after(route.follow(course), 0) }

test "a sign tempts the handler up to five feet from their line" {
  expect after_start(round_to(22, 30)) == [5]
  expect after_start(round_to(23, 30)) == []
  expect after_start(round_to(12, 30)) == [5]
  expect after_start(round_to(11, 30)) == []
}

test "a sign doesn't tempt from behind the handler, beside them, or beyond the right sign" {
  expect after_start(round_to(22, each(48, 44, 10))) == []
}

test "a sign tempts only if it can be read" {
  var course = round_to(22, 30)
  course.face(5, :south_west)
  expect after_start(course) == [5]
  course.face(5, :west)
  expect after_start(course) == []
}

test "if the right sign isn't ahead at all, a far one tempts too" {
  var course = round_to(22, 10)
  course.move(1, feet(30, 20))
  expect after_start(course) == [5]
}

expect after(route.follow(round_to(22, 30)), 5) == []
