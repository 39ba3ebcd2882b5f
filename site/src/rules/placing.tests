import ./helpers { checked, corner }
import ./ring { Ring }
import ./sketch { feet, sketch }

fn is_sound(course: Course) -> Bool { checked(course).all(verdict => verdict.problems.is_empty()) }

test "a sign is pulled onto the handler's line from one foot away, and not from two" {
  var course = corner()
  move_near(edit course, 2, feet(20, 11))
  expect course.signs[2].at == feet(20, 10)
  move_near(edit course, 2, feet(20, 12))
  expect course.signs[2].at == feet(20, 12)
}

test "a sign that's dropped on a leg is numbered there, and anywhere else it goes last" {
  var course = corner()
  expect add_at(edit course, :sit, feet(6, 22)) == 1
  expect add_at(edit course, :down, feet(18, 10)) == 3
  expect course.signs[1].at == feet(5, 22) and is_sound(course)
  expect add_at(edit course, :stand, feet(5, 2)) == 4
}

test "a missing turn can be dropped in at its corner" {
  var course = sketch(50, 40, [(:start, 5, 35), (:sit, 20, 10), (:finish, 30, 10)])
  course.face(0, :south)
  course.face(1, :west)
  expect add_at(edit course, :right_turn, feet(5, 10)) == 1
  expect is_sound(course)
}

test "a course can be built by adding each sign ahead of the last" {
  var course = Course("Clicks", Ring { width: 600, length: 480 })
  for exercise in [Exercise.sit, :right_turn, :weave_once] {
    add_ahead(edit course, exercise, course.finish_place())
  }

  expect course.signs[1..4].map(sign => sign.at) == [feet(4, 26), feet(4, 16), feet(14, 16)]
  expect follow(course).all(stop => stop.is_on_course)
}

test "Finish stays where it is if the course didn't lead there yet" {
  var course = corner()
  course.move(2, feet(40, 35))
  add_ahead(edit course, :sit, 2)
  expect course.signs[3].at == feet(40, 35)
}

test "a sign that's added to a short leg goes halfway along it" {
  var course = sketch(50, 40, [(:start, 5, 35), (:sit, 5, 21), (:finish, 5, 5)])
  add_ahead(edit course, :down, 1)
  expect course.signs[1].at == feet(5, 28)
}

test "a new sign always faces the handler" (additions: List<(Exercise, i8, i8, Bool)>) {
  var course = corner()
  for (exercise, east, south, is_dropped) in additions {
    if exercise.family == :ends or course.is_full() { continue }
    var number = 1 + Int(east).floor_mod(course.finish_place())
    if is_dropped {
      number = add_at(edit course, exercise, feet(east, south))
    } else {
      add_ahead(edit course, exercise, number)
    }

    stop = follow(course)[number]
    expect stop.sign.exercise == exercise and stop.sign.facing == stop.arrival.opposite()
  }
}
