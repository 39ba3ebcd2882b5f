import ./sketch { feet, sketch }

// The handler walks north to an exercise in the middle of an 80-foot ring.
fn through(exercise: Exercise, east: Int, south: Int) -> List<Stop> {
  follow(sketch(80, 80, [(:start, 40, 60), (exercise, 40, 40), (:finish, east, south)]))
}

test "each exercise leads where a handler would expect" {
  (exercise, east, south) = each(
    (Exercise.sit, 40, 30),
    (Exercise.right_turn, 50, 40),
    (Exercise.left_turn, 30, 40),
    (Exercise.bear_right, 50, 30),
    (Exercise.bear_left, 30, 30),
    (Exercise.about_left, 40, 50),
    (Exercise.right_270, 30, 40),
    (Exercise.left_270, 50, 40),
    (Exercise.right_360, 40, 30),
    (Exercise.spiral_right, 50, 31),
    (Exercise.spiral_left, 30, 31),
    (Exercise.weave_once, 40, 5),
    (Exercise.weave_twice, 40, 50),
  )
  expect through(exercise, east, south)[2].is_on_course
}

test "a sign that's behind, to one side or among the cones is off course" {
  expect not through(:right_turn, 30, 40)[2].is_on_course
  expect not through(:weave_once, 40, 20)[2].is_on_course
  expect through(:sit, 42, 20)[2].is_on_course
  expect not through(:sit, 43, 20)[2].is_on_course
  expect not through(:sit, 42, 36)[2].is_on_course
  expect not through(:sit, 40, 40)[2].is_on_course
}

test "after a wrong turn, the rest of the course is followed from the next sign" {
  stops = follow(sketch(50, 40, [
    (:start, 5, 35), (:left_turn, 5, 5), (:right_turn, 30, 5), (:finish, 30, 30),
  ]))
  expect stops.map(stop => stop.is_on_course) == [true, true, false, true]
  expect stops.map(stop => stop.arrival) == [:north, :north, :east, :south]
}

test "a sign stands on the right, or ahead if the handler turns away at it" {
  expect through(:sit, 40, 5)[1].stand() == feet(43, 40)
  expect through(:left_360, 40, 5)[1].stand() == feet(43, 40)
  expect through(:left_turn, 5, 40)[1].stand() == feet(40, 36)

  spiral = through(:spiral_left, 5, 31)[1]
  expect spiral.stand() == feet(43, 40)
  expect spiral.cones() == [feet(40, 34), feet(40, 28), feet(40, 22)]
}
