import ./helpers { exercises }
import ./sketch { feet, sketch }

// The handler walks north to an exercise in the middle of an 80-foot ring.
fn through(exercise: Exercise, east: Int, south: Int) -> List<Stop> {
  follow(sketch(80, 80, [(:start, 40, 60), (exercise, 40, 40), (:finish, east, south)]))
}

// Where each exercise leaves that handler, in feet from the north fence, and a spot that it leads
// to. There's no `else`, so a new exercise has to be given a row.
table expected_end(exercise: Exercise) -> (Int, Point) {
  :start or :finish                      => (40, feet(40, 30))
  :sit or :down or :stand or :call_front => (40, feet(40, 30))
  :slow or :fast or :normal              => (40, feet(40, 30))
  :left_360 or :right_360                => (40, feet(40, 30))
  :right_turn or :left_270               => (40, feet(50, 40))
  :left_turn or :right_270               => (40, feet(30, 40))
  :bear_right                            => (40, feet(50, 30))
  :bear_left                             => (40, feet(30, 30))
  :about_left or :about_right            => (40, feet(40, 50))
  :spiral_right                          => (31, feet(50, 31))
  :spiral_left                           => (31, feet(30, 31))
  :weave_once                            => (13, feet(40, 5))
  :weave_twice                           => (40, feet(40, 50))
}

test "each exercise leads where a handler would expect" {
  exercise = each(exercises)
  (south, next) = expected_end(exercise)
  stop = through(exercise, next.x / 12, next.y / 12)[2]
  expect stop.is_on_course and stop.from == feet(40, south)
}

test "a sign that's behind, to one side or among the cones is off course" {
  expect not through(:right_turn, 30, 40)[2].is_on_course
  expect not through(:weave_once, 40, 20)[2].is_on_course
  expect through(:sit, 42, 20)[2].is_on_course
  expect not through(:sit, 43, 20)[2].is_on_course
  expect not through(:sit, 42, 36)[2].is_on_course
  expect not through(:sit, 40, 40)[2].is_on_course
}

test "after a wrong turn, the rest of the course is followed from the next sign" {
  stops = follow(sketch(50, 40, [
    (:start, 5, 35), (:left_turn, 5, 5), (:right_turn, 30, 5), (:finish, 30, 30),
  ]))
  expect stops.map(stop => stop.is_on_course) == [true, true, false, true]
  expect stops.map(stop => stop.arrival) == [:north, :north, :east, :south]
}

test "a sign stands on the right, or ahead if the handler turns away at it" {
  expect through(:sit, 40, 5)[1].stand() == feet(43, 40)
  expect through(:left_360, 40, 5)[1].stand() == feet(43, 40)
  expect through(:left_turn, 5, 40)[1].stand() == feet(40, 36)
  expect through(:bear_left, 30, 30)[1].stand() == feet(40, 36)
  expect through(:bear_right, 50, 30)[1].stand() == feet(40, 35)

  spiral = through(:spiral_left, 5, 31)[1]
  expect spiral.stand() == feet(43, 40)
  expect spiral.cones() == [feet(40, 34), feet(40, 28), feet(40, 22)]
}

test "the cones are in line and 6 ft apart, to the inch, on every heading" {
  (exercise, count) = each(
    (Exercise.spiral_left, 3),
    (Exercise.spiral_right, 3),
    (Exercise.weave_once, 4),
    (Exercise.weave_twice, 4),
  )
  stop = Stop { ..through(exercise, 40, 5)[1], arrival: each(Heading.all) }
  expect stop.cones().size == count

  var last = stop.sign.at
  for cone in stop.cones() {
    seen = cone.seen_from(last, stop.arrival)
    expect seen.left == 0 and seen.ahead is 72 | 73
    last = cone
  }
}
