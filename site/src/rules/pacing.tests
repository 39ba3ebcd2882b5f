import ./exercise { Exercise }
import ./sketch { feet, sketch }

expect [1, 2, 3, 8].map(show) == ["½ pace", "1 pace", "1½ paces", "4 paces"]

test "Start is paced from the nearest corner" {
  (start, corner, across, along) = each(
    (feet(5, 10), Heading.north_west, Heading.east, Heading.south),
    (feet(45, 10), Heading.north_east, Heading.west, Heading.south),
    (feet(5, 30), Heading.south_west, Heading.east, Heading.north),
    (feet(45, 30), Heading.south_east, Heading.west, Heading.north),
  )
  var course = sketch(50, 40, [(:start, 25, 25), (:finish, 25, 15)])
  course.move(0, start)
  paced = tour(course.ring, route.follow(course), 30)
  expect paced.corner == corner
  expect paced.walks[0]
    == [Walk { heading: across, half_paces: 4 }, Walk { heading: along, half_paces: 8 }]
}

test "following the paces ends within three quarters of a pace of the next spot" (
  exercise: Exercise,
  here: (u8, u8),
  there: (u8, u8),
  pace: Pace,
) {
  if exercise.family == :ends { return }
  marks = [
    (Exercise.start, 75, 75),
    (exercise, Int(here.0) % 151, Int(here.1) % 151),
    (Exercise.finish, Int(there.0) % 151, Int(there.1) % 151),
  ]
  stops = route.follow(sketch(150, 150, marks))
  var at = stops[1].sign.at
  var pacer = Pacer { at: Dot.at(at), pace }
  for step in pacer.walks_between(stops[1], stops[2]) {
    at = at.moved(step.heading, step.half_paces * pace / 2)
  }

  expect 4 * at.distance_to(stops[2].sign.at) <= 3 * pace
}
