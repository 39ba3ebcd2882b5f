import ./exercise { Exercise }
import ./sketch { feet, sketch }

expect [1, 2, 3, 8].map(show) == ["½ pace", "1 pace", "1½ paces", "4 paces"]

test "Start is paced from the nearest corner" {
  (start, corner, across, along) = each(
    (feet(5, 10), Heading.north_west, Heading.east, Heading.south),
    (feet(45, 10), Heading.north_east, Heading.west, Heading.south),
    (feet(5, 30), Heading.south_west, Heading.east, Heading.north),
    (feet(45, 30), Heading.south_east, Heading.west, Heading.north),
  )
  (from, walks) = walks_to_start(Ring { width: 600, length: 480 }, start, 30)
  expect from == corner
  expect walks == [Walk { heading: across, half_paces: 4 }, Walk { heading: along, half_paces: 8 }]
}

test "following the paces ends within three quarters of a pace of the next spot" (
  exercise: Exercise,
  here: (u8, u8),
  there: (u8, u8),
  pace: Pace,
) {
  if exercise.family == :ends { return }
  marks = [
    (Exercise.start, 75, 75),
    (exercise, Int(here.0) % 151, Int(here.1) % 151),
    (Exercise.finish, Int(there.0) % 151, Int(there.1) % 151),
  ]
  stops = route.follow(sketch(150, 150, marks))
  var at = stops[1].sign.at
  for step in walks_between(stops[1], stops[2], pace) {
    at = at.moved(step.heading, step.half_paces * pace / 2)
  }

  expect 4 * at.distance_to(stops[2].sign.at) <= 3 * pace
}
