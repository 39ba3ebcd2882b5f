import ./exercise { Exercise }
import ./helpers { pillar }
import ./sketch { feet, sketch }

expect [1, 2, 3, 8].map(show) == ["½ pace", "1 pace", "1½ paces", "4 paces"]

test "Start is paced from the nearest corner" {
  (start, corner, across, along) = each(
    (feet(5, 10), Corner.north_west, Heading.east, Heading.south),
    (feet(45, 10), Corner.north_east, Heading.west, Heading.south),
    (feet(5, 30), Corner.south_west, Heading.east, Heading.north),
    (feet(45, 30), Corner.south_east, Heading.west, Heading.north),
  )
  var course = sketch(50, 40, [(:start, 25, 25), (:finish, 25, 15)])
  course.move(0, start)
  expect tour(Layout.of(course), 30)[0] == Directions {
    from: :corner(corner),
    walks: [Walk { heading: across, half_paces: 4 }, Walk { heading: along, half_paces: 8 }],
  }
}

test "following the paces ends within three quarters of a pace of the next spot" (
  exercise: Exercise,
  here: (u8, u8),
  there: (u8, u8),
  pace: Pace,
) {
  if exercise.family == :ends { return }
  marks = [
    (Exercise.start, 75, 75),
    (exercise, Int(here.0) % 151, Int(here.1) % 151),
    (Exercise.finish, Int(there.0) % 151, Int(there.1) % 151),
  ]
  layout = Layout.of(sketch(150, 150, marks))
  var at = layout.stops[1].sign.at
  for step in Pacer(at, pace).ways_to(layout, 2)[each(0, 1)].directions.walks {
    at = at.moved(step.heading, step.half_paces * pace / 2)
  }

  expect 4 * at.distance_to(layout.stops[2].sign.at) <= 3 * pace
}

const hall = Ring { width: 600, length: 480 }

test "in a tie between corners, west comes first, and then north" {
  middle = feet(25, 20)
  expect first_corner(hall, [], middle) == :north_west
  expect first_corner(hall, [pillar(0, 0)], middle) == :south_west
  expect first_corner(hall, [pillar(0, 0), pillar(0, 38)], middle) == :north_east
  expect first_corner(hall, [pillar(0, 0), pillar(0, 38), pillar(48, 0)], middle) == :south_east
}

test "an obstacle blocks a way that only touches it, along the fence or on the way in" {
  start = feet(10, 10)
  for blocking in [pillar(4, 0), pillar(8, 4), pillar(10, 4), pillar(10, 0)] {
    expect first_corner(hall, [blocking], start) == :south_west
  }

  for clear in [pillar(4, 1), pillar(7, 4), pillar(11, 0), pillar(9, 11)] {
    expect first_corner(hall, [clear], start) == :north_west
  }
}

test "the nearest corner is the nearest in a straight line" {
  // South-west is 39.8 ft away and a walk of 50 ft. North-east is 38.1 ft, and a walk of 40 ft.
  expect first_corner(hall, [pillar(0, 0)], feet(12, 2)) == :north_east

  // Here south-west is 39.8 ft and a walk of 47 ft. North-east is 42 ft, and a walk of 43 ft.
  expect first_corner(hall, [pillar(0, 0)], feet(8, 1)) == :south_west
}
