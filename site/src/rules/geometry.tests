const origin = Point { x: 0, y: 0 }

expect Heading.north.right() == :east and Heading.north.left() == :west
expect Heading.west.turned(6) == :south and Heading.west.turned(-8) == :west
expect Heading.north_east.mirrored() == :north_west and Heading.south.mirrored() == :south
expect Heading.north.angle_to(:north_west) == 1 and Heading.east.angle_to(:west) == 4
expect origin.distance_to(Point { x: -30, y: 40 }) == 50

test "west is on the left of someone walking north, and on the right walking south" {
  cone = Point { x: -10, y: -50 }
  expect cone.seen_from(origin, :north) == Bearing { ahead: 50, left: 10 }
  expect cone.seen_from(origin, :south) == Bearing { ahead: -50, left: -10 }
}

test "a move ends dead ahead, at about its length" (heading: Heading, extra: u8) {
  inches = 1 + Int(extra)
  end = origin.moved(heading, inches)
  seen = end.seen_from(origin, heading)
  expect seen.left == 0 and (seen.ahead - inches).abs() <= 1
  expect origin.heading_to(end) == heading
}

test "a gap counts as too small just when the distance that's shown for it is" {
  inches = each(0, 18, 72)
  for x in -75..=75 {
    for y in -75..=75 {
      point = Point { x, y }
      expect origin.is_nearer_than(inches, point) == (origin.distance_to(point) < inches)
    }
  }
}
