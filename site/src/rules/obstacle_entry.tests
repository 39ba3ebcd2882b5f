import ./helpers { pillar }

const hall = Ring { width: 600, length: 480 }
const typed = Entry { name: "Pillar", from_west: 28.0, from_north: 20.0, width: 2.0, length: 2.0 }

expect Entry { ..typed, name: " Pillar " }.read(hall, :feet) == pillar(28, 20)

test "a name has 1 to 20 characters, however many bytes they take" {
  expect Entry { ..typed, name: "é".repeat(each(1, 20)) }.read(hall, :feet) succeeds
  for name in ["", "  ", "\u{3000}", "The pillar by the bar"] {
    expect Entry { ..typed, name }.read(hall, :feet) fails Mistake.bad_name
  }
}

test "a side is at least 6 in, as the units show that" {
  (units, least, less) = each((Units.feet, 0.5, 0.49), (Units.meters, 0.15, 0.149))
  small = Entry { ..typed, from_west: 1.0, from_north: 1.0 }
  expect Entry { ..small, width: least }.read(hall, units).width == 6
  for side in [some(less), some(0.0), some(-2.0), none] {
    expect Entry { ..small, width: side }.read(hall, units) fails Mistake.too_thin
    expect Entry { ..small, length: side }.read(hall, units) fails Mistake.too_thin
  }
}

test "an obstacle may touch each fence, but not cross it" {
  expect Entry { ..typed, from_west: 48.0, from_north: 38.0 }.read(hall, :feet) == pillar(48, 38)
  expect Entry { ..typed, from_west: 0.0, from_north: 0.0, width: 50.0 }.read(hall, :feet) succeeds

  (entry, fence) = each(
    (Entry { ..typed, from_west: 48.1 }, Heading.east),
    (Entry { ..typed, from_north: 38.1 }, Heading.south),
    (Entry { ..typed, from_west: -0.01 }, Heading.west),
    (Entry { ..typed, from_north: -1.0 }, Heading.north),
    (Entry { ..typed, width: 1e300 }, Heading.east),
  )
  expect entry.read(hall, :feet) fails Mistake.crosses_fence(named) and named == fence
}

test "in meters, rounding doesn't push an obstacle over the fence that it touches" {
  // The ring is 12 m wide. 11.5 m is 452.8 in, and 0.5 m is 19.7 in.
  entry = Entry { ..typed, from_west: 11.5, from_north: 1.0, width: 0.5 }
  obstacle = entry.read(Ring { width: 472, length: 480 }, :meters)
  expect obstacle.at.x == 452 and obstacle.width == 20
}

test "an obstacle's form reads back as the same obstacle, even against the fence" (
  side: Side,
  size: Extent,
  units: Units,
) {
  width = min(size, side)
  obstacle = Obstacle { ..pillar(0, 0), at: Point { x: each(0, side - width), y: 7 }, width }
  expect Entry.of(obstacle, units).read(Ring { width: side, length: 480 }, units) == obstacle
}

test "lengths that are shown rounded up may add up to more than the ring" {
  // These are 236 in and 19 in, in a ring of 21.25 ft.
  entry = Entry { ..typed, from_west: 19.7, width: 1.6 }
  expect entry.read(Ring { width: 255, length: 480 }, :feet).at.x == 236
}
