// Proves that a check can pass over the signs and cones that are nowhere near the team.
part of dog_room

spec fn is_around(point: Point, stretch: Stretch) -> Bool {
  (from, to) = (stretch.from, stretch.to)
  margin = 48 + 2 * inches_along(stretch.heading.left(), from, to).abs()
  min(from.x, to.x) - margin <= point.x <= max(from.x, to.x) + margin
    and min(from.y, to.y) - margin <= point.y <= max(from.y, to.y) + margin
}

proof fn lane_is_near_its_stretch(point: Point, stretch: Stretch) {
  claim if is_in_lane(point, stretch) { is_around(point, stretch) }

  if not is_in_lane(point, stretch) { return }
  (from, to) = (stretch.from, stretch.to)
  (east, south) = (to.x - from.x, to.y - from.y)
  (x, y) = (point.x - from.x, point.y - from.y)
  if 0 < x * east + y * south < east * east + south * south {
    area = x * south - y * east
    prove area * area <= 1296 * (east * east + south * south)
    passed_point_is_near(x, y, east, south)
    passed_point_is_near(y, x, south, east)
  }
}

// A point that's passed at 3 ft or less is no farther than that beyond the walk, west or east.
proof fn passed_point_is_near(x: Int, y: Int, east: Int, south: Int) {
  spec (along, area, square) =
    (x * east + y * south, x * south - y * east, east * east + south * south)

  require 0 < along < square and area * area <= 1296 * square

  claim min(0, east) - 36 <= x <= max(0, east) + 36

  // The point's offset has a part along the walk and a part across it, and each is bounded.
  prove x * square == along * east + area * south
  prove -36 * square <= area * south <= 36 * square
  prove min(0, east) * square <= along * east <= max(0, east) * square
}
