// On so small a grid, a line that goes inside stays there for at least a thirtieth of its length.
fn is_ever_inside(area: Area, from: Point, to: Point) -> Bool {
  for step in 0..=120 {
    (x, y) = (120 * from.x + step * (to.x - from.x), 120 * from.y + step * (to.y - from.y))
    if 120 * area.west < x < 120 * area.east and 120 * area.north < y < 120 * area.south {
      return true
    }
  }

  false
}

test "a line crosses an area exactly when some point along it is inside" {
  area = Area { west: 2, east: 4, north: 2, south: 5 }
  points = List.filled_by(49, i => Point { x: i % 7, y: i / 7 })
  for from in points {
    for to in points {
      expect area.is_crossed(from, to) == is_ever_inside(area, from, to)
    }
  }
}
