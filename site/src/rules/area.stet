// A rectangle of floor that's square to the fences.
import ./geometry { Point }

// The fields say where its four edges are.
pub data Area { west: Int, east: Int, north: Int, south: Int } where west <= east and north <= south

// These are its opposite corners. If they're in line, it's just the line between them.
pub fn Area.between(a: Point, b: Point) -> Area {
  Area { west: min(a.x, b.x), east: max(a.x, b.x), north: min(a.y, b.y), south: max(a.y, b.y) }
}

// The edges count.
pub fn Area.holds(self, at: Point) -> Bool { @west <= at.x <= @east and @north <= at.y <= @south }

// Here the edges don't count.
pub fn Area.surrounds(self, at: Point) -> Bool { @west < at.x < @east and @north < at.y < @south }

// Whether the straight line between two points goes inside it. Grazing an edge isn't enough.
pub fn Area.is_crossed(self, from: Point, to: Point) -> Bool {
  if from == to { return @surrounds(from) }
  if max(from.x, to.x) <= @west or @east <= min(from.x, to.x) { return false }
  if max(from.y, to.y) <= @north or @south <= min(from.y, to.y) { return false }

  // It has to have a corner on each side of the line.
  (rightmost, leftmost) = @span(from, to.y - from.y, from.x - to.x)
  rightmost < 0 < leftmost
}

// Sharing an edge or a corner is enough.
pub fn Area.touches(self, other: Area) -> Bool {
  claim result == any point: Point { @holds(point) and other.holds(point) }

  corner = Point { x: max(@west, other.west), y: max(@north, other.north) }
  @holds(corner) and other.holds(corner)
}

pub fn Area.nearest_to(self, point: Point) -> Point {
  Point { x: point.x.clamp(@west, @east), y: point.y.clamp(@north, @south) }
}

// The least and the most that any of its points is along a step of (east, south), multiplied by
// that step's length.
pub fn Area.span(self, from: Point, east: Int, south: Int) -> (Int, Int) {
  claim every point: Point {
    if @holds(point) {
      result.0 <= (point.x - from.x) * east + (point.y - from.y) * south <= result.1
    }
  }

  (by_west, by_east) = ((@west - from.x) * east, (@east - from.x) * east)
  (by_north, by_south) = ((@north - from.y) * south, (@south - from.y) * south)
  (min(by_west, by_east) + min(by_north, by_south), max(by_west, by_east) + max(by_north, by_south))
}

// Shares its points between two smaller areas, unless it has only the one.
pub fn Area.halves(self) -> (Area, Area)? {
  claim if result is some((first, second)) {
    every point: Point { @holds(point) == (first.holds(point) or second.holds(point)) }
  } else {
    @west == @east and @north == @south
  }

  (width, length) = (@east - @west, @south - @north)
  if width == 0 and length == 0 { return none }
  if width > length {
    middle = @west + width / 2
    return (Area { ..self, east: middle }, Area { ..self, west: middle + 1 })
  }

  middle = @north + length / 2
  (Area { ..self, south: middle }, Area { ..self, north: middle + 1 })
}

// If any point along a line is inside an area, the line is found to cross it. This one is `share`
// out of `whole` of the way along.
pub proof fn no_crossing_is_missed(area: Area, from: Point, to: Point, share: Int, whole: Int) {
  spec east = to.x - from.x
  spec south = to.y - from.y

  require 0 <= share <= whole and whole > 0
  require (area.west - from.x) * whole < share * east < (area.east - from.x) * whole
  require (area.north - from.y) * whole < share * south < (area.south - from.y) * whole

  claim if area.is_crossed(from, to) returns is_found { is_found }
}
