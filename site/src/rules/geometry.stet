// Places and directions in the ring. Lengths are whole inches, so that every check is exact and a
// mirrored course is measured just as the original was.
import json { Json }

pub const foot = 12

// x runs east and y runs south, from the ring's north-west corner, as they do on the map.
pub data Point is Json { x: Int, y: Int }

type Share = Int where -1000 <= it <= 1000

// The eight ways to walk or face, clockwise. dx and dy are one step that way, in thousandths.
pub table Heading | label: Str   | dx: Share | dy: Share {
  north           | "north"      | 0         | -1000
  north_east      | "north-east" | 707       | -707
  east            | "east"       | 1000      | 0
  south_east      | "south-east" | 707       | 707
  south           | "south"      | 0         | 1000
  south_west      | "south-west" | -707      | 707
  west            | "west"       | -1000     | 0
  north_west      | "north-west" | -707      | -707
}

// A turn in eighths of a circle, which is positive to the right.
pub type Turn = Int where -8 <= it <= 8

pub fn Heading.turned(self, turn: Turn) -> Heading {
  claim Int(result) == (Int(self) + turn + 8) % 8

  // On the map, the left of (dx, dy) is (dy, -dx).
  claim if turn == -2 { result.dx == @dy and result.dy == -@dx }
  claim if turn == 2 { result.dx == -@dy and result.dy == @dx }

  Heading.all[(Int(self) + turn + 8) % 8]
}

pub fn Heading.right(self) -> Heading { @turned(2) }
pub fn Heading.left(self) -> Heading { @turned(-2) }

pub fn Heading.opposite(self) -> Heading {
  claim result.dx == -@dx and result.dy == -@dy

  @turned(4)
}

// The same heading with east and west swapped.
pub fn Heading.mirrored(self) -> Heading {
  claim result.dx == -@dx and result.dy == @dy

  Heading.north.turned(-Int(self))
}

pub fn Heading.degrees(self) -> Int { Int(self) * 45 }

// The smaller angle between two headings, in eighths of a circle.
pub fn Heading.angle_to(self, other: Heading) -> Int {
  claim 0 <= result <= 4
  claim (Int(self) + result) % 8 == Int(other) or (Int(other) + result) % 8 == Int(self)

  gap = (Int(self) - Int(other)).abs()
  min(gap, 8 - gap)
}

// A diagonal move is rounded up, so that a thing placed three feet away never measures less.
pub fn Point.moved(self, heading: Heading, inches: Int) -> Point {
  claim rounds_outward(heading.dx * inches, result.x - @x)
  claim rounds_outward(heading.dy * inches, result.y - @y)

  Point { x: @x + whole_inches(heading.dx * inches), y: @y + whole_inches(heading.dy * inches) }
}

spec fn rounds_outward(thousandths: Int, inches: Int) -> Bool {
  excess = 1000 * inches - thousandths
  if thousandths < 0 { -1000 < excess <= 0 } else { 0 <= excess < 1000 }
}

fn whole_inches(thousandths: Int) -> Int {
  (thousandths + if thousandths < 0 { -999 } else { 999 }) / 1000
}

pub fn Point.mirrored(self, ring_width: Int) -> Point { Point { x: ring_width - @x, y: @y } }

// Proofs use this to show that the arithmetic on a point can't overflow.
pub spec fn is_within(point: Point, inches: Int) -> Bool {
  -inches <= point.x <= inches and -inches <= point.y <= inches
}

pub fn Point.distance_to(self, other: Point) -> Int {
  F64(other.x - @x).hypot(F64(other.y - @y)).round().to_int_clamped()
}

// Whether `distance_to` would be less than this. It has no floats, so that proofs can follow it.
pub fn Point.is_nearer_than(self, inches: Size, other: Point) -> Bool {
  (east, south) = (other.x - @x, other.y - @y)
  inches > 0 and east * east + south * south <= inches * (inches - 1)
}

// Whether the gap between two points is under this many inches, to the nearest inch.
pub spec fn is_gap_under(inches: Int, a: Point, b: Point) -> Bool {
  (east, south) = (b.x - a.x, b.y - a.y)
  4 * (east * east + south * south) < (2 * inches - 1) * (2 * inches - 1)
}

// The square root of a fraction, rounded down. The claims here and below cover only the short
// lengths that the checks compare, which keeps their proofs quick.
pub fn whole_root(above: Int, below: Int) -> Int {
  require above >= 0 and below > 0
  claim result >= 0
  claim every limit in 0..100 { (result < limit) == is_root_under(limit, above, below) }

  (above / below).isqrt()
}

spec fn is_root_under(limit: Int, above: Int, below: Int) -> Bool {
  opaque

  above < limit * limit * below
}

// The height of a parallelogram, to the nearest inch. It's negative if the area is.
pub fn height(area: Int, base_squared: Int) -> Int {
  require base_squared > 0
  claim every inches in -40..=40 {
    (result < inches) == is_height_under(inches, area, base_squared)
  }

  halves = whole_root(4 * area * area, base_squared)
  if area < 0 { -(halves + 1) / 2 } else { (halves + 1) / 2 }
}

pub spec fn is_height_under(inches: Int, area: Int, base_squared: Int) -> Bool {
  opaque

  is_smaller = is_root_under((2 * inches - 1).abs(), 4 * area * area, base_squared)
  if inches > 0 { area < 0 or is_smaller } else { area < 0 and not is_smaller }
}

// A height stays under a limit if its area shrinks, or if the limit grows.
pub proof fn less_area_is_lower(inches: Int, less: Int, more: Int, base_squared: Int) {
  require less <= more and base_squared > 0 and is_height_under(inches, more, base_squared)
  claim is_height_under(inches, less, base_squared)
}

pub proof fn height_is_under_more(inches: Int, more: Int, area: Int, base_squared: Int) {
  require 0 < inches <= more and base_squared > 0 and is_height_under(inches, area, base_squared)
  claim is_height_under(more, area, base_squared)
}

// Where something is for a person who's walking. Behind them and to their right are negative.
pub data Bearing { ahead: Int, left: Int }

// How far `to` is beyond `from` in one direction, leaving off any part of an inch.
pub spec fn inches_along(heading: Heading, from: Point, to: Point) -> Int {
  ((to.x - from.x) * heading.dx + (to.y - from.y) * heading.dy) / 1000
}

pub fn Point.seen_from(self, viewer: Point, heading: Heading) -> Bearing {
  claim result.ahead == inches_along(heading, viewer, self)
  claim result.left == inches_along(heading.left(), viewer, self)

  (east, south) = (@x - viewer.x, @y - viewer.y)
  Bearing {
    ahead: (east * heading.dx + south * heading.dy) / 1000,
    left: (east * heading.dy - south * heading.dx) / 1000,
  }
}

// The heading that points most nearly at `target`, or none if that's this very point.
pub fn Point.heading_to(self, target: Point) -> Heading? {
  claim (result is none) == (self == target)
  claim if result is some(way) { (target.x - @x) * way.dx + (target.y - @y) * way.dy > 0 }

  // The target is no more than 5 in 12 to one side of it.
  claim if result is some(way) {
    (east, south) = (target.x - @x, target.y - @y)
    12 * (east * way.dy - south * way.dx).abs() <= 5 * (east * way.dx + south * way.dy)
  }

  if self == target { return none }
  (east, south) = (target.x - @x, target.y - @y)

  // A slope of 5 in 12 is about halfway between straight and diagonal.
  if 12 * east.abs() <= 5 * south.abs() {
    return if south > 0 { :south } else { :north }
  }

  if 12 * south.abs() <= 5 * east.abs() {
    return if east > 0 { :east } else { :west }
  }

  if south > 0 {
    return if east > 0 { :south_east } else { :south_west }
  }

  if east > 0 { :north_east } else { :north_west }
}
