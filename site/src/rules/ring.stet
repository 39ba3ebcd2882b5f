// The fenced rectangle that a course is laid out in.
import ./geometry { Heading, Point, foot, whole_root }

pub const shortest_side = 15 * foot
pub const longest_side = 150 * foot

pub type Side = Int where shortest_side <= it <= longest_side

// The width runs from west to east, and the length from north to south.
pub data Ring { width: Side, length: Side }

pub fn Ring.holds(self, point: Point) -> Bool { 0 <= point.x <= @width and 0 <= point.y <= @length }

pub fn Ring.nearest_inside(self, point: Point) -> Point {
  claim @holds(result)
  claim if @holds(point) { result == point }
  claim every other: Point {
    if @holds(other) {
      (result.x - point.x).abs() <= (other.x - point.x).abs()
        and (result.y - point.y).abs() <= (other.y - point.y).abs()
    }
  }

  Point { x: point.x.clamp(0, @width), y: point.y.clamp(0, @length) }
}

// How far one can go that way and stay in the ring. It's 0 from a point that's outside already.
pub fn Ring.distance_to_fence(self, from: Point, heading: Heading) -> Int {
  @distance_toward(from, heading.dx, heading.dy)
}

// The same in any direction, which is given as a step of any length.
pub fn Ring.distance_toward(self, from: Point, east: Int, south: Int) -> Int {
  claim every inches in 1..100 {
    (result >= inches) == is_open_for(inches, self, from, east, south)
  }

  if not @holds(from) { return 0 }
  min(distance_to_end(from.x, @width, east, south), distance_to_end(from.y, @length, south, east))
}

fn distance_to_end(position: Int, side: Int, along: Int, across: Int) -> Int {
  claim every inches in 1..100 {
    (result >= inches) == stays_on_side(inches, position, side, along, across)
  }

  if along == 0 { return longest_side }
  gap = if along > 0 { side - position } else { position }
  whole_root(gap * gap * (along * along + across * across), along * along)
}

// Whether one can go this far in the direction of (east, south), and be in the ring throughout.
pub spec fn is_open_for(inches: Int, ring: Ring, from: Point, east: Int, south: Int) -> Bool {
  opaque

  ring.holds(from)
    and stays_on_side(inches, from.x, ring.width, east, south)
    and stays_on_side(inches, from.y, ring.length, south, east)
}

spec fn stays_on_side(inches: Int, position: Int, side: Int, along: Int, across: Int) -> Bool {
  opaque

  gap = if along > 0 { side - position } else { position }
  along == 0 or gap * gap * (along * along + across * across) >= inches * inches * (along * along)
}
