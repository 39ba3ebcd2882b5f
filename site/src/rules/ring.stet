// The fenced rectangle that a course is laid out in.
import ./geometry { Point, foot }

pub const shortest_side = 15 * foot
pub const longest_side = 150 * foot

pub type Side = Int where shortest_side <= it <= longest_side

// The width runs from west to east, and the length from north to south.
pub data Ring { width: Side, length: Side }

pub fn Ring.holds(self, point: Point) -> Bool { 0 <= point.x <= @width and 0 <= point.y <= @length }

pub fn Ring.nearest_inside(self, point: Point) -> Point {
  claim @holds(result)
  claim if @holds(point) { result == point }

  Point { x: point.x.clamp(0, @width), y: point.y.clamp(0, @length) }
}
