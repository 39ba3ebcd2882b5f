// The fenced rectangle that a course is laid out in.
import ./geometry { Heading, Point, foot }

pub const shortest_side = 15 * foot
pub const longest_side = 150 * foot

pub type Side = Int where shortest_side <= it <= longest_side

// The width runs from west to east, and the length from north to south.
pub data Ring { width: Side, length: Side }

pub fn Ring.holds(self, point: Point) -> Bool { 0 <= point.x <= @width and 0 <= point.y <= @length }

pub fn Ring.nearest_inside(self, point: Point) -> Point {
  claim @holds(result)
  claim if @holds(point) { result == point }
  claim every other: Point {
    if @holds(other) {
      (result.x - point.x).abs() <= (other.x - point.x).abs()
        and (result.y - point.y).abs() <= (other.y - point.y).abs()
    }
  }

  Point { x: point.x.clamp(0, @width), y: point.y.clamp(0, @length) }
}

// How far one can go that way and stay in the ring. It's 0 from a point that's outside already.
pub fn Ring.distance_to_fence(self, from: Point, heading: Heading) -> Int {
  if not @holds(from) { return 0 }
  min(distance_to_end(from.x, @width, heading.dx), distance_to_end(from.y, @length, heading.dy))
}

// `rate` is how much of each step is along this side, in thousandths.
fn distance_to_end(position: Int, side: Int, rate: Int) -> Int {
  if rate == 0 { return longest_side }
  if rate > 0 { (side - position) * 1000 / rate } else { position * 1000 / -rate }
}
