// What it means for something to be in the dog's way. dog_room.stet is proved to follow this. The
// distances are written out in inches, so that a slip in one of its constants breaks the proof.
import ./dog_room { Obstacle, Prop, Stretch, approach, workings }
import ./geometry { Heading, Point, inches_along }
import ./ring { Ring }
import ./route { Stop }

// Whether this obstacle takes some of the dog's room, on the way to a sign or at it. An exercise's
// own cones don't count while it's being done.
pub spec fn is_in_the_way(
  obstacle: Obstacle,
  ring: Ring,
  props: [Prop],
  place: Size,
  stop: Stop,
) -> Bool {
  opaque

  is_in_the_exercise = any stretch in workings(stop) { squeezes(obstacle, ring, props, stretch) }
  squeezes(obstacle, ring, props, approach(stop))
    or (is_in_the_exercise and obstacle != :cone(place))
}

pub spec fn squeezes(obstacle: Obstacle, ring: Ring, props: [Prop], stretch: Stretch) -> Bool {
  opaque

  (obstacle == :fence and not clears_the_fence(ring, stretch))
    or any prop in props { prop.obstacle == obstacle and is_in_lane(prop.at, stretch) }
}

// The team's lane runs from 1 ft on the handler's right to 3 ft on their left, and 1 ft beyond
// each end of the stretch.
pub spec fn is_in_lane(point: Point, stretch: Stretch) -> Bool {
  opaque

  length = inches_along(stretch.heading, stretch.from, stretch.to)
  -12 <= inches_along(stretch.heading, stretch.from, point) <= length + 12
    and -12 < room_beside(point, stretch) < 36
}

// How far a point is to the handler's left as they pass it, or at the nearer end if they never do.
pub spec fn room_beside(point: Point, stretch: Stretch) -> Int {
  (from, ahead, left) = (stretch.from, stretch.heading, stretch.heading.left())
  length = inches_along(ahead, from, stretch.to)
  walked = max(0, min(inches_along(ahead, from, point), length))
  drift = if length == 0 { 0 } else { inches_along(left, from, stretch.to) * walked / length }
  inches_along(left, from, point) - drift
}

// Whether the handler and the whole of the dog's room are inside the ring at both ends of a
// stretch. The ring is a rectangle, so they're then inside it all the way along.
pub spec fn clears_the_fence(ring: Ring, stretch: Stretch) -> Bool {
  fits(ring, stretch.from, stretch.heading) and fits(ring, stretch.to, stretch.heading)
}

// This is in thousandths of an inch. On the map, the left of (dx, dy) is (dy, -dx).
pub spec fn fits(ring: Ring, at: Point, heading: Heading) -> Bool {
  opaque

  (x, y) = (1000 * at.x + 36 * heading.dy, 1000 * at.y - 36 * heading.dx)
  ring.holds(at) and 0 <= x <= 1000 * ring.width and 0 <= y <= 1000 * ring.length
}

// Whether this is one of the course's signs or cones, where it really stands.
pub spec fn is_on_the_floor(prop: Prop, stops: [Stop]) -> Bool {
  stop = stops.get(prop.owner) else return false
  (prop.obstacle == :sign(prop.owner) and prop.at == stop.stand())
    or (prop.obstacle == :cone(prop.owner) and stop.cones().has(prop.at))
}
