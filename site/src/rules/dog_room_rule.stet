// What it means for something to be in the dog's way. dog_room.stet is proved to follow this. The
// distances are written out in inches, so that a slip in one of its constants breaks the proof.
import ./geometry { Heading, Point, inches_along, is_gap_under, is_height_under }
import ./layout { Culprit, Layout }
import ./obstacle { Obstacle }
import ./ring { Ring, is_open_for }
import ./team_way { Stretch, approach, is_turned_to, workings }

// Whether this culprit takes some of the dog's room, on the way to a sign or at it. An exercise's
// own cones don't count while it's being done.
pub spec fn is_in_the_way(layout: Layout, place: Size, culprit: Culprit) -> Bool {
  opaque

  stop = layout.stops[place]
  is_in_the_exercise = any stretch in workings(stop) { squeezes(culprit, layout, stretch) }
  squeezes(culprit, layout, approach(stop)) or (is_in_the_exercise and culprit != :cone(place))
}

// Whether it does so on the straight walk to a sign that's off course, or in the turn onto that.
pub spec fn is_in_the_detour(layout: Layout, place: Size, culprit: Culprit) -> Bool {
  opaque

  if place == 0 { return false }
  (last, stop) = (layout.stops[place - 1], layout.stops[place])
  walk = Stretch { from: stop.from, to: stop.sign.at, heading: stop.arrival }
  is_in_the_turn = any heading: Heading {
    is_turned_to(heading, last, stop)
      and squeezes(culprit, layout, Stretch { ..walk, to: stop.from, heading })
  }

  not stop.is_on_course and (is_in_the_turn or squeezes(culprit, layout, walk))
}

pub spec fn squeezes(culprit: Culprit, layout: Layout, stretch: Stretch) -> Bool {
  opaque

  (culprit == :fence and not clears_the_fence(layout.ring, stretch))
    or any prop in layout.props { prop.culprit == culprit and is_in_lane(prop.at, stretch) }
    or obstructs(culprit, layout.obstacles, stretch)
}

// Every point of an obstacle, edges included, counts as a cone would there.
pub spec fn obstructs(culprit: Culprit, obstacles: [Obstacle], stretch: Stretch) -> Bool {
  opaque

  :obstacle(index) = culprit else return false
  obstacle = obstacles.get(index) else return false
  any point: Point {
    0 <= point.x - obstacle.at.x <= obstacle.width
      and 0 <= point.y - obstacle.at.y <= obstacle.length
      and is_in_lane(point, stretch)
  }
}

// The team's lane runs from 1 ft on the handler's right to 3 ft on their left, and 1 ft beyond
// each end of the stretch. At the far end it also fans out on their left, by 1 in 2 each way.
pub spec fn is_in_lane(point: Point, stretch: Stretch) -> Bool {
  opaque

  length = inches_along(stretch.heading, stretch.from, stretch.to)
  is_alongside = -12 <= inches_along(stretch.heading, stretch.from, point) <= length + 12
  (is_alongside or is_left_of_the_end(point, stretch))
    and is_room_under(36, point, stretch)
    and not is_room_under(-11, point, stretch)
}

pub spec fn is_left_of_the_end(point: Point, stretch: Stretch) -> Bool {
  (end, heading) = (stretch.to, stretch.heading)
  is_gap_under(36, end, point)
    and 2 * inches_along(heading, end, point).abs() <= inches_along(heading.left(), end, point)
}

// Whether a point is less than this far to the handler's left. One that they pass is measured
// square to the line that they really walk, to the nearest inch, and any other from the nearer end.
pub spec fn is_room_under(inches: Int, point: Point, stretch: Stretch) -> Bool {
  opaque

  (from, to, heading) = (stretch.from, stretch.to, stretch.heading)
  (east, south) = (to.x - from.x, to.y - from.y)
  (x, y) = (point.x - from.x, point.y - from.y)
  length_squared = east * east + south * south
  if 0 < x * east + y * south < length_squared {
    return is_height_under(inches, x * south - y * east, length_squared)
  }

  is_early = 2 * inches_along(heading, from, point) < inches_along(heading, from, to)
  inches_along(heading.left(), if is_early { from } else { to }, point) < inches
}

// Whether the handler and the whole of the dog's room are inside the ring at both ends of a
// stretch. The ring is a rectangle, so they're then inside it all the way along.
pub spec fn clears_the_fence(ring: Ring, stretch: Stretch) -> Bool {
  fits(ring, stretch.from, stretch) and fits(ring, stretch.to, stretch)
}

// On a diagonal, a drift swings the dog nearer to one of the two fences on its side. Otherwise
// there's just one, which is nearest square to the heading. The left of (dx, dy) is (dy, -dx).
pub spec fn fits(ring: Ring, at: Point, stretch: Stretch) -> Bool {
  opaque

  (from, to, heading) = (stretch.from, stretch.to, stretch.heading)
  is_square = from == to or heading.dx == 0 or heading.dy == 0
  east = if is_square { heading.dy } else { to.y - from.y }
  south = if is_square { -heading.dx } else { from.x - to.x }
  is_open_for(36, ring, at, east, south)
}
