// Finds the point of an obstacle that leaves the team least room. Each point is measured just as a
// cone would be. There can be millions, so this halves the obstacle again and again, and passes
// over every part that can't hold a tighter one.
import ./area { Area }
import ./dog_room { Culprit, Pinch, Stretch, body, needed, pinch_at }
import ./dog_room_rule { is_in_lane, is_room_under }
import ./geometry { Heading, Point, height, inches_along }

// This is none if no point that's in the team's lane leaves less room than `limit`.
pub fn tightest_within(area: Area, culprit: Culprit, stretch: Stretch, limit: Int) -> Pinch? {
  require 0 <= limit <= needed
  claim if result is some(pinch) {
    pinch.culprit == culprit
      and 0 <= pinch.room < limit
      and any point: Point { area.holds(point) and is_in_lane(point, stretch) }
  }

  claim every point: Point {
    least = result?.room else limit
    if least > 0 and area.holds(point) and is_in_lane(point, stretch) {
      not is_room_under(least, point, stretch)
    }
  }

  if limit == 0 or not may_pinch(area, stretch, limit) { return none }

  // The first point that the team comes to is often the answer, which soon rules out the rest.
  var best: Pinch? = none
  if pinch_at(area.nearest_to(stretch.from), culprit, stretch) is some(pinch)
      and pinch.room < limit {
    best = pinch
  }

  (first, second) = area.halves() else return best
  best = tightest_within(first, culprit, stretch, best?.room else limit) else best
  tightest_within(second, culprit, stretch, best?.room else limit) else best
}

fn may_pinch(area: Area, stretch: Stretch, limit: Int) -> Bool {
  require 0 < limit <= needed
  claim every point: Point {
    if area.holds(point) and is_in_lane(point, stretch) and is_room_under(limit, point, stretch) {
      result
    }
  }

  (from, to, heading) = (stretch.from, stretch.to, stretch.heading)
  length = to.seen_from(from, heading).ahead
  (nearest, farthest) = reach(area, from, heading)
  may_be_alongside = farthest >= -body and nearest <= length + body
  if not may_be_alongside and not may_be_at_heel(area, stretch) { return false }

  // A point is measured from the line that's walked, or else from the nearer end.
  (east, south) = (to.x - from.x, to.y - from.y)
  length_squared = east * east + south * south
  (soonest, latest) = area.span(from, east, south)
  if latest > 0 and soonest < length_squared and length_squared > 0 {
    (least, most) = area.span(from, south, -east)
    if takes_room((height(least, length_squared), height(most, length_squared)), limit) {
      return true
    }
  }

  if soonest > 0 and latest < length_squared { return false }
  (2 * nearest < length and takes_room(reach(area, from, heading.left()), limit))
    or (2 * farthest >= length and takes_room(reach(area, to, heading.left()), limit))
}

// Whether something that runs between these distances to the handler's left would be too near.
fn takes_room(leftward: (Int, Int), limit: Int) -> Bool {
  leftward.0 < limit and leftward.1 > -body
}

fn may_be_at_heel(area: Area, stretch: Stretch) -> Bool {
  (end, heading) = (stretch.to, stretch.heading)
  if not end.is_nearer_than(needed, area.nearest_to(end)) { return false }
  (nearest, farthest) = reach(area, end, heading)
  2 * max(nearest, -farthest) <= reach(area, end, heading.left()).1
}

// How far beyond `from` an area begins and ends, in one direction.
fn reach(area: Area, from: Point, heading: Heading) -> (Int, Int) {
  claim every point: Point {
    if area.holds(point) { result.0 <= inches_along(heading, from, point) <= result.1 }
  }

  (least, most) = area.span(from, heading.dx, heading.dy)
  (least / 1000, most / 1000)
}
