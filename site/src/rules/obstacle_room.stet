// Finds the point of an obstacle that leaves the team least room. Each point is measured just as a
// cone would be. There can be millions, so this halves the obstacle again and again, and passes
// over every part that can't hold a tighter one.
import ./area { Area }
import ./dog_room { Pinch, body, needed, pinch_at }
import ./dog_room_rule { is_in_lane, is_left_of_the_end, is_room_under }
import ./geometry { Heading, Point, height, inches_along, is_height_under }
import ./layout { Culprit }
import ./team_way { Stretch }

part obstacle_room_proofs

// Whether no point of the area that's in the team's lane leaves less room than this.
pub spec fn leaves(room: Int, area: Area, stretch: Stretch) -> Bool {
  opaque

  room == 0 or every point: Point {
    if area.holds(point) and is_in_lane(point, stretch) { not is_room_under(room, point, stretch) }
  }
}

// This is none if the area leaves as much room as `limit`.
pub fn tightest_within(area: Area, culprit: Culprit, stretch: Stretch, limit: Int) -> Pinch? {
  require 0 <= limit <= needed
  claim leaves(result?.room else limit, area, stretch)
  claim if result is some(pinch) {
    pinch.culprit == culprit
      and 0 <= pinch.room < limit
      and any point: Point { area.holds(point) and is_in_lane(point, stretch) }
  }

  if limit == 0 or not may_pinch(area, stretch, limit) { return none }

  // The first point that the team comes to is often the answer, which soon rules out the rest.
  var best: Pinch? = none
  if pinch_at(area.nearest_to(stretch.from), culprit, stretch) is some(pinch)
      and pinch.room < limit {
    best = pinch
  }

  if best?.room == 0 { return best }
  (first, second) = area.halves() else return best
  best = tightest_within(first, culprit, stretch, best?.room else limit) else best
  tightest = tightest_within(second, culprit, stretch, best?.room else limit) else best
  proof leaves_less(tightest?.room else limit, best?.room else limit, first, stretch)
  tightest
}

// A point is measured from the line that's walked, or else from the nearer end.
fn may_pinch(area: Area, stretch: Stretch, limit: Int) -> Bool {
  require 0 < limit <= needed
  claim result or leaves(limit, area, stretch)

  (may_be_alongside(area, stretch) or may_be_at_heel(area, stretch))
    and (may_pinch_in_passing(area, stretch, limit) or may_pinch_at_an_end(area, stretch, limit))
}

fn may_be_alongside(area: Area, stretch: Stretch) -> Bool {
  (from, to, heading) = (stretch.from, stretch.to, stretch.heading)
  (nearest, farthest) = reach(area, from, heading)
  farthest >= -body and nearest <= to.seen_from(from, heading).ahead + body
}

fn may_be_at_heel(area: Area, stretch: Stretch) -> Bool {
  claim every point: Point {
    if area.holds(point) and is_left_of_the_end(point, stretch) { result }
  }

  (end, heading) = (stretch.to, stretch.heading)
  if not end.is_nearer_than(needed, area.nearest_to(end)) { return false }
  (nearest, farthest) = reach(area, end, heading)
  2 * max(nearest, -farthest) <= reach(area, end, heading.left()).1
}

fn may_pinch_in_passing(area: Area, stretch: Stretch, limit: Int) -> Bool {
  require 0 < limit <= needed
  claim every point: Point {
    if area.holds(point) and is_passed(point, stretch) and is_too_near(point, stretch, limit) {
      result
    }
  }

  (from, to) = (stretch.from, stretch.to)
  (east, south) = (to.x - from.x, to.y - from.y)
  length_squared = east * east + south * south
  (soonest, latest) = area.span(from, east, south)
  if latest <= 0 or soonest >= length_squared or length_squared == 0 { return false }

  (least, most) = area.span(from, south, -east)
  prove every point: Point {
    if area.holds(point) and is_passed(point, stretch) and is_too_near(point, stretch, limit) {
      is_height_under(limit, least, length_squared)
        and not is_height_under(-11, most, length_squared)
    }
  } by {
    // Each point's sweep is between the two, and a height goes up and down with its sweep.
    geometry.less_area_is_lower(limit, least, sweep(point, stretch), length_squared)
  }

  takes_room((height(least, length_squared), height(most, length_squared)), limit)
}

fn may_pinch_at_an_end(area: Area, stretch: Stretch, limit: Int) -> Bool {
  claim every point: Point {
    if area.holds(point) and not is_passed(point, stretch) and is_too_near(point, stretch, limit) {
      result
    }
  }

  (from, to, heading) = (stretch.from, stretch.to, stretch.heading)
  (east, south) = (to.x - from.x, to.y - from.y)
  (soonest, latest) = area.span(from, east, south)
  if soonest > 0 and latest < east * east + south * south { return false }

  length = to.seen_from(from, heading).ahead
  (nearest, farthest) = reach(area, from, heading)
  (2 * nearest < length and takes_room(reach(area, from, heading.left()), limit))
    or (2 * farthest >= length and takes_room(reach(area, to, heading.left()), limit))
}

// Whether something that runs between these distances to the handler's left would be too near.
fn takes_room(leftward: (Int, Int), limit: Int) -> Bool {
  leftward.0 < limit and leftward.1 > -body
}

// How far beyond `from` an area begins and ends, in one direction.
fn reach(area: Area, from: Point, heading: Heading) -> (Int, Int) {
  claim every point: Point {
    if area.holds(point) { result.0 <= inches_along(heading, from, point) <= result.1 }
  }

  (least, most) = area.span(from, heading.dx, heading.dy)
  (least / 1000, most / 1000)
}
