// Measures the room on the handler's left, where the dog walks.
import ./area { Area }
import ./dog_room_rule {
  fits, is_in_lane, is_in_the_detour, is_in_the_way, is_room_under, obstructs, squeezes,
}
import ./geometry { Heading, Point, foot, height, inches_along }
import ./layout { Culprit, Layout, Prop }
import ./obstacle { Obstacle }
import ./obstacle_room
import ./ring { Ring }
import ./route { Stop }
import ./team_way { Stretch, approach, detour, workings }

part dog_room_proofs

// The dog needs this much clear floor, measured from the handler's line.
pub const needed = 3 * foot

// The team also takes up this much ahead of the handler, behind them and on their right.
pub const body = 1 * foot

// Where the handler is when there's only `room` for the dog.
pub data Pinch { at: Point, heading: Heading, room: Int, culprit: Culprit }

// The tightest spot on the way to a sign or at it, or none if the dog has room throughout.
pub fn tightest(layout: Layout, place: Size) -> Pinch? {
  claim if result is some(pinch) {
    is_in_the_way(layout, place, pinch.culprit)
  } else {
    every culprit: Culprit { not is_in_the_way(layout, place, culprit) }
  }

  all_pinches(layout, place).min_by(pinch => pinch.room)
}

pub spec fn blames(pinches: [Pinch], culprit: Culprit) -> Bool {
  any pinch in pinches { pinch.culprit == culprit }
}

pub fn all_pinches(layout: Layout, place: Size) -> List<Pinch> {
  claim every culprit: Culprit {
    blames(result, culprit) == is_in_the_way(layout, place, culprit)
  }

  on_the_way = pinches_along(layout, approach(layout.stops[place]))
  at_the_sign = pinches_along_each(layout, workings(layout.stops[place]))

  // Passing close to its own cones is the whole point of an exercise that has them.
  on_the_way + at_the_sign.filter(pinch => pinch.culprit != :cone(place))
}

pub fn detour_pinches(layout: Layout, place: Size) -> List<Pinch> {
  claim every culprit: Culprit {
    blames(result, culprit) == is_in_the_detour(layout, place, culprit)
  }

  pinches_along_each(layout, detour(layout.stops[place - 1], layout.stops[place]))
}

// One pinch for each culprit, where it leaves least room. The tightest comes first.
pub fn tightest_of_each(pinches: [Pinch]) -> List<Pinch> {
  claim every culprit: Culprit { blames(result, culprit) == blames(pinches, culprit) }

  sorted = pinches.sorted_by(it => it.room)
  var kept = List<Pinch>()
  for i, pinch in sorted {
    invariant every culprit: Culprit { blames(kept, culprit) == blames(sorted[..i], culprit) }

    if not kept.any(it => it.culprit == pinch.culprit) { kept.push(pinch) }
  }

  kept
}

// Whether any of these is in the team's lane, on the way to a sign or at it.
pub fn passes_any(props: [Prop], stop: Stop) -> Bool {
  not pinches_at_props(props, approach(stop)).is_empty()
    or workings(stop).any(stretch => not pinches_at_props(props, stretch).is_empty())
}

// The same on the way to a sign that's off course.
pub fn detour_passes_any(props: [Prop], last: Stop, stop: Stop) -> Bool {
  detour(last, stop).any(stretch => not pinches_at_props(props, stretch).is_empty())
}

// The index of an obstacle that's in the team's lane on one of these stretches.
pub fn obstacle_along(obstacles: [Obstacle], stretches: [Stretch]) -> Size? {
  claim if result is some(index) {
    any stretch in stretches { obstructs(:obstacle(index), obstacles, stretch) }
  } else {
    every index: Size {
      every stretch in stretches { not obstructs(:obstacle(index), obstacles, stretch) }
    }
  }

  if obstacles.is_empty() { return none }
  for stretch in stretches {
    for pinch in pinches_at_obstacles(obstacles, stretch) {
      if pinch.culprit is :obstacle(index) { return index }
    }
  }

  none
}

fn pinches_along_each(layout: Layout, stretches: [Stretch]) -> List<Pinch> {
  claim every culprit: Culprit {
    blames(result, culprit) == any stretch in stretches { squeezes(culprit, layout, stretch) }
  }

  var pinches = List<Pinch>()
  for stretch in stretches { pinches.append(pinches_along(layout, stretch)) }

  pinches
}

fn pinches_along(layout: Layout, stretch: Stretch) -> List<Pinch> {
  claim every culprit: Culprit {
    blames(result, culprit) == squeezes(culprit, layout, stretch)
  }

  Layout { ring, obstacles, props, .. } = layout
  var pinches = pinches_at_props(props, stretch)
  if pinch_at_fence(ring, stretch.to, stretch) is some(pinch) { pinches.push(pinch) }
  if pinch_at_fence(ring, stretch.from, stretch) is some(pinch) { pinches.push(pinch) }
  if not obstacles.is_empty() { pinches.append(pinches_at_obstacles(obstacles, stretch)) }
  pinches
}

fn pinches_at_obstacles(obstacles: [Obstacle], stretch: Stretch) -> List<Pinch> {
  claim every culprit: Culprit {
    blames(result, culprit) == obstructs(culprit, obstacles, stretch)
  }

  around = surroundings(stretch)
  var pinches = List<Pinch>()
  for index, obstacle in obstacles {
    area = obstacle.area()
    if not area.touches(around) { continue }
    if obstacle_room.tightest_within(area, :obstacle(index), stretch, needed) is some(pinch) {
      pinches.push(pinch)
    }
  }

  pinches
}

fn pinches_at_props(props: [Prop], stretch: Stretch) -> List<Pinch> {
  claim every culprit: Culprit {
    blames(result, culprit)
      == any prop in props { prop.culprit == culprit and is_in_lane(prop.at, stretch) }
  }

  area = surroundings(stretch)
  props.filter_map(prop => if area.holds(prop.at) {
    pinch_at(prop.at, prop.culprit, stretch)
  } else {
    none
  })
}

// The team's whole lane is inside this. Most props aren't, and that's much quicker to see.
fn surroundings(stretch: Stretch) -> Area {
  claim every point: Point {
    if is_in_lane(point, stretch) { result.holds(point) }
  } by {
    lane_is_near_its_stretch(point, stretch)
  }

  (from, to) = (stretch.from, stretch.to)
  margin = needed + body + 2 * to.seen_from(from, stretch.heading).left.abs()
  Area {
    west: min(from.x, to.x) - margin,
    east: max(from.x, to.x) + margin,
    north: min(from.y, to.y) - margin,
    south: max(from.y, to.y) + margin,
  }
}

fn pinch_at_fence(ring: Ring, at: Point, stretch: Stretch) -> Pinch? {
  claim (result is none) == fits(ring, at, stretch)
  claim if result is some(pinch) { pinch.culprit == :fence }

  // Only on a diagonal can a drift swing the dog nearer to a fence on its side.
  (from, to, heading) = (stretch.from, stretch.to, stretch.heading)
  room = if from == to or heading.dx == 0 or heading.dy == 0 {
    ring.distance_to_fence(at, heading.left())
  } else {
    ring.distance_toward(at, to.y - from.y, from.x - to.x)
  }

  if room < needed { Pinch { at, heading, room, culprit: :fence } } else { none }
}

pub fn pinch_at(point: Point, culprit: Culprit, stretch: Stretch) -> Pinch? {
  claim (result is not none) == is_in_lane(point, stretch)
  claim if result is some(pinch) { pinch.culprit == culprit }
  claim if result is some(pinch) {
    every inches in 1..=36 {
      (0 <= pinch.room < inches) == is_room_under(inches, point, stretch)
    }
  }

  heading = stretch.heading
  end = stretch.to.seen_from(stretch.from, heading)
  seen = point.seen_from(stretch.from, heading)
  is_alongside = -body <= seen.ahead <= end.ahead + body
  if not is_alongside and not is_at_heel(point, stretch) { return none }

  room = room_beside(point, stretch)
  if not (-body < room < needed) { return none }

  // The handler may be drifting sideways, so mark where they are as they pass it.
  passing = seen.ahead.clamp(0, end.ahead)
  drifted = if end.ahead == 0 { 0 } else { end.left * passing / end.ahead }
  at = stretch.from.moved(heading, passing).moved(heading.left(), drifted)
  Pinch { at, heading, room: max(room, 0), culprit }
}

// How far a point is to the handler's left as they pass it, or at the nearer end if they never do.
fn room_beside(point: Point, stretch: Stretch) -> Int {
  claim every inches in -40..=40 { (result < inches) == is_room_under(inches, point, stretch) }

  (from, to, heading) = (stretch.from, stretch.to, stretch.heading)
  (east, south) = (to.x - from.x, to.y - from.y)
  (x, y) = (point.x - from.x, point.y - from.y)
  length_squared = east * east + south * south
  if 0 < x * east + y * south < length_squared {
    return height(x * south - y * east, length_squared)
  }

  is_early = 2 * point.seen_from(from, heading).ahead < to.seen_from(from, heading).ahead
  point.seen_from(if is_early { from } else { to }, heading).left
}

// The dog's room fans out at the end of a stretch, so that a turn has no gaps between its headings.
fn is_at_heel(point: Point, stretch: Stretch) -> Bool {
  if not stretch.to.is_nearer_than(needed, point) { return false }
  seen = point.seen_from(stretch.to, stretch.heading)
  2 * seen.ahead.abs() <= seen.left
}
