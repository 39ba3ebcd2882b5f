// Measures the room on the handler's left, where the dog walks.
import ./area { Area }
import ./dog_room_rule {
  fits, is_in_lane, is_in_the_detour, is_in_the_way, is_on_the_floor, is_room_under, is_turned_to,
  obstructs, squeezes,
}
import ./geometry { Heading, Point, foot, height, inches_along }
import ./obstacle { Obstacle }
import ./obstacle_room
import ./ring { Ring }
import ./route { Stop, cone_spacing }

part dog_room_proofs

// The dog needs this much clear floor, measured from the handler's line.
pub const needed = 3 * foot

// The handler passes this far from the middle of a cone.
pub const swing = 2 * foot

// The team also takes up this much ahead of the handler, behind them and on their right.
pub const body = 1 * foot

// What takes the dog's room. A sign or a cone is known by the place of its sign in the course, and
// an obstacle by its index.
pub type Culprit = fence | sign(Size) | cone(Size) | obstacle(Size)

// Something that stands on the floor, and the place of the sign that it belongs to.
pub data Prop { at: Point, owner: Size, culprit: Culprit }

// A straight part of the handler's walk. One moment of a turn is a stretch with no length.
pub data Stretch { from: Point, to: Point, heading: Heading }

// Where the handler is when there's only `room` for the dog.
pub data Pinch { at: Point, heading: Heading, room: Int, culprit: Culprit }

pub fn props(stops: [Stop]) -> List<Prop> {
  claim every prop: Prop { result.has(prop) == is_on_the_floor(prop, stops) }

  var all = List<Prop>()
  for owner, stop in stops {
    all.push(Prop { at: stop.stand(), owner, culprit: :sign(owner) })
    for at in stop.cones() { all.push(Prop { at, owner, culprit: :cone(owner) }) }
  }

  all
}

// The walk up to a sign. If the course doesn't lead there, all that's known is where it ends.
pub fn approach(stop: Stop) -> Stretch {
  claim result.to == stop.sign.at and result.heading == stop.arrival
  claim result.from == if stop.is_on_course { stop.from } else { result.to }

  Stretch {
    from: if stop.is_on_course { stop.from } else { stop.sign.at },
    to: stop.sign.at,
    heading: stop.arrival,
  }
}

// The turn toward a sign that's off course, and the straight walk to it.
pub fn detour(last: Stop, stop: Stop) -> List<Stretch> {
  claim every stretch: Stretch {
    is_walk = stretch == Stretch { from: stop.from, to: stop.sign.at, heading: stop.arrival }
    is_turn = stretch.from == stop.from
      and stretch.to == stop.from
      and is_turned_to(stretch.heading, last, stop)
    result.has(stretch) == (not stop.is_on_course and (is_walk or is_turn))
  }

  if stop.is_on_course { return [] }
  turn = Heading.all.filter(heading => is_in_shorter_turn(heading, last, stop))
  prove every heading: Heading { turn.has(heading) == is_turned_to(heading, last, stop) }
  turn.map(heading => standing(stop.from, heading))
    + [Stretch { from: stop.from, to: stop.sign.at, heading: stop.arrival }]
}

// The heading that the turn begins on belongs to the last exercise.
fn is_in_shorter_turn(heading: Heading, last: Stop, stop: Stop) -> Bool {
  claim result == is_turned_to(heading, last, stop)

  leaving = last.departure()
  (so_far, whole) = (leaving.angle_to(heading), leaving.angle_to(stop.arrival))
  if so_far == 0 or so_far + heading.angle_to(stop.arrival) > whole { return false }
  if whole < 4 or so_far == 4 { return true }

  // Every heading is on one of the two ways round a half turn.
  left = stop.sign.at.seen_from(stop.from, leaving).left
  if heading.angle_to(leaving.left()) <= 1 { left >= 0 } else { left <= 0 }
}

// Where the handler goes during a sign's exercise.
pub fn workings(stop: Stop) -> List<Stretch> {
  spec exercise = stop.sign.exercise
  spec last = result[result.size - 1]
  claim result.size > 0 and result[0].from == stop.sign.at and result[0].heading == stop.arrival
  claim last.to == stop.exit() and last.heading == stop.departure()

  // With no cones, the handler stays on the spot, and faces each heading that the turn goes
  // through.
  claim if exercise.cones == 0 {
    result.size == exercise.turn.abs() + 1 and every step, stretch in result {
      turned = if exercise.turn < 0 { 8 - step } else { step }
      stretch.from == stop.sign.at
        and stretch.to == stop.sign.at
        and Int(stretch.heading) == (Int(stop.arrival) + turned) % 8
    }
  }

  if stop.sign.exercise.cones == 0 { pivot(stop) } else { among_cones(stop) }
}

// These stretches bound the curve that the handler really walks.
fn among_cones(stop: Stop) -> List<Stretch> {
  is_clockwise = stop.sign.exercise != :spiral_left
  sides = lap(stop, is_clockwise)
  bend = if is_clockwise { 1 } else { -1 }
  circuit = sides.flat_map(side => [side, standing(side.to, side.heading.turned(bend))])
  (out, back) = (sides[0], sides[2])

  way_in = Stretch { from: stop.sign.at, to: out.from, heading: stop.arrival }
  middle = Stretch { ..way_in, to: stop.cones()[stop.sign.exercise.cones - 1] }
  other_side = Stretch { from: back.to, to: back.from, heading: stop.arrival }
  leaving = standing(stop.exit(), stop.departure())
  match stop.sign.exercise {
    :weave_once => [
      Stretch { ..middle, to: stop.exit() },
      other_side,
      out,
      back_to_the_line(stop),
      leaving,
    ]
    :weave_twice =>
      [middle, other_side] + circuit[..5] + [Stretch { ..leaving, from: stop.cones()[0] }]
    :spiral_right => [middle, other_side, way_in] + circuit + [leaving]
    else => [way_in] + circuit + [leaving]
  }
}

// After its last cone, Weave Once cuts back in on a diagonal, which swings the dog out ahead.
fn back_to_the_line(stop: Stop) -> Stretch {
  Stretch {
    from: stop.exit().moved(stop.arrival, -swing).moved(stop.arrival.left(), swing),
    to: stop.exit(),
    heading: stop.arrival.turned(1),
  }
}

fn standing(at: Point, heading: Heading) -> Stretch { Stretch { from: at, to: at, heading } }

// The handler faces each way in between as they turn, and the dog swings round with them.
fn pivot(stop: Stop) -> List<Stretch> {
  turn = stop.sign.exercise.turn
  List.filled_by(turn.abs() + 1, step => {
    standing(stop.sign.at, stop.arrival.turned(if turn < 0 { -step } else { step }))
  })
}

// The four sides of a lap round the cones, starting with the one that leads away from the sign.
fn lap(stop: Stop, is_clockwise: Bool) -> List<Stretch> {
  out = stop.arrival
  across = if is_clockwise { out.right() } else { out.left() }
  near = stop.sign.at.moved(out, cone_spacing - swing)
  far = stop.sign.at.moved(out, stop.sign.exercise.cones * cone_spacing + swing)
  corners = [
    near.moved(across, -swing),
    far.moved(across, -swing),
    far.moved(across, swing),
    near.moved(across, swing),
  ]
  headings = [out, across, out.opposite(), across.opposite()]
  List.filled_by(4, i => Stretch {
    from: corners[i],
    to: corners[(i + 1) % 4],
    heading: headings[i],
  })
}

// The tightest spot on the way to a sign or at it, or none if the dog has room throughout.
pub fn tightest(
  ring: Ring,
  obstacles: [Obstacle],
  props: [Prop],
  place: Size,
  stop: Stop,
) -> Pinch? {
  claim if result is some(pinch) {
    is_in_the_way(pinch.culprit, ring, obstacles, props, place, stop)
  } else {
    every culprit: Culprit {
      not is_in_the_way(culprit, ring, obstacles, props, place, stop)
    }
  }

  all_pinches(ring, obstacles, props, place, stop).min_by(pinch => pinch.room)
}

pub spec fn blames(pinches: [Pinch], culprit: Culprit) -> Bool {
  any pinch in pinches { pinch.culprit == culprit }
}

pub fn all_pinches(
  ring: Ring,
  obstacles: [Obstacle],
  props: [Prop],
  place: Size,
  stop: Stop,
) -> List<Pinch> {
  claim every culprit: Culprit {
    blames(result, culprit) == is_in_the_way(culprit, ring, obstacles, props, place, stop)
  }

  on_the_way = pinches_along(ring, obstacles, props, approach(stop))
  at_the_sign = pinches_along_each(ring, obstacles, props, workings(stop))

  // Passing close to its own cones is the whole point of an exercise that has them.
  on_the_way + at_the_sign.filter(pinch => pinch.culprit != :cone(place))
}

pub fn detour_pinches(
  ring: Ring,
  obstacles: [Obstacle],
  props: [Prop],
  last: Stop,
  stop: Stop,
) -> List<Pinch> {
  claim every culprit: Culprit {
    blames(result, culprit) == is_in_the_detour(culprit, ring, obstacles, props, last, stop)
  }

  pinches_along_each(ring, obstacles, props, detour(last, stop))
}

// One pinch for each culprit, where it leaves least room. The tightest comes first.
pub fn tightest_of_each(pinches: [Pinch]) -> List<Pinch> {
  claim every culprit: Culprit { blames(result, culprit) == blames(pinches, culprit) }

  sorted = pinches.sorted_by(it => it.room)
  var kept = List<Pinch>()
  for i, pinch in sorted {
    invariant every culprit: Culprit { blames(kept, culprit) == blames(sorted[..i], culprit) }

    if not kept.any(it => it.culprit == pinch.culprit) { kept.push(pinch) }
  }

  kept
}

// Whether any of these is in the team's lane, on the way to a sign or at it.
pub fn passes_any(props: [Prop], stop: Stop) -> Bool {
  not pinches_at_props(props, approach(stop)).is_empty()
    or workings(stop).any(stretch => not pinches_at_props(props, stretch).is_empty())
}

// The same on the way to a sign that's off course.
pub fn detour_passes_any(props: [Prop], last: Stop, stop: Stop) -> Bool {
  detour(last, stop).any(stretch => not pinches_at_props(props, stretch).is_empty())
}

// The index of an obstacle that's in the team's lane on one of these stretches.
pub fn obstacle_along(obstacles: [Obstacle], stretches: [Stretch]) -> Size? {
  claim if result is some(index) {
    any stretch in stretches { obstructs(:obstacle(index), obstacles, stretch) }
  } else {
    every index: Size {
      every stretch in stretches { not obstructs(:obstacle(index), obstacles, stretch) }
    }
  }

  if obstacles.is_empty() { return none }
  for stretch in stretches {
    for pinch in pinches_at_obstacles(obstacles, stretch) {
      if pinch.culprit is :obstacle(index) { return index }
    }
  }

  none
}

fn pinches_along_each(
  ring: Ring,
  obstacles: [Obstacle],
  props: [Prop],
  stretches: [Stretch],
) -> List<Pinch> {
  claim every culprit: Culprit {
    blames(result, culprit)
      == any stretch in stretches { squeezes(culprit, ring, obstacles, props, stretch) }
  }

  var pinches = List<Pinch>()
  for stretch in stretches {
    pinches.append(pinches_along(ring, obstacles, props, stretch))
  }

  pinches
}

fn pinches_along(
  ring: Ring,
  obstacles: [Obstacle],
  props: [Prop],
  stretch: Stretch,
) -> List<Pinch> {
  claim every culprit: Culprit {
    blames(result, culprit) == squeezes(culprit, ring, obstacles, props, stretch)
  }

  var pinches = pinches_at_props(props, stretch)
  if pinch_at_fence(ring, stretch.to, stretch) is some(pinch) { pinches.push(pinch) }
  if pinch_at_fence(ring, stretch.from, stretch) is some(pinch) { pinches.push(pinch) }
  if not obstacles.is_empty() { pinches.append(pinches_at_obstacles(obstacles, stretch)) }
  pinches
}

fn pinches_at_obstacles(obstacles: [Obstacle], stretch: Stretch) -> List<Pinch> {
  claim every culprit: Culprit {
    blames(result, culprit) == obstructs(culprit, obstacles, stretch)
  }

  around = surroundings(stretch)
  var pinches = List<Pinch>()
  for index, obstacle in obstacles {
    area = obstacle.area()
    if not area.touches(around) { continue }
    if obstacle_room.tightest_within(area, :obstacle(index), stretch, needed) is some(pinch) {
      pinches.push(pinch)
    }
  }

  pinches
}

fn pinches_at_props(props: [Prop], stretch: Stretch) -> List<Pinch> {
  claim every culprit: Culprit {
    blames(result, culprit)
      == any prop in props { prop.culprit == culprit and is_in_lane(prop.at, stretch) }
  }

  area = surroundings(stretch)
  props.filter_map(prop => if area.holds(prop.at) {
    pinch_at(prop.at, prop.culprit, stretch)
  } else {
    none
  })
}

// The team's whole lane is inside this. Most props aren't, and that's much quicker to see.
fn surroundings(stretch: Stretch) -> Area {
  claim every point: Point {
    if is_in_lane(point, stretch) { result.holds(point) }
  } by {
    lane_is_near_its_stretch(point, stretch)
  }

  (from, to) = (stretch.from, stretch.to)
  margin = needed + body + 2 * to.seen_from(from, stretch.heading).left.abs()
  Area {
    west: min(from.x, to.x) - margin,
    east: max(from.x, to.x) + margin,
    north: min(from.y, to.y) - margin,
    south: max(from.y, to.y) + margin,
  }
}

fn pinch_at_fence(ring: Ring, at: Point, stretch: Stretch) -> Pinch? {
  claim (result is none) == fits(ring, at, stretch)
  claim if result is some(pinch) { pinch.culprit == :fence }

  // Only on a diagonal can a drift swing the dog nearer to a fence on its side.
  (from, to, heading) = (stretch.from, stretch.to, stretch.heading)
  room = if from == to or heading.dx == 0 or heading.dy == 0 {
    ring.distance_to_fence(at, heading.left())
  } else {
    ring.distance_toward(at, to.y - from.y, from.x - to.x)
  }

  if room < needed { Pinch { at, heading, room, culprit: :fence } } else { none }
}

pub fn pinch_at(point: Point, culprit: Culprit, stretch: Stretch) -> Pinch? {
  claim (result is not none) == is_in_lane(point, stretch)
  claim if result is some(pinch) { pinch.culprit == culprit }
  claim if result is some(pinch) {
    every inches in 1..=36 {
      (0 <= pinch.room < inches) == is_room_under(inches, point, stretch)
    }
  }

  heading = stretch.heading
  end = stretch.to.seen_from(stretch.from, heading)
  seen = point.seen_from(stretch.from, heading)
  is_alongside = -body <= seen.ahead <= end.ahead + body
  if not is_alongside and not is_at_heel(point, stretch) { return none }

  room = room_beside(point, stretch)
  if not (-body < room < needed) { return none }

  // The handler may be drifting sideways, so mark where they are as they pass it.
  passing = seen.ahead.clamp(0, end.ahead)
  drifted = if end.ahead == 0 { 0 } else { end.left * passing / end.ahead }
  at = stretch.from.moved(heading, passing).moved(heading.left(), drifted)
  Pinch { at, heading, room: max(room, 0), culprit }
}

// How far a point is to the handler's left as they pass it, or at the nearer end if they never do.
fn room_beside(point: Point, stretch: Stretch) -> Int {
  claim every inches in -40..=40 { (result < inches) == is_room_under(inches, point, stretch) }

  (from, to, heading) = (stretch.from, stretch.to, stretch.heading)
  (east, south) = (to.x - from.x, to.y - from.y)
  (x, y) = (point.x - from.x, point.y - from.y)
  length_squared = east * east + south * south
  if 0 < x * east + y * south < length_squared {
    return height(x * south - y * east, length_squared)
  }

  is_early = 2 * point.seen_from(from, heading).ahead < to.seen_from(from, heading).ahead
  point.seen_from(if is_early { from } else { to }, heading).left
}

// The dog's room fans out at the end of a stretch, so that a turn has no gaps between its headings.
fn is_at_heel(point: Point, stretch: Stretch) -> Bool {
  if not stretch.to.is_nearer_than(needed, point) { return false }
  seen = point.seen_from(stretch.to, stretch.heading)
  2 * seen.ahead.abs() <= seen.left
}
