// Finds everything that's wrong with a course.
import ./course { Course }
import ./decoys
import ./dog_room { Pinch }
import ./dog_room_rule { is_in_the_way }
import ./geometry { Point, foot, is_gap_under }
import ./layout { Culprit, Layout, Prop }
import ./obstacle { Obstacle }
import ./ring { Ring }
import ./route { Stop }
import ./trail

// A team needs this far to settle into heel between two exercises.
pub const shortest_walk = 6 * foot

// The handler keeps this far from every fence, except at Start and Finish.
pub const fence_room = 1 * foot

// Two things that are nearer than this can't both be put down.
pub const footprint = 18

pub type Problem =
  | off_course
  | faces_away
  | at_an_angle
  | too_close
  | sign_outside
  | cones_outside
  | on_top_of(Culprit)
  | sign_on_obstacle(index: Size)
  | cone_on_obstacle(index: Size)
  | dog_squeezed(Pinch)
  | near_fence
  | hidden_by(index: Size)
  | decoy_ahead(place: Size)

// A fault stops a team from doing the course as it's drawn. The rest only make it unfair.
pub fn Problem.is_fault(self) -> Bool {
  self is not (:at_an_angle | :too_close | :hidden_by(_) | :decoy_ahead(_))
}

// One stop, and what's wrong on the way to it, at it, or on looking ahead from it.
pub data Verdict { stop: Stop, problems: List<Problem> }

pub fn Verdict.has_fault(self) -> Bool { @problems.any(problem => problem.is_fault()) }

// How many red findings the page lists for a course that has nothing accepted.
pub spec fn fault_count(course: Course) -> Int {
  check(Layout.of(course)).sum(verdict => verdict.problems.count(problem => problem.is_fault()))
}

pub spec fn is_dog_looked_after(layout: Layout, place: Size, problems: [Problem]) -> Bool {
  opaque

  is_flagged = any problem in problems { problem is :dog_squeezed(_) }
  is_clear = every culprit: Culprit { not is_in_the_way(layout, place, culprit) }

  is_blame_fair = every problem in problems {
    if problem is :dog_squeezed(pinch) { is_in_the_way(layout, place, pinch.culprit) }
  }

  (is_flagged or is_clear) and is_blame_fair
}

// Whether the handler is at least 1 ft from every fence, at a sign's spot and all along the line
// that the map draws through its exercise.
pub spec fn keeps_off_the_fence(ring: Ring, stop: Stop) -> Bool {
  opaque

  every dot in trail.through(stop) {
    12.0 <= dot.x <= F64(ring.width - 12) and 12.0 <= dot.y <= F64(ring.length - 12)
  }
}

pub spec fn is_fence_flagged(ring: Ring, stop: Stop, problems: [Problem]) -> Bool {
  opaque

  is_named_for_dog = any problem in problems {
    problem is :dog_squeezed(pinch) and pinch.culprit == :fence
  }

  is_too_near = stop.sign.exercise.family != :ends and not keeps_off_the_fence(ring, stop)
  problems.has(:near_fence) == (is_too_near and not is_named_for_dog)
}

spec fn are_decoys_flagged(stops: [Stop], place: Size, problems: [Problem]) -> Bool {
  opaque

  every other: Size {
    problems.has(:decoy_ahead(other)) == decoys.is_decoy(stops, place, other)
  }
}

spec fn is_spacing_flagged(ring: Ring, place: Size, stop: Stop, problems: [Problem]) -> Bool {
  opaque

  problems.has(:too_close) == (place > 0 and is_gap_under(72, stop.from, stop.sign.at))
    and problems.has(:sign_outside) == (not ring.holds(stop.stand()))
    and problems.has(:cones_outside) == any cone in stop.cones() { not ring.holds(cone) }
}

// Whether the sign at `place`, or one of its cones, is on top of this earlier sign or cone.
pub spec fn covers(props: [Prop], place: Size, other: Prop) -> Bool {
  opaque

  other.owner < place
    and any own in props { own.owner == place and is_gap_under(18, own.at, other.at) }
}

pub spec fn is_overlap_flagged(props: [Prop], place: Size, problems: [Problem]) -> Bool {
  opaque

  is_flagged = any problem in problems { problem is :on_top_of(_) }
  is_flagged == any other in props { covers(props, place, other) }
}

spec fn is_inside(point: Point, obstacle: Obstacle) -> Bool {
  0 < point.x - obstacle.at.x < obstacle.width and 0 < point.y - obstacle.at.y < obstacle.length
}

spec fn has_cone_inside(stop: Stop, obstacle: Obstacle) -> Bool {
  any cone in stop.cones() { is_inside(cone, obstacle) }
}

pub spec fn is_standing_flagged(obstacles: [Obstacle], stop: Stop, problems: [Problem]) -> Bool {
  opaque

  is_sign_flagged = any problem in problems { problem is :sign_on_obstacle(_) }
  is_cone_flagged = any problem in problems { problem is :cone_on_obstacle(_) }
  is_blame_fair = every problem in problems {
    match problem {
      :sign_on_obstacle(index) => obstacles.get(index) is some(it) and is_inside(stop.stand(), it)
      :cone_on_obstacle(index) => obstacles.get(index) is some(it) and has_cone_inside(stop, it)
      else => true
    }
  }

  is_sign_flagged == (any obstacle in obstacles { is_inside(stop.stand(), obstacle) })
    and is_cone_flagged == (any obstacle in obstacles { has_cone_inside(stop, obstacle) })
    and is_blame_fair
}

pub spec fn blocks_the_view(obstacle: Obstacle, stop: Stop) -> Bool {
  opaque

  obstacle.area().is_crossed(stop.from, stop.stand()) returns _
    and obstacle.area().is_crossed(stop.from, stop.stand())
}

spec fn is_hiding_flagged(
  obstacles: [Obstacle],
  place: Size,
  stop: Stop,
  problems: [Problem],
) -> Bool {
  opaque

  is_flagged = any problem in problems { problem is :hidden_by(_) }
  has_fault = any problem in problems { problem.is_fault() }
  is_blocked = any obstacle in obstacles { blocks_the_view(obstacle, stop) }
  is_blame_fair = every problem in problems {
    if problem is :hidden_by(index) {
      obstacles.get(index) is some(it) and blocks_the_view(it, stop)
    }
  }

  is_flagged == (place > 0 and not has_fault and is_blocked) and is_blame_fair
}

// Returns a verdict for each sign, in order.
pub fn check(layout: Layout) -> List<Verdict> {
  claim result.size == layout.stops.size
  claim every place, verdict in result { verdict.stop == layout.stops[place] }

  // A sign is flagged exactly when it's a right angle or more from facing the arriving handler.
  claim every verdict in result {
    verdict.problems.has(:faces_away)
      == (verdict.stop.sign.facing.angle_to(verdict.stop.arrival) <= 2)
  }

  // At 45°, it gets the milder flag.
  claim every verdict in result {
    verdict.problems.has(:at_an_angle)
      == (verdict.stop.sign.facing.angle_to(verdict.stop.arrival) == 3)
  }

  // A sign is flagged as off course exactly when the last one's heading doesn't lead to it.
  claim every verdict in result {
    verdict.problems.has(:off_course) == not verdict.stop.is_on_course
  }

  // A squeeze is flagged exactly when the fence, a sign, a cone or an obstacle is in the dog's way,
  // and it names one that is.
  claim every place, verdict in result { is_dog_looked_after(layout, place, verdict.problems) }

  // No numbered sign takes the handler within 1 ft of a fence without a fault.
  claim every verdict in result {
    if verdict.stop.sign.exercise.family != :ends
        and not keeps_off_the_fence(layout.ring, verdict.stop) {
      verdict.has_fault()
    }
  }

  // That has a finding of its own, unless the dog's names the fence. No other sign gets one.
  claim every verdict in result {
    is_fence_flagged(layout.ring, verdict.stop, verdict.problems)
  }

  // Every tempting sign is flagged, and no other is.
  claim every place, verdict in result { are_decoys_flagged(layout.stops, place, verdict.problems) }

  // So is every walk of under 6 ft, and everything that's outside the ring or on top of another.
  claim every place, verdict in result {
    is_spacing_flagged(layout.ring, place, verdict.stop, verdict.problems)
  }

  claim every place, verdict in result { is_overlap_flagged(layout.props, place, verdict.problems) }

  // A sign or a cone is flagged exactly when it's inside an obstacle, and such a one is named.
  claim every verdict in result {
    is_standing_flagged(layout.obstacles, verdict.stop, verdict.problems)
  }

  // A sign after Start that has no fault is flagged exactly when an obstacle hides it.
  claim every place, verdict in result {
    is_hiding_flagged(layout.obstacles, place, verdict.stop, verdict.problems)
  }

  List.filled_by(layout.stops.size, place => Verdict {
    stop: layout.stops[place],
    problems: problems_at(layout, place),
  })
}

// Nobody walks up to the back or the edge of a sign that wasn't flagged.
pub proof fn sign_that_is_met_from_behind_is_flagged(course: Course, place: Size) {
  require place < course.signs.size
  claim if check(Layout.of(course)) returns verdicts
      and route.is_met_from_behind(verdicts[place].stop) {
    verdicts[place].problems.has(:faces_away)
  }
}

pub fn problems_at(layout: Layout, place: Size) -> List<Problem> {
  claim is_dog_looked_after(layout, place, result)
  claim is_fence_flagged(layout.ring, layout.stops[place], result)
  claim are_decoys_flagged(layout.stops, place, result)
  claim is_spacing_flagged(layout.ring, place, layout.stops[place], result)
  claim is_overlap_flagged(layout.props, place, result)
  claim if layout.stops[place].sign.exercise.family != :ends
      and not keeps_off_the_fence(layout.ring, layout.stops[place]) {
    result.any(problem => problem.is_fault())
  }

  claim is_standing_flagged(layout.obstacles, layout.stops[place], result)
  claim is_hiding_flagged(layout.obstacles, place, layout.stops[place], result)
  claim result.has(:at_an_angle)
    == (layout.stops[place].sign.facing.angle_to(layout.stops[place].arrival) == 3)
  claim result.has(:off_course) == not layout.stops[place].is_on_course
  claim result.has(:faces_away)
    == (layout.stops[place].sign.facing.angle_to(layout.stops[place].arrival) <= 2)

  stop = layout.stops[place]
  var problems = walking_problems(layout, place) + standing_problems(layout.obstacles, stop)
  if place > 0
      and not problems.any(problem => problem.is_fault())
      and screens(layout.obstacles, stop).first() is some(index) {
    problems.push(:hidden_by(index))
  }

  problems
}

spec fn is_about_standing(problem: Problem) -> Bool {
  problem is :sign_on_obstacle(_) | :cone_on_obstacle(_)
}

// Every problem but that of standing on an obstacle, or being hidden by one.
fn walking_problems(layout: Layout, place: Size) -> List<Problem> {
  claim is_dog_looked_after(layout, place, result)
  claim is_fence_flagged(layout.ring, layout.stops[place], result)
  claim are_decoys_flagged(layout.stops, place, result)
  claim is_spacing_flagged(layout.ring, place, layout.stops[place], result)
  claim is_overlap_flagged(layout.props, place, result)
  claim every problem in result {
    not is_about_standing(problem) and problem is not :hidden_by(_)
  }

  claim result.has(:at_an_angle)
    == (layout.stops[place].sign.facing.angle_to(layout.stops[place].arrival) == 3)
  claim result.has(:off_course) == not layout.stops[place].is_on_course
  claim result.has(:faces_away)
    == (layout.stops[place].sign.facing.angle_to(layout.stops[place].arrival) <= 2)

  stop = layout.stops[place]
  var problems = List<Problem>()
  if not stop.is_on_course { problems.push(:off_course) }

  askew = stop.sign.facing.angle_to(stop.arrival.opposite())
  if askew > 0 {
    problems.push(if askew == 1 { :at_an_angle } else { :faces_away })
  }

  if place > 0 and stop.from.is_nearer_than(shortest_walk, stop.sign.at) {
    problems.push(:too_close)
  }

  if not layout.ring.holds(stop.stand()) { problems.push(:sign_outside) }
  if stop.cones().any(cone => not layout.ring.holds(cone)) { problems.push(:cones_outside) }
  if clashes(layout.props, place).first() is some(other) { problems.push(:on_top_of(other)) }

  squeeze = dog_room.tightest(layout, place)
  if squeeze is some(pinch) { problems.push(:dog_squeezed(pinch)) }
  if squeeze?.culprit != :fence and is_near_fence(layout.ring, stop) { problems.push(:near_fence) }

  for decoy in decoys.after(layout.stops, place) { problems.push(:decoy_ahead(decoy)) }

  problems
}

fn standing_problems(obstacles: [Obstacle], stop: Stop) -> List<Problem> {
  claim is_standing_flagged(obstacles, stop, result)
  claim every problem in result { is_about_standing(problem) }

  (stand, cones) = (stop.stand(), stop.cones())
  under_sign = obstacles.find_where(it => it.area().surrounds(stand))
  under_cone = obstacles.find_where(it => cones.any(cone => it.area().surrounds(cone)))

  var problems = List<Problem>()
  if under_sign is some(index) { problems.push(:sign_on_obstacle(index)) }
  if under_cone is some(index) { problems.push(:cone_on_obstacle(index)) }
  problems
}

// Finds the obstacles that are between the end of the last exercise and where this sign stands.
pub fn screens(obstacles: [Obstacle], stop: Stop) -> List<Size> {
  claim every index: Size {
    result.has(index) == (index < obstacles.size and blocks_the_view(obstacles[index], stop))
  }

  stand = stop.stand()
  var found = List<Size>()
  for index, obstacle in obstacles {
    if obstacle.area().is_crossed(stop.from, stand) { found.push(index) }
  }

  found
}

// Start and Finish may be in a gateway.
pub fn is_near_fence(ring: Ring, stop: Stop) -> Bool {
  claim result == (stop.sign.exercise.family != :ends and not keeps_off_the_fence(ring, stop))

  if stop.sign.exercise.family == :ends { return false }
  (least, east, south) =
    (F64(fence_room), F64(ring.width - fence_room), F64(ring.length - fence_room))
  not trail.through(stop).all(dot => least <= dot.x <= east and least <= dot.y <= south)
}

// Finds the earlier signs and cones that are already where this sign or one of its cones goes.
pub fn clashes(props: [Prop], place: Size) -> List<Culprit> {
  claim every culprit: Culprit {
    result.has(culprit)
      == any other in props { other.culprit == culprit and covers(props, place, other) }
  }

  own = props.filter(prop => prop.owner == place)
  var found = List<Culprit>()
  for other in props {
    if other.owner < place
        and own.any(prop => prop.at.is_nearer_than(footprint, other.at))
        and not found.has(other.culprit) {
      found.push(other.culprit)
    }
  }

  found
}
