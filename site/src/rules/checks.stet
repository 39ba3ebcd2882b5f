// Finds what's wrong at each sign. Of a sign's squeezes, its overlaps and the obstacles that hide
// it, this reports one each. unseen.stet finds the rest, which accepting brings out.
import ./checks_rule {
  are_decoys_flagged, blocks_the_view, is_dog_looked_after, is_fence_flagged, is_heading_flagged,
  is_hiding_flagged, is_on_top_of, is_overlap_flagged, is_spacing_flagged, is_standing_flagged,
  keeps_off_the_fence,
}
import ./course { Course }
import ./decoys
import ./dog_room
import ./geometry { foot }
import ./layout { Culprit, Layout, Prop }
import ./obstacle { Obstacle }
import ./ring { Ring }
import ./route { Stop }
import ./trail
import ./verdict { Problem, Verdict }

// A team needs this far to settle into heel between two exercises.
pub const shortest_walk = 6 * foot

// The handler keeps this far from every fence, except at Start and Finish.
pub const fence_room = 1 * foot

// Two things that are nearer than this can't both be put down.
pub const footprint = 18

// Returns a verdict for each sign, in order.
pub fn check(layout: Layout) -> List<Verdict> {
  claim result.size == layout.stops.size
  claim every place, verdict in result { verdict.stop == layout.stops[place] }

  // A sign is flagged exactly when it's off course, faces away or is at an angle.
  claim every verdict in result { is_heading_flagged(verdict.stop, verdict.problems) }

  // A squeeze is flagged exactly when the fence, a sign, a cone or an obstacle is in the dog's way,
  // and it names one that is.
  claim every place, verdict in result { is_dog_looked_after(layout, place, verdict.problems) }

  // No numbered sign takes the handler within 1 ft of a fence without a fault.
  claim every verdict in result {
    if verdict.stop.sign.exercise.family != :ends
        and not keeps_off_the_fence(layout.ring, verdict.stop) {
      verdict.has_fault()
    }
  }

  // That has a finding of its own, unless the dog's names the fence. No other sign gets one.
  claim every verdict in result {
    is_fence_flagged(layout.ring, verdict.stop, verdict.problems)
  }

  // Every tempting sign is flagged, and no other is.
  claim every place, verdict in result { are_decoys_flagged(layout.stops, place, verdict.problems) }

  // So is every walk of under 6 ft, and everything that's outside the ring or on top of another.
  claim every place, verdict in result {
    is_spacing_flagged(layout.ring, place, verdict.stop, verdict.problems)
  }

  claim every place, verdict in result { is_overlap_flagged(layout.props, place, verdict.problems) }

  // A sign or a cone is flagged exactly when it's inside an obstacle, and such a one is named.
  claim every verdict in result {
    is_standing_flagged(layout.obstacles, verdict.stop, verdict.problems)
  }

  // A sign after Start that has no fault is flagged exactly when an obstacle hides it.
  claim every place, verdict in result {
    is_hiding_flagged(layout.obstacles, place, verdict.stop, verdict.problems)
  }

  List.filled_by(layout.stops.size, place => verdict_at(layout, place))
}

// The problems are in the order that the page lists them.
pub fn verdict_at(layout: Layout, place: Size) -> Verdict {
  claim result.stop == layout.stops[place] and is_heading_flagged(result.stop, result.problems)
  claim is_spacing_flagged(layout.ring, place, result.stop, result.problems)
  claim is_overlap_flagged(layout.props, place, result.problems)
  claim is_dog_looked_after(layout, place, result.problems)
  claim is_fence_flagged(layout.ring, result.stop, result.problems)
  claim are_decoys_flagged(layout.stops, place, result.problems)
  claim is_standing_flagged(layout.obstacles, result.stop, result.problems)
  claim is_hiding_flagged(layout.obstacles, place, result.stop, result.problems)

  stop = layout.stops[place]
  var problems = heading_problems(stop)
  problems += spacing_problems(layout, place)
  problems += room_problems(layout, place)
  problems += decoy_problems(layout.stops, place)
  problems += standing_problems(layout.obstacles, stop)
  if place > 0
      and not problems.any(problem => problem.is_fault())
      and screens(layout.obstacles, stop).first() is some(index) {
    problems.push(:hidden_by(index))
  }

  Verdict { stop, problems }
}

// Whether the course leads to a sign, and whether the sign faces the handler.
fn heading_problems(stop: Stop) -> List<Problem> {
  claim is_heading_flagged(stop, result)
  claim every problem in result { problem is :off_course | :at_an_angle | :faces_away }

  var problems = List<Problem>()
  if not stop.is_on_course { problems.push(:off_course) }

  askew = stop.sign.facing.angle_to(stop.arrival.opposite())
  if askew > 0 {
    problems.push(if askew == 1 { :at_an_angle } else { :faces_away })
  }

  problems
}

// A short walk, and a sign or a cone that can't be put down where it belongs.
fn spacing_problems(layout: Layout, place: Size) -> List<Problem> {
  claim is_spacing_flagged(layout.ring, place, layout.stops[place], result)
  claim is_overlap_flagged(layout.props, place, result)
  claim every problem in result {
    problem is :too_close | :sign_outside | :cones_outside | :on_top_of(_)
  }

  stop = layout.stops[place]
  var problems = List<Problem>()
  if place > 0 and stop.from.is_nearer_than(shortest_walk, stop.sign.at) {
    problems.push(:too_close)
  }

  if not layout.ring.holds(stop.stand()) { problems.push(:sign_outside) }
  if stop.cones().any(cone => not layout.ring.holds(cone)) { problems.push(:cones_outside) }
  if clashes(layout.props, place).first() is some(other) { problems.push(:on_top_of(other)) }
  problems
}

// The dog's room, and the handler's at the fence. The fence is named only once.
fn room_problems(layout: Layout, place: Size) -> List<Problem> {
  claim is_dog_looked_after(layout, place, result)
  claim is_fence_flagged(layout.ring, layout.stops[place], result)
  claim every problem in result { problem is :dog_squeezed(_) | :near_fence }

  var problems = List<Problem>()
  squeeze = dog_room.tightest(layout, place)
  if squeeze is some(pinch) { problems.push(:dog_squeezed(pinch)) }
  if squeeze?.culprit != :fence and is_near_fence(layout.ring, layout.stops[place]) {
    problems.push(:near_fence)
  }

  problems
}

fn decoy_problems(stops: [Stop], place: Size) -> List<Problem> {
  claim are_decoys_flagged(stops, place, result)
  claim every problem in result { problem is :decoy_ahead(_) }

  decoys.after(stops, place).map(decoy => Problem.decoy_ahead(decoy))
}

// A sign or a cone that's inside an obstacle.
fn standing_problems(obstacles: [Obstacle], stop: Stop) -> List<Problem> {
  claim is_standing_flagged(obstacles, stop, result)
  claim every problem in result { problem is :sign_on_obstacle(_) | :cone_on_obstacle(_) }

  (stand, cones) = (stop.stand(), stop.cones())
  under_sign = obstacles.find_where(it => it.area().surrounds(stand))
  under_cone = obstacles.find_where(it => cones.any(cone => it.area().surrounds(cone)))

  var problems = List<Problem>()
  if under_sign is some(index) { problems.push(:sign_on_obstacle(index)) }
  if under_cone is some(index) { problems.push(:cone_on_obstacle(index)) }
  problems
}

// Finds the obstacles that are between the end of the last exercise and where this sign stands.
pub fn screens(obstacles: [Obstacle], stop: Stop) -> List<Size> {
  claim every index: Size {
    result.has(index) == (index < obstacles.size and blocks_the_view(obstacles[index], stop))
  }

  stand = stop.stand()
  var found = List<Size>()
  for index, obstacle in obstacles {
    if obstacle.area().is_crossed(stop.from, stand) { found.push(index) }
  }

  found
}

// Start and Finish may be in a gateway.
pub fn is_near_fence(ring: Ring, stop: Stop) -> Bool {
  claim result == (stop.sign.exercise.family != :ends and not keeps_off_the_fence(ring, stop))

  if stop.sign.exercise.family == :ends { return false }
  (least, east, south) =
    (F64(fence_room), F64(ring.width - fence_room), F64(ring.length - fence_room))
  not trail.through(stop).all(dot => least <= dot.x <= east and least <= dot.y <= south)
}

// Finds the earlier signs and cones that are already where this sign or one of its cones goes.
pub fn clashes(props: [Prop], place: Size) -> List<Culprit> {
  claim every culprit: Culprit {
    result.has(culprit) == any other in props {
      other.culprit == culprit and is_on_top_of(props, place, other)
    }
  }

  own = props.filter(prop => prop.owner == place)
  var found = List<Culprit>()
  for other in props {
    if other.owner < place
        and own.any(prop => prop.at.is_nearer_than(footprint, other.at))
        and not found.has(other.culprit) {
      found.push(other.culprit)
    }
  }

  found
}

// How many red findings the checks find, which leaves out those that accepting has brought out.
pub spec fn found_fault_count(course: Course) -> Int {
  check(Layout.of(course)).sum(verdict => verdict.problems.count(problem => problem.is_fault()))
}

// Nobody walks up to the back or the edge of a sign that wasn't flagged.
pub proof fn sign_that_is_met_from_behind_is_flagged(course: Course, place: Size) {
  require place < course.signs.size
  claim if check(Layout.of(course)) returns verdicts
      and route.is_met_from_behind(verdicts[place].stop) {
    verdicts[place].problems.has(:faces_away)
  }
}
