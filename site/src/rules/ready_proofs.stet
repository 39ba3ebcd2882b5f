// Proves what "Ready to walk" promises, whatever has been accepted. These are the claims to rely
// on. They go by what's on the floor and what the page lists, and not by what the checks report.
import ./acceptance { review }
import ./acceptance_rule {
  are_hidings_in_sight, is_brought_out, is_in_sight, is_set_aside, is_shared_out,
}
import ./area { Area }
import ./checks_rule {
  blocks_the_view, is_dog_looked_after, is_fence_flagged, is_on_top_of, is_overlap_flagged,
  is_standing_flagged, keeps_off_the_fence,
}
import ./course { Course }
import ./dog_room_rule { is_in_lane, is_in_the_detour, is_in_the_way, obstructs }
import ./geometry { Point }
import ./gist { Gist }
import ./layout { Culprit, Layout, Prop }
import ./route { Stop, follow }
import ./team_way { Stretch, workings }
import ./unseen { faults_behind, has_squeeze_by }
import ./verdict { Problem, Verdict }

part ready_lemmas

// At a sign, or on the way to it, which for one that's off course takes in the turn onto the walk.
spec fn takes_room(layout: Layout, place: Size, culprit: Culprit) -> Bool {
  is_in_the_way(layout, place, culprit) or is_in_the_detour(layout, place, culprit)
}

// No point of the area is in the team's lane, on the whole walk to a sign or in its exercise, and
// neither the sign nor a cone stands inside it.
spec fn is_clear_of(area: Area, stop: Stop) -> Bool {
  opaque

  walk = Stretch { from: stop.from, to: stop.sign.at, heading: stop.arrival }
  is_out_of_lane = every point: Point {
    if area.holds(point) {
      not is_in_lane(point, walk)
        and every stretch in workings(stop) { not is_in_lane(point, stretch) }
    }
  }

  is_out_of_lane
    and not area.surrounds(stop.stand())
    and every cone in stop.cones() { not area.surrounds(cone) }
}

// No acceptance excuses a sign that faces away, a handler at the fence or an obstacle in the way.

pub proof fn sign_that_faces_away_is_listed(course: Course, place: Size) {
  require place < course.signs.size
  claim if review(course) returns seen {
    stop = seen.listed[place].stop
    seen.listed[place].problems.has(:faces_away) == (stop.sign.facing.angle_to(stop.arrival) <= 2)
  }

  if review(course) returns seen {
    (found, listed, accepted) = (seen.found[place], seen.listed[place], seen.accepted[place])
    facing_away_stays_as_found(seen.layout, course.accepted, place, found, listed, accepted)
  }
}

pub proof fn sign_with_no_listed_fault_is_off_the_fence(course: Course, place: Size) {
  require course.is_numbered(place)
  claim if review(course) returns seen and not seen.listed[place].has_fault() {
    keeps_off_the_fence(course.ring, seen.listed[place].stop)
  }

  if review(course) returns seen and not seen.listed[place].has_fault() {
    (found, listed, accepted) = (seen.found[place], seen.listed[place], seen.accepted[place])
    unlisted_faults_are_accepted(seen.layout, course.accepted, place, found, listed, accepted)
    fence_is_kept_off(seen.layout, course.accepted, place, found, accepted.problems)
  }
}

pub proof fn sign_with_no_listed_fault_is_clear_of_obstacles(
  course: Course,
  place: Size,
  index: Size,
) {
  spec layout = Layout.of(course)

  require place < course.signs.size and index < course.obstacles.size

  claim if review(course) returns seen and not seen.listed[place].has_fault() {
    is_clear_of(course.obstacles[index].area(), seen.listed[place].stop)
      and not takes_room(layout, place, :obstacle(index))
  }

  if review(course) returns seen and not seen.listed[place].has_fault() {
    (found, listed, accepted) = (seen.found[place], seen.listed[place], seen.accepted[place])
    unlisted_faults_are_accepted(layout, course.accepted, place, found, listed, accepted)
    obstacle_is_clear(layout, course.accepted, place, found, accepted.problems, index)
  }
}

// Any other squeeze, overlap or hiding has to have been accepted by name.

pub proof fn whatever_takes_room_was_accepted(course: Course, place: Size, culprit: Culprit) {
  spec layout = Layout.of(course)

  require place < course.signs.size and takes_room(layout, place, culprit)

  claim if review(course) returns seen and not seen.listed[place].has_fault() {
    has_squeeze_by(seen.accepted[place].problems, culprit)
  }

  if review(course) returns seen and not seen.listed[place].has_fault() {
    (found, listed, accepted) = (seen.found[place], seen.listed[place], seen.accepted[place])
    unlisted_faults_are_accepted(layout, course.accepted, place, found, listed, accepted)
    squeeze_is_accepted(layout, course.accepted, place, found, accepted.problems, culprit)
  }
}

pub proof fn whatever_overlaps_was_accepted(course: Course, place: Size, other: Prop) {
  spec layout = Layout.of(course)

  require place < course.signs.size
    and layout.props.has(other)
    and is_on_top_of(layout.props, place, other)

  claim if review(course) returns seen and not seen.listed[place].has_fault() {
    seen.accepted[place].problems.has(:on_top_of(other.culprit))
  }

  if review(course) returns seen and not seen.listed[place].has_fault() {
    (found, listed, accepted) = (seen.found[place], seen.listed[place], seen.accepted[place])
    unlisted_faults_are_accepted(layout, course.accepted, place, found, listed, accepted)
    overlap_is_accepted(layout, course.accepted, place, found, accepted.problems, other)
  }
}

pub proof fn whatever_hides_was_accepted(course: Course, place: Size, index: Size) {
  require 0 < place < course.signs.size and index < course.obstacles.size
  require blocks_the_view(course.obstacles[index], follow(course)[place])
  claim if review(course) returns seen and seen.listed[place].problems.is_empty() {
    seen.accepted[place].problems.has(:hidden_by(index))
  }

  if review(course) returns seen and seen.listed[place].problems.is_empty() {
    (found, listed, accepted) = (seen.found[place], seen.listed[place], seen.accepted[place])
    hiding_is_accepted(seen.layout, course.accepted, place, found, listed, accepted, index)
  }
}
