// Proves that accepting hides no other finding, and nothing that a course must never be ready with.
import ./acceptance { review }
import ./acceptance_rule { is_shared_out, is_unobstructed, may_be_accepted }
import ./checks { check }
import ./checks_rule {
  is_dog_looked_after, is_fence_flagged, is_standing_flagged, keeps_off_the_fence,
}
import ./course { Course, differs_only_in_acceptances }
import ./layout { Layout }
import ./dog_room_rule { is_in_the_way, obstructs }
import ./gist { Gist }
import ./obstacle_proofs { is_clear_of }
import ./team_way { Stretch, approach, workings }
import ./verdict { Problem, Verdict }

pub proof fn sign_that_faces_away_is_listed(course: Course, place: Size) {
  require place < course.signs.size
  claim if review(course) returns seen {
    stop = seen.listed[place].stop
    seen.listed[place].problems.has(:faces_away) == (stop.sign.facing.angle_to(stop.arrival) <= 2)
  }

  if review(course) returns seen {
    (found, listed, accepted) =
      (check(Layout.of(course))[place], seen.listed[place], seen.accepted[place])
    facing_away_stays_as_found(Layout.of(course), course.accepted, place, found, listed, accepted)
  }
}

pub proof fn sign_with_no_listed_fault_is_off_the_fence(course: Course, place: Size) {
  require course.is_numbered(place)
  claim if review(course) returns seen and not seen.listed[place].has_fault() {
    keeps_off_the_fence(course.ring, seen.listed[place].stop)
  }

  if review(course) returns seen and not seen.listed[place].has_fault() {
    unlisted_faults_are_acceptable(
      Layout.of(course),
      course.accepted,
      place,
      check(Layout.of(course))[place],
      seen.listed[place],
      seen.accepted[place],
    )
    acceptable_sign_is_off_the_fence(Layout.of(course), place, check(Layout.of(course))[place])
  }
}

pub proof fn sign_with_no_listed_fault_is_clear_of_obstacles(
  course: Course,
  place: Size,
  index: Size,
) {
  require place < course.signs.size and index < course.obstacles.size
  claim if review(course) returns seen and not seen.listed[place].has_fault() {
    is_clear_of(course.obstacles[index].area(), seen.listed[place].stop)
  }

  if review(course) returns seen and not seen.listed[place].has_fault() {
    unlisted_faults_are_acceptable(
      Layout.of(course),
      course.accepted,
      place,
      check(Layout.of(course))[place],
      seen.listed[place],
      seen.accepted[place],
    )
    acceptable_sign_is_clear(Layout.of(course), place, check(Layout.of(course))[place], index)
  }
}

pub proof fn checks_ignore_acceptances(before: Course, after: Course, place: Size) {
  require differs_only_in_acceptances(after, before) and place < before.signs.size
  claim if check(Layout.of(before)) returns was and check(Layout.of(after)) returns now {
    now[place] == was[place]
  }
}

// So accepting one can't take away another. No two of a sign's squeezes say the same.
pub proof fn no_two_findings_share_a_gist(course: Course, a: (Size, Problem), b: (Size, Problem)) {
  claim if gist.of(Layout.of(course), a.0, a.1) returns first
      and gist.of(Layout.of(course), b.0, b.1) returns second
      and first == second {
    a.0 == b.0 and (a.1 == b.1 or (a.1 is :dog_squeezed(_) and b.1 is :dog_squeezed(_)))
  }
}

proof fn facing_away_stays_as_found(
  layout: Layout,
  acceptances: [Gist],
  place: Size,
  found: Verdict,
  listed: Verdict,
  accepted: Verdict,
) {
  require is_shared_out(layout, acceptances, place, found, listed, accepted)
  claim listed.stop == found.stop
    and listed.problems.has(:faces_away) == found.problems.has(:faces_away)
}

spec fn are_faults_acceptable(layout: Layout, place: Size, verdict: Verdict) -> Bool {
  opaque

  every problem in verdict.problems {
    if problem.is_fault() { may_be_accepted(layout, place, problem) }
  }
}

proof fn unlisted_faults_are_acceptable(
  layout: Layout,
  acceptances: [Gist],
  place: Size,
  found: Verdict,
  listed: Verdict,
  accepted: Verdict,
) {
  require layout.stops.get(place) == found.stop and not listed.has_fault()
  require is_shared_out(layout, acceptances, place, found, listed, accepted)
  claim listed.stop == found.stop and are_faults_acceptable(layout, place, found)
}

proof fn acceptable_sign_is_off_the_fence(layout: Layout, place: Size, verdict: Verdict) {
  require layout.stops.get(place) == verdict.stop
  require verdict.stop.sign.exercise.family != :ends
    and are_faults_acceptable(layout, place, verdict)
  require is_fence_flagged(layout.ring, verdict.stop, verdict.problems)
  claim keeps_off_the_fence(layout.ring, verdict.stop)
}

proof fn acceptable_sign_is_clear(layout: Layout, place: Size, verdict: Verdict, index: Size) {
  spec obstacles = layout.obstacles
  spec stop = verdict.stop
  spec walk = Stretch { from: stop.from, to: stop.sign.at, heading: stop.arrival }

  require layout.stops.get(place) == stop
  require index < obstacles.size and are_faults_acceptable(layout, place, verdict)
  require verdict.problems.has(:off_course) == not stop.is_on_course
  require is_dog_looked_after(layout, place, verdict.problems)
  require is_standing_flagged(obstacles, stop, verdict.problems)

  claim is_clear_of(obstacles[index].area(), stop)

  // Either the dog has no finding, or that one may be accepted.
  prove not is_in_the_way(layout, place, :obstacle(index))
    or (is_unobstructed(obstacles, approach(stop))
      and every stretch in workings(stop) { is_unobstructed(obstacles, stretch) })
  prove every stretch in workings(stop) { not obstructs(:obstacle(index), obstacles, stretch) }
  prove not obstructs(:obstacle(index), obstacles, walk)
}
