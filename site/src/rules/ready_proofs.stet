// Proves that a sign with nothing listed has no problem that wasn't accepted by name. These go by
// what's on the floor, and not by what the checks report.
import ./acceptance { review }
import ./acceptance_rule {
  are_hidings_in_sight, is_brought_out, is_in_sight, is_set_aside, is_shared_out,
}
import ./checks { check }
import ./checks_rule { blocks_the_view, is_dog_looked_after, is_on_top_of, is_overlap_flagged }
import ./course { Course }
import ./dog_room_rule { is_in_the_detour, is_in_the_way }
import ./gist { Gist }
import ./layout { Culprit, Layout, Prop }
import ./route { follow }
import ./unseen { faults_behind, has_squeeze_by }
import ./verdict { Problem, Verdict }

spec fn takes_room(layout: Layout, place: Size, culprit: Culprit) -> Bool {
  is_in_the_way(layout, place, culprit) or is_in_the_detour(layout, place, culprit)
}

pub proof fn whatever_takes_room_was_accepted(course: Course, place: Size, culprit: Culprit) {
  spec layout = Layout.of(course)

  require place < course.signs.size and takes_room(layout, place, culprit)

  claim if review(course) returns seen and not seen.listed[place].has_fault() {
    has_squeeze_by(seen.accepted[place].problems, culprit) and culprit is not :obstacle(_)
  }

  if review(course) returns seen and not seen.listed[place].has_fault() {
    (found, listed, accepted) =
      (check(Layout.of(course))[place], seen.listed[place], seen.accepted[place])
    unlisted_faults_are_accepted(layout, course.accepted, place, found, listed, accepted)
    squeeze_is_accepted(layout, course.accepted, place, found, accepted.problems, culprit)
  }
}

pub proof fn whatever_overlaps_was_accepted(course: Course, place: Size, other: Prop) {
  spec layout = Layout.of(course)

  require place < course.signs.size
    and layout.props.has(other)
    and is_on_top_of(layout.props, place, other)

  claim if review(course) returns seen and not seen.listed[place].has_fault() {
    seen.accepted[place].problems.has(:on_top_of(other.culprit))
  }

  if review(course) returns seen and not seen.listed[place].has_fault() {
    (found, listed, accepted) =
      (check(Layout.of(course))[place], seen.listed[place], seen.accepted[place])
    unlisted_faults_are_accepted(layout, course.accepted, place, found, listed, accepted)
    overlap_is_accepted(layout, course.accepted, place, found, accepted.problems, other)
  }
}

pub proof fn whatever_hides_was_accepted(course: Course, place: Size, index: Size) {
  require 0 < place < course.signs.size and index < course.obstacles.size
  require blocks_the_view(course.obstacles[index], follow(course)[place])
  claim if review(course) returns seen and seen.listed[place].problems.is_empty() {
    seen.accepted[place].problems.has(:hidden_by(index))
  }

  if review(course) returns seen and seen.listed[place].problems.is_empty() {
    (found, listed, accepted) =
      (check(Layout.of(course))[place], seen.listed[place], seen.accepted[place])
    hiding_is_accepted(Layout.of(course), course.accepted, place, found, listed, accepted, index)
  }
}

// Each fault that the checks find is among these, and so is all that's behind it.
spec fn has_every_fault(
  layout: Layout,
  acceptances: [Gist],
  place: Size,
  found: Verdict,
  accepted: [Problem],
) -> Bool {
  opaque

  are_all_there = every finding in found.problems {
    if finding.is_fault() {
      accepted.has(finding)
        and faults_behind(layout, place, finding) returns _
        and every problem in faults_behind(layout, place, finding) { accepted.has(problem) }
    }
  }

  are_all_there and every problem in accepted { is_set_aside(layout, acceptances, place, problem) }
}

proof fn unlisted_faults_are_accepted(
  layout: Layout,
  acceptances: [Gist],
  place: Size,
  found: Verdict,
  listed: Verdict,
  accepted: Verdict,
) {
  require is_shared_out(layout, acceptances, place, found, listed, accepted)
    and not listed.has_fault()
  claim has_every_fault(layout, acceptances, place, found, accepted.problems)

  prove every finding in found.problems {
    if finding.is_fault() {
      every problem in faults_behind(layout, place, finding) {
        is_brought_out(layout, acceptances, place, found, problem)
          and is_in_sight(layout, acceptances, place, found, problem)
          and problem.is_fault()
      }
    }
  }
}

proof fn squeeze_is_accepted(
  layout: Layout,
  acceptances: [Gist],
  place: Size,
  found: Verdict,
  accepted: [Problem],
  culprit: Culprit,
) {
  require layout.stops.get(place) == found.stop
    and has_every_fault(layout, acceptances, place, found, accepted)
  require is_dog_looked_after(layout, place, found.problems)
  require found.problems.has(:off_course) == not found.stop.is_on_course
  require takes_room(layout, place, culprit)
  claim has_squeeze_by(accepted, culprit) and culprit is not :obstacle(_)

  if is_in_the_way(layout, place, culprit) {
    prove has_squeeze_by(accepted, culprit)
  } else {
    prove found.problems.has(:off_course)
    prove has_squeeze_by(faults_behind(layout, place, :off_course), culprit)
    prove has_squeeze_by(accepted, culprit)
  }
}

proof fn overlap_is_accepted(
  layout: Layout,
  acceptances: [Gist],
  place: Size,
  found: Verdict,
  accepted: [Problem],
  other: Prop,
) {
  require has_every_fault(layout, acceptances, place, found, accepted)
  require is_overlap_flagged(layout.props, place, found.problems)
  require layout.props.has(other) and is_on_top_of(layout.props, place, other)
  claim accepted.has(:on_top_of(other.culprit))

  prove any finding in found.problems { finding is :on_top_of(_) }
}

proof fn hiding_is_accepted(
  layout: Layout,
  acceptances: [Gist],
  place: Size,
  found: Verdict,
  listed: Verdict,
  accepted: Verdict,
  index: Size,
) {
  require is_shared_out(layout, acceptances, place, found, listed, accepted)
    and listed.problems.is_empty()
  require place > 0
    and index < layout.obstacles.size
    and blocks_the_view(layout.obstacles[index], found.stop)
  claim accepted.problems.has(:hidden_by(index))
}
