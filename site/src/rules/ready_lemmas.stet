// The steps toward ready_proofs.stet's claims, each about one sign. Those about faults all go by
// way of `unlisted_faults_are_accepted`.
part of ready_proofs

// Each fault that the checks find is among these, and so is all that's behind it.
spec fn has_every_fault(
  layout: Layout,
  acceptances: [Gist],
  place: Size,
  found: Verdict,
  accepted: [Problem],
) -> Bool {
  opaque

  are_all_there = every finding in found.problems {
    if finding.is_fault() {
      accepted.has(finding)
        and faults_behind(layout, place, finding) returns _
        and every problem in faults_behind(layout, place, finding) { accepted.has(problem) }
    }
  }

  are_all_there and every problem in accepted { is_set_aside(layout, acceptances, place, problem) }
}

proof fn unlisted_faults_are_accepted(
  layout: Layout,
  acceptances: [Gist],
  place: Size,
  found: Verdict,
  listed: Verdict,
  accepted: Verdict,
) {
  require is_shared_out(layout, acceptances, place, found, listed, accepted)
    and not listed.has_fault()
  claim has_every_fault(layout, acceptances, place, found, accepted.problems)

  prove every finding in found.problems {
    if finding.is_fault() {
      every problem in faults_behind(layout, place, finding) {
        is_brought_out(layout, acceptances, place, found, problem)
          and is_in_sight(layout, acceptances, place, found, problem)
          and problem.is_fault()
      }
    }
  }
}

proof fn facing_away_stays_as_found(
  layout: Layout,
  acceptances: [Gist],
  place: Size,
  found: Verdict,
  listed: Verdict,
  accepted: Verdict,
) {
  require is_shared_out(layout, acceptances, place, found, listed, accepted)
  claim listed.stop == found.stop
    and listed.problems.has(:faces_away) == found.problems.has(:faces_away)
}

proof fn fence_is_kept_off(
  layout: Layout,
  acceptances: [Gist],
  place: Size,
  found: Verdict,
  accepted: [Problem],
) {
  require layout.stops.get(place) == found.stop
    and has_every_fault(layout, acceptances, place, found, accepted)
  require found.stop.sign.exercise.family != :ends
  require is_fence_flagged(layout.ring, found.stop, found.problems)
  claim keeps_off_the_fence(layout.ring, found.stop)
}

proof fn obstacle_is_clear(
  layout: Layout,
  acceptances: [Gist],
  place: Size,
  found: Verdict,
  accepted: [Problem],
  index: Size,
) {
  require layout.stops.get(place) == found.stop
    and has_every_fault(layout, acceptances, place, found, accepted)
  require index < layout.obstacles.size
    and found.problems.has(:off_course) == not found.stop.is_on_course
  require is_dog_looked_after(layout, place, found.problems)
  require is_standing_flagged(layout.obstacles, found.stop, found.problems)
  claim is_clear_of(layout.obstacles[index].area(), found.stop)
  claim not takes_room(layout, place, :obstacle(index))

  // Its squeeze would have been accepted, which none by an obstacle can be.
  if takes_room(layout, place, :obstacle(index)) {
    squeeze_is_accepted(layout, acceptances, place, found, accepted, :obstacle(index))
  }

  (obstacles, stop) = (layout.obstacles, found.stop)
  walk = Stretch { from: stop.from, to: stop.sign.at, heading: stop.arrival }
  prove not takes_room(layout, place, :obstacle(index))
  prove every stretch in workings(stop) { not obstructs(:obstacle(index), obstacles, stretch) }
  prove not obstructs(:obstacle(index), obstacles, walk)
}

proof fn squeeze_is_accepted(
  layout: Layout,
  acceptances: [Gist],
  place: Size,
  found: Verdict,
  accepted: [Problem],
  culprit: Culprit,
) {
  require layout.stops.get(place) == found.stop
    and has_every_fault(layout, acceptances, place, found, accepted)
  require is_dog_looked_after(layout, place, found.problems)
  require found.problems.has(:off_course) == not found.stop.is_on_course
  require takes_room(layout, place, culprit)
  claim has_squeeze_by(accepted, culprit)

  if not is_in_the_way(layout, place, culprit) {
    prove found.problems.has(:off_course)
    prove has_squeeze_by(faults_behind(layout, place, :off_course), culprit)
  }
}

proof fn overlap_is_accepted(
  layout: Layout,
  acceptances: [Gist],
  place: Size,
  found: Verdict,
  accepted: [Problem],
  other: Prop,
) {
  require has_every_fault(layout, acceptances, place, found, accepted)
  require is_overlap_flagged(layout.props, place, found.problems)
  require layout.props.has(other) and is_on_top_of(layout.props, place, other)
  claim accepted.has(:on_top_of(other.culprit))

  prove any finding in found.problems { finding is :on_top_of(_) }
}

proof fn hiding_is_accepted(
  layout: Layout,
  acceptances: [Gist],
  place: Size,
  found: Verdict,
  listed: Verdict,
  accepted: Verdict,
  index: Size,
) {
  require is_shared_out(layout, acceptances, place, found, listed, accepted)
    and listed.problems.is_empty()
  require place > 0
    and index < layout.obstacles.size
    and blocks_the_view(layout.obstacles[index], found.stop)
  claim accepted.problems.has(:hidden_by(index))
}
