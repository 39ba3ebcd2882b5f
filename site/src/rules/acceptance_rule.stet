// Which findings are listed, and which are set aside. acceptance.stet is proved to follow this.
//
// A finding is *found* by the checks, or *brought out* by accepting one that it was behind. Either
// way it's then *in sight*, and is either *listed* or *set aside*, which the page calls accepted.
import ./checks { check }
import ./checks_rule { keeps_off_the_fence }
import ./dog_room_rule { obstructs }
import ./gist { Gist }
import ./layout { Layout }
import ./obstacle { Obstacle }
import ./team_way { Stretch, approach, workings }
import ./unseen
import ./verdict { Problem, Verdict }

pub spec fn is_unobstructed(obstacles: [Obstacle], stretch: Stretch) -> Bool {
  opaque

  every index: Size { not obstructs(:obstacle(index), obstacles, stretch) }
}

pub spec fn may_be_accepted(layout: Layout, place: Size, problem: Problem) -> Bool {
  opaque

  stop = layout.stops[place]
  is_off_the_fence = stop.sign.exercise.family == :ends or keeps_off_the_fence(layout.ring, stop)
  walk = Stretch { from: stop.from, to: stop.sign.at, heading: stop.arrival }
  match problem {
    :faces_away | :near_fence | :sign_on_obstacle(_) | :cone_on_obstacle(_) => false
    :dog_squeezed(pinch) => pinch.culprit is not :obstacle(_)
      and (pinch.culprit != :fence or is_off_the_fence)
      and is_unobstructed(layout.obstacles, approach(stop))
      and every stretch in workings(stop) { is_unobstructed(layout.obstacles, stretch) }
    :off_course => is_unobstructed(layout.obstacles, walk)
    else => true
  }
}

pub spec fn is_set_aside(
  layout: Layout,
  acceptances: [Gist],
  place: Size,
  problem: Problem,
) -> Bool {
  opaque

  gist.of(layout, place, problem) returns _
    and acceptances.has(gist.of(layout, place, problem))
    and may_be_accepted(layout, place, problem)
}

// A proof can use what `faults_behind` claims only where that's known to return.
pub spec fn faults_behind_returns(
  layout: Layout,
  acceptances: [Gist],
  place: Size,
  found: Verdict,
) -> Bool {
  opaque

  every finding in found.problems {
    if is_set_aside(layout, acceptances, place, finding) {
      unseen.faults_behind(layout, place, finding) returns _
    }
  }
}

pub spec fn is_brought_out(
  layout: Layout,
  acceptances: [Gist],
  place: Size,
  found: Verdict,
  problem: Problem,
) -> Bool {
  opaque

  any finding in found.problems {
    is_set_aside(layout, acceptances, place, finding)
      and unseen.faults_behind(layout, place, finding).has(problem)
  }
}

pub spec fn are_hidings_in_sight(
  layout: Layout,
  acceptances: [Gist],
  place: Size,
  found: Verdict,
) -> Bool {
  opaque

  every other: Problem {
    if (found.problems.has(other) or is_brought_out(layout, acceptances, place, found, other))
        and unseen.keeps_hidings_out_of_sight(other) {
      is_set_aside(layout, acceptances, place, other)
    }
  }
}

// A sign's findings are those that the checks find, the faults behind any that's set aside, and
// once no fault or hiding is listed, the other ways in which it's hidden.
pub spec fn is_in_sight(
  layout: Layout,
  acceptances: [Gist],
  place: Size,
  found: Verdict,
  problem: Problem,
) -> Bool {
  opaque

  found.problems.has(problem)
    or is_brought_out(layout, acceptances, place, found, problem)
    or (are_hidings_in_sight(layout, acceptances, place, found)
      and unseen.hidings(layout, place, found).has(problem))
}

// Each of a sign's findings is in just one of the two, and is listed unless it's been accepted and
// nothing bars that.
pub spec fn is_shared_out(
  layout: Layout,
  acceptances: [Gist],
  place: Size,
  found: Verdict,
  listed: Verdict,
  accepted: Verdict,
) -> Bool {
  opaque

  is_each_in_one = every problem: Problem {
    is_seen = is_in_sight(layout, acceptances, place, found, problem)
    is_aside = is_seen and is_set_aside(layout, acceptances, place, problem)
    accepted.problems.has(problem) == is_aside
      and listed.problems.has(problem) == (is_seen and not is_aside)
  }

  listed.stop == found.stop
    and accepted.stop == found.stop
    and is_each_in_one
    and faults_behind_returns(layout, acceptances, place, found)
    and (not are_hidings_in_sight(layout, acceptances, place, found)
      or unseen.hidings(layout, place, found) returns _)
}

// Whether a course has a finding with this gist, in sight or not.
pub spec fn has_finding_that_says(layout: Layout, meant: Gist) -> Bool {
  found = check(layout)
  any place in 0..found.size {
    sign_has_finding_that_says(layout, place, found[place], meant)
  }
}

pub spec fn sign_has_finding_that_says(
  layout: Layout,
  place: Size,
  found: Verdict,
  meant: Gist,
) -> Bool {
  opaque

  any problem in unseen.everything(layout, place, found) {
    gist.of(layout, place, problem) == meant
  }
}
