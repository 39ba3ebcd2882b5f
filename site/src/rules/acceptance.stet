// Sets aside the findings that the instructor has accepted. The checks know nothing of this, so
// accepting one finding can't change another.
import ./checks { Problem, Verdict, check }
import ./course { Course, differs_only_in_acceptances }
import ./dog_room { Stretch }
import ./dog_room_rule { obstructs }
import ./gist { Gist }
import ./obstacle { Obstacle }
import ./route { Stop }

// What keeps a finding from being accepted. A sign that faces away is always flagged, and no course
// is ready while the handler is too near a fence, or an obstacle is in the way.
pub type Bar = facing | fence | obstacle(index: Size)

pub spec fn is_unobstructed(obstacles: [Obstacle], stretch: Stretch) -> Bool {
  opaque

  every index: Size { not obstructs(:obstacle(index), obstacles, stretch) }
}

pub spec fn may_be_accepted(course: Course, stop: Stop, problem: Problem) -> Bool {
  opaque

  is_off_the_fence =
    stop.sign.exercise.family == :ends or checks.keeps_off_the_fence(course.ring, stop)
  walk = Stretch { from: stop.from, to: stop.sign.at, heading: stop.arrival }
  match problem {
    :faces_away | :near_fence | :sign_on_obstacle(_) | :cone_on_obstacle(_) => false
    :dog_squeezed(pinch) => pinch.culprit is not :obstacle(_)
      and (pinch.culprit != :fence or is_off_the_fence)
      and is_unobstructed(course.obstacles, dog_room.approach(stop))
      and every stretch in dog_room.workings(stop) { is_unobstructed(course.obstacles, stretch) }
    :off_course => is_unobstructed(course.obstacles, walk)
    else => true
  }
}

pub fn bar_to(course: Course, stop: Stop, problem: Problem) -> Bar? {
  claim (result is none) == may_be_accepted(course, stop, problem)

  match problem {
    :faces_away => :facing
    :near_fence => :fence
    :sign_on_obstacle(index) | :cone_on_obstacle(index) => :obstacle(index)

    // The dog's finding stands in for the handler's at the fence, and for every wider squeeze.
    :dog_squeezed(pinch) => {
      if pinch.culprit is :obstacle(index) { return :obstacle(index) }
      if pinch.culprit == :fence and checks.is_near_fence(course.ring, stop) { return :fence }
      stretches = [dog_room.approach(stop)] + dog_room.workings(stop)
      :obstacle(try dog_room.obstacle_along(course.obstacles, stretches))
    }

    // The checks don't measure this walk, so nothing else would tell of an obstacle beside it.
    :off_course => {
      walk = Stretch { from: stop.from, to: stop.sign.at, heading: stop.arrival }
      :obstacle(try dog_room.obstacle_along(course.obstacles, [walk]))
    }
    else => none
  }
}

// Each has a verdict for every sign. Only `listed` is counted, marked and printed.
pub data Review { listed: List<Verdict>, accepted: List<Verdict> }

spec fn is_set_aside(course: Course, found: [Verdict], place: Size, problem: Problem) -> Bool {
  opaque

  gist.of(found, course.obstacles, place, problem) returns _
    and course.accepted.has(gist.of(found, course.obstacles, place, problem))
    and may_be_accepted(course, found[place].stop, problem)
}

// Each of a sign's findings is in just one of the two, and is listed unless it's been accepted and
// nothing bars that.
pub spec fn is_shared_out(
  course: Course,
  found: [Verdict],
  place: Size,
  listed: Verdict,
  accepted: Verdict,
) -> Bool {
  opaque

  listed.stop == found[place].stop
    and accepted.stop == found[place].stop
    and every problem: Problem {
      is_there = found[place].problems.has(problem)
      is_aside = is_there and is_set_aside(course, found, place, problem)
      accepted.problems.has(problem) == is_aside
        and listed.problems.has(problem) == (is_there and not is_aside)
    }
}

pub fn review(course: Course) -> Review {
  claim result.listed.size == course.signs.size and result.accepted.size == course.signs.size
  claim every place, listed in result.listed {
    is_shared_out(course, check(course), place, listed, result.accepted[place])
  }

  (found, meant) = (check(course), Set.of(course.accepted))
  shares = List.filled_by(found.size, place => share_out(course, meant, found, place))
  Review { listed: shares.map(it => it.0), accepted: shares.map(it => it.1) }
}

// `meant` has the course's acceptances, as a set that's quick to look in.
fn share_out(
  course: Course,
  meant: Set<Gist>,
  found: [Verdict],
  place: Size,
) -> (Verdict, Verdict) {
  proved require every any_gist: Gist { meant.has(any_gist) == course.accepted.has(any_gist) }
  claim is_shared_out(course, found, place, result.0, result.1)

  Verdict { stop, problems } = found[place]
  aside = problems.filter(problem => {
    not meant.is_empty()
      and meant.has(gist.of(found, course.obstacles, place, problem))
      and bar_to(course, stop, problem) is none
  })

  (
    Verdict { stop, problems: problems.filter(it => not aside.has(it)) },
    Verdict { stop, problems: aside },
  )
}

spec fn is_found(course: Course, meant: Gist) -> Bool {
  found = check(course)
  any place in 0..found.size { is_found_at(found, course.obstacles, place, meant) }
}

spec fn is_found_at(found: [Verdict], obstacles: [Obstacle], place: Size, meant: Gist) -> Bool {
  opaque

  any problem in found[place].problems { gist.of(found, obstacles, place, problem) == meant }
}

// Ends each acceptance whose finding has changed or gone, so that no later edit can bring it back.
pub fn drop_lapsed(edit course: Course) {
  claim differs_only_in_acceptances(course, old course)
  claim every meant: Gist {
    course.accepted.has(meant) == ((old course.accepted).has(meant) and is_found(old course, meant))
  }

  if course.accepted.is_empty() { return }
  course.keep_accepted(all_gists(check(course), course.obstacles))
}

fn all_gists(found: [Verdict], obstacles: [Obstacle]) -> Set<Gist> {
  claim every meant: Gist {
    result.has(meant) == any place in 0..found.size { is_found_at(found, obstacles, place, meant) }
  }

  var all = Set<Gist>()
  for place, verdict in found {
    invariant every meant: Gist {
      all.has(meant) == any earlier in 0..place { is_found_at(found, obstacles, earlier, meant) }
    }

    all.extend(verdict.problems.map(problem => gist.of(found, obstacles, place, problem)))
  }

  all
}
