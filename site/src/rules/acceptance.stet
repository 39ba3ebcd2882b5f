// Sets aside the findings that the instructor has accepted. The checks know nothing of this, so
// accepting one finding can't change another.
import ./checks { Problem, Verdict, check }
import ./course { Course, differs_only_in_acceptances }
import ./dog_room { Stretch }
import ./gist { Gist }
import ./route { Stop }

// What keeps a finding from being accepted. A sign that faces away is always flagged, and no course
// is ready while the handler is too near a fence, or an obstacle is in the way.
pub type Bar = facing | fence | obstacle(index: Size)

pub fn bar_to(course: Course, stop: Stop, problem: Problem) -> Bar? {
  match problem {
    :faces_away => :facing
    :near_fence => :fence
    :sign_on_obstacle(index) | :cone_on_obstacle(index) => :obstacle(index)

    // The dog's finding stands in for the handler's at the fence, and for every wider squeeze.
    :dog_squeezed(pinch) => {
      if pinch.culprit is :obstacle(index) { return :obstacle(index) }
      if pinch.culprit == :fence and checks.is_near_fence(course.ring, stop) { return :fence }
      stretches = [dog_room.approach(stop)] + dog_room.workings(stop)
      :obstacle(try dog_room.obstacle_along(course.obstacles, stretches))
    }

    // The checks don't measure this walk, so nothing else would tell of an obstacle beside it.
    :off_course => {
      walk = Stretch { from: stop.from, to: stop.sign.at, heading: stop.arrival }
      :obstacle(try dog_room.obstacle_along(course.obstacles, [walk]))
    }
    else => none
  }
}

// Each has a verdict for every sign. Only `listed` is counted, marked and printed.
pub data Review { listed: List<Verdict>, accepted: List<Verdict> }

pub fn review(course: Course) -> Review {
  (found, meant) = (check(course), Set.of(course.accepted))
  var listed = List<Verdict>(), accepted = List<Verdict>()
  for place, verdict in found {
    aside = verdict.problems.filter(problem => {
      not meant.is_empty()
        and meant.has(gist.of(found, course.obstacles, place, problem))
        and bar_to(course, verdict.stop, problem) is none
    })

    listed.push(Verdict {
      stop: verdict.stop,
      problems: verdict.problems.filter(it => not aside.has(it)),
    })

    accepted.push(Verdict { stop: verdict.stop, problems: aside })
  }

  Review { listed, accepted }
}

// Ends each acceptance whose finding has changed or gone, so that no later edit can bring it back.
pub fn drop_lapsed(edit course: Course) {
  if course.accepted.is_empty() { return }

  found = check(course)
  var standing = Set<Gist>()
  for place, verdict in found {
    for problem in verdict.problems {
      standing.add(gist.of(found, course.obstacles, place, problem))
    }
  }

  course.keep_accepted(standing)
}
