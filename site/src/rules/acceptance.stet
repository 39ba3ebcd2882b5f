// Sets aside the findings that the instructor has accepted, and brings out what was behind them.
// The checks know nothing of this, so accepting one finding can't remove or reword another.
import ./acceptance_rule {
  are_hidings_in_sight, faults_behind_returns, has_finding_that_says, is_brought_out, is_set_aside,
  is_shared_out, may_be_accepted, sign_has_finding_that_says,
}
import ./checks { check }
import ./course { Course, differs_only_in_acceptances }
import ./dog_room
import ./gist { Gist }
import ./layout { Layout }
import ./team_way { approach, straight_walk, workings }
import ./unseen
import ./verdict { Problem, Verdict }

// Each list has a verdict for every sign. `found` is what the checks find. Only `listed` is
// counted, marked and printed.
pub data Review {
  layout: Layout,
  found: List<Verdict>,
  listed: List<Verdict>,
  accepted: List<Verdict>,
}

pub fn review(course: Course) -> Review {
  claim result.layout == Layout.of(course) and result.found == check(Layout.of(course))
  claim result.listed.size == course.signs.size and result.accepted.size == course.signs.size
  claim every place, listed in result.listed {
    is_shared_out(
      Layout.of(course),
      course.accepted,
      place,
      result.found[place],
      listed,
      result.accepted[place],
    )
  }

  layout = Layout.of(course)
  found = check(layout)
  shares =
    List.filled_by(found.size, place => share_out(layout, course.accepted, place, found[place]))
  Review { layout, found, listed: shares.map(it => it.0), accepted: shares.map(it => it.1) }
}

// Returns one sign's listed findings, and its accepted ones.
fn share_out(
  layout: Layout,
  acceptances: [Gist],
  place: Size,
  found: Verdict,
) -> (Verdict, Verdict) {
  claim is_shared_out(layout, acceptances, place, found, result.0, result.1)

  var problems = found.problems + brought_out(layout, acceptances, place, found)
  var aside = problems.filter(it => is_accepted(layout, acceptances, place, it))
  is_hiding_in_sight =
    problems.all(it => aside.has(it) or not unseen.keeps_hidings_out_of_sight(it))
  prove is_hiding_in_sight == are_hidings_in_sight(layout, acceptances, place, found)
  if is_hiding_in_sight {
    hidings = unseen.hidings(layout, place, found)
    problems += hidings
    aside += hidings.filter(it => is_accepted(layout, acceptances, place, it))
  }

  (
    Verdict { stop: found.stop, problems: problems.filter(it => not aside.has(it)) },
    Verdict { stop: found.stop, problems: aside },
  )
}

// The faults that are behind a sign's accepted findings.
pub fn brought_out(
  layout: Layout,
  acceptances: [Gist],
  place: Size,
  found: Verdict,
) -> List<Problem> {
  claim every problem: Problem {
    result.has(problem) == is_brought_out(layout, acceptances, place, found, problem)
  }

  claim faults_behind_returns(layout, acceptances, place, found)

  found.problems
    .filter(finding => is_accepted(layout, acceptances, place, finding))
    .flat_map(finding => unseen.faults_behind(layout, place, finding))
}

// An acceptance doesn't count while something bars it.
pub fn is_accepted(layout: Layout, acceptances: [Gist], place: Size, problem: Problem) -> Bool {
  claim result == is_set_aside(layout, acceptances, place, problem)

  not acceptances.is_empty()
    and acceptances.has(gist.of(layout, place, problem))
    and bar_to(layout, place, problem) is none
}

// What keeps a finding from being accepted. A sign that faces away is always flagged, and no course
// is ready while the handler is too near a fence, or an obstacle is in the way.
pub type Bar = facing | fence | obstacle(index: Size)

pub fn bar_to(layout: Layout, place: Size, problem: Problem) -> Bar? {
  claim (result is none) == may_be_accepted(layout, place, problem)

  stop = layout.stops[place]
  match problem {
    :faces_away => :facing
    :near_fence => :fence
    :sign_on_obstacle(index) | :cone_on_obstacle(index) => :obstacle(index)

    // The dog's finding stands in for the handler's at the fence, and for every wider squeeze.
    :dog_squeezed(pinch) => {
      if pinch.culprit is :obstacle(index) { return :obstacle(index) }
      if pinch.culprit == :fence and checks.is_near_fence(layout.ring, stop) { return :fence }
      stretches = [approach(stop)] + workings(stop)
      :obstacle(try dog_room.obstacle_along(layout.obstacles, stretches))
    }

    // The checks don't measure this walk, so this finding stands in for an obstacle beside it.
    :off_course => :obstacle(try dog_room.obstacle_along(layout.obstacles, [straight_walk(stop)]))
    else => none
  }
}

// Ends each acceptance whose finding has changed or gone, so that no later edit can bring it back.
// One that's only out of sight is still there.
pub fn drop_lapsed(edit course: Course) {
  claim differs_only_in_acceptances(course, old course)
  claim every meant: Gist {
    course.accepted.has(meant)
      == ((old course.accepted).has(meant) and has_finding_that_says(Layout.of(old course), meant))
  }

  if course.accepted.is_empty() { return }
  layout = Layout.of(course)
  course.keep_accepted(all_gists(layout, check(layout)))
}

fn all_gists(layout: Layout, found: [Verdict]) -> Set<Gist> {
  claim every meant: Gist {
    result.has(meant) == any place in 0..found.size {
      sign_has_finding_that_says(layout, place, found[place], meant)
    }
  }

  var all = Set<Gist>()
  for place, verdict in found {
    invariant every meant: Gist {
      all.has(meant) == any earlier in 0..place {
        sign_has_finding_that_says(layout, earlier, found[earlier], meant)
      }
    }

    problems = unseen.everything(layout, place, verdict)
    all.extend(problems.map(problem => gist.of(layout, place, problem)))
  }

  all
}

// How many red findings are in sight, counting those that accepting has brought out.
pub spec fn listed_or_accepted_fault_count(course: Course) -> Int {
  seen = review(course)
  (seen.listed + seen.accepted).sum(verdict => verdict.problems.count(it => it.is_fault()))
}
