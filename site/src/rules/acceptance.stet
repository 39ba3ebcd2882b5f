// Sets aside the findings that the instructor has accepted, and brings out what was behind them.
// The checks know nothing of this, so accepting one finding can't remove or reword another.
import ./checks { check }
import ./checks_rule
import ./course { Course, differs_only_in_acceptances }
import ./dog_room
import ./dog_room_rule { obstructs }
import ./gist { Gist }
import ./layout { Layout }
import ./obstacle { Obstacle }
import ./team_way { Stretch, approach, straight_walk, workings }
import ./unseen
import ./verdict { Problem, Verdict }

// What keeps a finding from being accepted. A sign that faces away is always flagged, and no course
// is ready while the handler is too near a fence, or an obstacle is in the way.
pub type Bar = facing | fence | obstacle(index: Size)

pub spec fn is_unobstructed(obstacles: [Obstacle], stretch: Stretch) -> Bool {
  opaque

  every index: Size { not obstructs(:obstacle(index), obstacles, stretch) }
}

pub spec fn may_be_accepted(layout: Layout, place: Size, problem: Problem) -> Bool {
  opaque

  stop = layout.stops[place]
  is_off_the_fence =
    stop.sign.exercise.family == :ends or checks_rule.keeps_off_the_fence(layout.ring, stop)
  walk = Stretch { from: stop.from, to: stop.sign.at, heading: stop.arrival }
  match problem {
    :faces_away | :near_fence | :sign_on_obstacle(_) | :cone_on_obstacle(_) => false
    :dog_squeezed(pinch) => pinch.culprit is not :obstacle(_)
      and (pinch.culprit != :fence or is_off_the_fence)
      and is_unobstructed(layout.obstacles, approach(stop))
      and every stretch in workings(stop) { is_unobstructed(layout.obstacles, stretch) }
    :off_course => is_unobstructed(layout.obstacles, walk)
    else => true
  }
}

pub fn bar_to(layout: Layout, place: Size, problem: Problem) -> Bar? {
  claim (result is none) == may_be_accepted(layout, place, problem)

  stop = layout.stops[place]
  match problem {
    :faces_away => :facing
    :near_fence => :fence
    :sign_on_obstacle(index) | :cone_on_obstacle(index) => :obstacle(index)

    // The dog's finding stands in for the handler's at the fence, and for every wider squeeze.
    :dog_squeezed(pinch) => {
      if pinch.culprit is :obstacle(index) { return :obstacle(index) }
      if pinch.culprit == :fence and checks.is_near_fence(layout.ring, stop) { return :fence }
      stretches = [approach(stop)] + workings(stop)
      :obstacle(try dog_room.obstacle_along(layout.obstacles, stretches))
    }

    // The checks don't measure this walk, so this finding stands in for an obstacle beside it.
    :off_course => :obstacle(try dog_room.obstacle_along(layout.obstacles, [straight_walk(stop)]))
    else => none
  }
}

// Each list has a verdict for every sign. `found` is what the checks find. Only `listed` is
// counted, marked and printed.
pub data Review {
  layout: Layout,
  found: List<Verdict>,
  listed: List<Verdict>,
  accepted: List<Verdict>,
}

// How many red findings the page has for a course, whether they're listed or accepted.
pub spec fn shown_fault_count(course: Course) -> Int {
  seen = review(course)
  (seen.listed + seen.accepted).sum(verdict => verdict.problems.count(it => it.is_fault()))
}

pub spec fn is_set_aside(
  layout: Layout,
  acceptances: [Gist],
  place: Size,
  problem: Problem,
) -> Bool {
  opaque

  gist.of(layout, place, problem) returns _
    and acceptances.has(gist.of(layout, place, problem))
    and may_be_accepted(layout, place, problem)
}

// A proof can use what `faults_behind` claims only where that's known to return.
pub spec fn is_looked_behind(
  layout: Layout,
  acceptances: [Gist],
  place: Size,
  found: Verdict,
) -> Bool {
  opaque

  every cover in found.problems {
    if is_set_aside(layout, acceptances, place, cover) {
      unseen.faults_behind(layout, place, cover) returns _
    }
  }
}

pub spec fn is_brought_out(
  layout: Layout,
  acceptances: [Gist],
  place: Size,
  found: Verdict,
  problem: Problem,
) -> Bool {
  opaque

  any cover in found.problems {
    is_set_aside(layout, acceptances, place, cover)
      and unseen.faults_behind(layout, place, cover).has(problem)
  }
}

pub spec fn shows_hiding(layout: Layout, acceptances: [Gist], place: Size, found: Verdict) -> Bool {
  opaque

  every other: Problem {
    if (found.problems.has(other) or is_brought_out(layout, acceptances, place, found, other))
        and unseen.covers_hiding(other) {
      is_set_aside(layout, acceptances, place, other)
    }
  }
}

// A sign's findings are those that the checks find, the faults behind any that's set aside, and
// once nothing that's listed covers them, the ways in which it's hidden.
pub spec fn is_in_sight(
  layout: Layout,
  acceptances: [Gist],
  place: Size,
  found: Verdict,
  problem: Problem,
) -> Bool {
  opaque

  found.problems.has(problem)
    or is_brought_out(layout, acceptances, place, found, problem)
    or (shows_hiding(layout, acceptances, place, found)
      and unseen.hidings(layout, place, found).has(problem))
}

// Each of a sign's findings is in just one of the two, and is listed unless it's been accepted and
// nothing bars that.
pub spec fn is_shared_out(
  layout: Layout,
  acceptances: [Gist],
  place: Size,
  found: Verdict,
  listed: Verdict,
  accepted: Verdict,
) -> Bool {
  opaque

  is_each_in_one = every problem: Problem {
    is_seen = is_in_sight(layout, acceptances, place, found, problem)
    is_aside = is_seen and is_set_aside(layout, acceptances, place, problem)
    accepted.problems.has(problem) == is_aside
      and listed.problems.has(problem) == (is_seen and not is_aside)
  }

  listed.stop == found.stop
    and accepted.stop == found.stop
    and is_each_in_one
    and is_looked_behind(layout, acceptances, place, found)
    and (not shows_hiding(layout, acceptances, place, found)
      or unseen.hidings(layout, place, found) returns _)
}

pub fn review(course: Course) -> Review {
  claim result.layout == Layout.of(course) and result.found == check(Layout.of(course))
  claim result.listed.size == course.signs.size and result.accepted.size == course.signs.size
  claim every place, listed in result.listed {
    is_shared_out(
      Layout.of(course),
      course.accepted,
      place,
      result.found[place],
      listed,
      result.accepted[place],
    )
  }

  layout = Layout.of(course)
  found = check(layout)
  shares =
    List.filled_by(found.size, place => share_out(layout, course.accepted, place, found[place]))
  Review { layout, found, listed: shares.map(it => it.0), accepted: shares.map(it => it.1) }
}

fn share_out(
  layout: Layout,
  acceptances: [Gist],
  place: Size,
  found: Verdict,
) -> (Verdict, Verdict) {
  claim is_shared_out(layout, acceptances, place, found, result.0, result.1)

  var problems = found.problems + brought_out(layout, acceptances, place, found)
  var aside = problems.filter(it => is_accepted(layout, acceptances, place, it))
  is_hiding_in_sight = problems.all(it => aside.has(it) or not unseen.covers_hiding(it))
  prove is_hiding_in_sight == shows_hiding(layout, acceptances, place, found)
  if is_hiding_in_sight {
    hidings = unseen.hidings(layout, place, found)
    problems += hidings
    aside += hidings.filter(it => is_accepted(layout, acceptances, place, it))
  }

  (
    Verdict { stop: found.stop, problems: problems.filter(it => not aside.has(it)) },
    Verdict { stop: found.stop, problems: aside },
  )
}

// The faults that are behind a sign's accepted findings.
pub fn brought_out(
  layout: Layout,
  acceptances: [Gist],
  place: Size,
  found: Verdict,
) -> List<Problem> {
  claim every problem: Problem {
    result.has(problem) == is_brought_out(layout, acceptances, place, found, problem)
  }

  claim is_looked_behind(layout, acceptances, place, found)

  found.problems
    .filter(cover => is_accepted(layout, acceptances, place, cover))
    .flat_map(cover => unseen.faults_behind(layout, place, cover))
}

// An acceptance doesn't count while something bars it.
pub fn is_accepted(layout: Layout, acceptances: [Gist], place: Size, problem: Problem) -> Bool {
  claim result == is_set_aside(layout, acceptances, place, problem)

  not acceptances.is_empty()
    and acceptances.has(gist.of(layout, place, problem))
    and bar_to(layout, place, problem) is none
}

spec fn is_there(layout: Layout, meant: Gist) -> Bool {
  found = check(layout)
  any place in 0..found.size { is_there_at(layout, place, found[place], meant) }
}

spec fn is_there_at(layout: Layout, place: Size, found: Verdict, meant: Gist) -> Bool {
  opaque

  any problem in unseen.everything(layout, place, found) {
    gist.of(layout, place, problem) == meant
  }
}

// Ends each acceptance whose finding has changed or gone, so that no later edit can bring it back.
// One that's only out of sight is still there.
pub fn drop_lapsed(edit course: Course) {
  claim differs_only_in_acceptances(course, old course)
  claim every meant: Gist {
    course.accepted.has(meant)
      == ((old course.accepted).has(meant) and is_there(Layout.of(old course), meant))
  }

  if course.accepted.is_empty() { return }
  layout = Layout.of(course)
  course.keep_accepted(all_gists(layout, check(layout)))
}

fn all_gists(layout: Layout, found: [Verdict]) -> Set<Gist> {
  claim every meant: Gist {
    result.has(meant)
      == any place in 0..found.size { is_there_at(layout, place, found[place], meant) }
  }

  var all = Set<Gist>()
  for place, verdict in found {
    invariant every meant: Gist {
      all.has(meant)
        == any earlier in 0..place { is_there_at(layout, earlier, found[earlier], meant) }
    }

    problems = unseen.everything(layout, place, verdict)
    all.extend(problems.map(problem => gist.of(layout, place, problem)))
  }

  all
}
