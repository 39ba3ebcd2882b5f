// The problems that a finding keeps out of sight. The checks report one squeeze, one overlap and
// one hiding for a sign, and don't measure an off-course walk, since mending the finding would
// change the rest. Accepting it leaves them there.
import ./checks
import ./checks_rule { blocks_the_view, is_on_top_of }
import ./dog_room { Pinch, blames }
import ./dog_room_rule { is_in_the_detour, is_in_the_way }
import ./layout { Culprit, Layout }
import ./verdict { Problem, Verdict }

pub spec fn has_squeeze_by(problems: [Problem], culprit: Culprit) -> Bool {
  any problem in problems { problem is :dog_squeezed(pinch) and pinch.culprit == culprit }
}

// The faults that are behind one of a sign's findings.
pub fn faults_behind(layout: Layout, place: Size, finding: Problem) -> List<Problem> {
  claim every problem in result { problem is :dog_squeezed(_) | :on_top_of(_) }
  claim every culprit: Culprit {
    if finding == :off_course and is_in_the_detour(layout, place, culprit) {
      has_squeeze_by(result, culprit) or is_in_the_way(layout, place, culprit)
    }
  }

  claim every culprit: Culprit {
    if finding is :dog_squeezed(tightest) and is_in_the_way(layout, place, culprit) {
      has_squeeze_by(result, culprit) or culprit == tightest.culprit
    }
  }

  claim every other in layout.props {
    if finding is :on_top_of(first) and is_on_top_of(layout.props, place, other) {
      result.has(:on_top_of(other.culprit)) or other.culprit == first
    }
  }

  match finding {
    :off_course => on_detour(layout, place).map(pinch => Problem.dog_squeezed(pinch))
    :dog_squeezed(tightest) => at_sign(layout, place)
      .filter(pinch => pinch.culprit != tightest.culprit)
      .map(pinch => Problem.dog_squeezed(pinch))
    :on_top_of(first) => checks.clashes(layout.props, place)
      .filter(other => other != first)
      .map(other => Problem.on_top_of(other))
    else => []
  }
}

// The tightest place for each thing that's in the way, on the stretches that the checks measure.
pub fn at_sign(layout: Layout, place: Size) -> List<Pinch> {
  claim every culprit: Culprit {
    blames(result, culprit) == is_in_the_way(layout, place, culprit)
  }

  dog_room.tightest_of_each(dog_room.all_pinches(layout, place))
}

// The same on the way to an off-course sign. A thing that leaves no more room at the sign itself
// has its finding there.
pub fn on_detour(layout: Layout, place: Size) -> List<Pinch> {
  claim every pinch in result { is_in_the_detour(layout, place, pinch.culprit) }
  claim every culprit: Culprit {
    if is_in_the_detour(layout, place, culprit) {
      blames(result, culprit) or is_in_the_way(layout, place, culprit)
    }
  }

  pinches = dog_room.detour_pinches(layout, place)
  if pinches.is_empty() { return [] }

  known = at_sign(layout, place)
  dog_room.tightest_of_each(pinches).filter(pinch => {
    not known.any(it => it.culprit == pinch.culprit and it.room <= pinch.room)
  })
}

// While a sign has such a finding listed, the page names no further obstacle that hides it.
pub fn keeps_hidings_out_of_sight(problem: Problem) -> Bool {
  problem.is_fault() or problem is :hidden_by(_)
}

// Each way in which a sign is hidden, apart from one that the checks have `found`.
pub fn hidings(layout: Layout, place: Size, found: Verdict) -> List<Problem> {
  claim every problem: Problem {
    is_so = problem is :hidden_by(index)
      and layout.obstacles.get(index) is some(it)
      and blocks_the_view(it, found.stop)
    result.has(problem) == (place > 0 and is_so and not found.problems.has(problem))
  }

  if place == 0 { return [] }
  checks.screens(layout.obstacles, found.stop)
    .map(index => Problem.hidden_by(index))
    .filter(problem => not found.problems.has(problem))
}

// A sign's findings, and all that's behind them.
pub fn everything(layout: Layout, place: Size, found: Verdict) -> List<Problem> {
  found.problems
    + found.problems.flat_map(finding => faults_behind(layout, place, finding))
    + hidings(layout, place, found)
}
