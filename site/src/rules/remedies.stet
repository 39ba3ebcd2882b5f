// The changes that would mend a problem in one step.
import ./acceptance { listed_or_accepted_fault_count }
import ./checks { found_fault_count }
import ./course { Course, differs_only_at, keeps_every_number }
import ./dog_room { Pinch }
import ./dog_room_rule { is_in_the_way }
import ./exercise { Exercise }
import ./geometry { Heading, Point, foot }
import ./gist { Gist }
import ./layout { Culprit, Layout }
import ./placing
import ./recount { added_faults }
import ./route { follow }
import ./unseen
import ./verdict { Problem }

pub type Remedy =
  | face_handler
  | line_up
  | set_off(Heading)
  | swap_last(Exercise)  // Gives the sign before this one another exercise.
  | move_aside(place: Size, to: Point)

// The culprit is out of the dog's way at this sign, nothing else has come into it, and the course
// still leads everywhere that it did.
spec fn has_made_room(was: Layout, now: Layout, place: Size, culprit: Culprit) -> Bool {
  opaque

  is_nothing_new = every other: Culprit {
    if is_in_the_way(now, place, other) {
      place < was.stops.size and is_in_the_way(was, place, other)
    }
  }

  is_still_on_course = every i, stop in now.stops {
    if was.stops.get(i) is some(earlier) and earlier.is_on_course { stop.is_on_course }
  }

  place < now.stops.size
    and not is_in_the_way(now, place, culprit)
    and is_nothing_new
    and is_still_on_course
}

pub spec fn is_mended(before: Course, after: Course, place: Size, problem: Problem) -> Bool {
  opaque

  stop = follow(after).get(place) else return false
  match problem {
    :faces_away | :at_an_angle => stop.sign.facing == stop.arrival.opposite()
    :off_course => stop.is_on_course
    :dog_squeezed(pinch) => has_made_room(Layout.of(before), Layout.of(after), place, pinch.culprit)
    else => false
  }
}

pub fn offered(course: Course, place: Size, problem: Problem) -> List<Remedy> {
  claim every remedy in result {
    if remedy.tried(course, place) returns after { is_mended(course, after, place, problem) }
  }

  // No button leaves the whole course with more faults. Turning a sign to the handler can't, and
  // the rest are counted.
  claim every remedy in result {
    remedy == :face_handler
      or if remedy.tried(course, place) returns after { added_faults(course, after) <= 0 }
  }

  tested claim every remedy in result {
    if remedy.tried(course, place) returns after {
      found_fault_count(after) <= found_fault_count(course)
        and listed_or_accepted_fault_count(after) <= listed_or_accepted_fault_count(course)
    }
  }

  claim if problem is :faces_away | :at_an_angle { result.has(:face_handler) }
  claim if problem is :sign_on_obstacle(_) | :cone_on_obstacle(_) { result.is_empty() }

  match problem {
    :faces_away | :at_an_angle => [:face_handler]
    :off_course => working_ways_back(course, place)
    :dog_squeezed(pinch) => if way_to_make_room(course, place, pinch) is some(way) {
      [way]
    } else {
      []
    }
    else => []
  }
}

// The usual reason for a miss is a turn that's the wrong way round, so that's tried first.
fn ways_back(course: Course, place: Size) -> List<Remedy> {
  if place == 1 { return [:set_off(follow(course)[1].arrival), :line_up] }
  last = course.signs[place - 1].exercise
  if last.mirrored() == last { [:line_up] } else { [:swap_last(last.mirrored()), :line_up] }
}

fn working_ways_back(course: Course, place: Size) -> List<Remedy> {
  claim every way in result {
    if way.tried(course, place) returns after {
      is_mended(course, after, place, :off_course) and added_faults(course, after) <= 0
    }
  }

  var working = List<Remedy>()
  for way in ways_back(course, place) {
    trial = way.tried(course, place)
    if follow(trial)[place].is_on_course and added_faults(course, trial) <= 0 { working.push(way) }
  }

  working
}

// The course as it would be after this remedy.
fn Remedy.tried(self, course: Course, place: Size) -> Course {
  claim if self == :face_handler {
    is_mended(course, result, place, :faces_away) and is_mended(course, result, place, :at_an_angle)
  }

  var trial = copy course
  @apply(edit trial, place)
  trial
}

// Tries moving the sign that's in the way out past the dog, and then over to the handler's right.
// A fence or an obstacle won't move, so there the team's own sign has to.
fn way_to_make_room(course: Course, place: Size, pinch: Pinch) -> Remedy? {
  claim if result is some(way) {
    after = way.tried(course, place)
    has_made_room(Layout.of(course), Layout.of(after), place, pinch.culprit)
      and added_faults(course, after) <= 0
  }

  lacking = dog_room.needed - pinch.room
  mover = match pinch.culprit {
    :fence | :obstacle(_) => place
    :sign(other) | :cone(other) => other
  }

  // Beside a walk that drifts, a move gains a little less room than its length.
  ample = lacking + lacking / 8 + 1
  leftward: List<Int> = if mover == place {
    [-lacking, -ample]
  } else {
    [lacking, ample, -pinch.room - 2 * foot, -pinch.room - foot]
  }

  at = course.signs[mover].at
  moves = leftward.map(inches => Remedy.move_aside(mover, at.moved(pinch.heading.left(), inches)))
  was = Layout.of(course)
  moves.first_where(remedy => {
    trial = remedy.tried(course, place)
    makes_room(was, Layout.of(trial), course.accepted, place, pinch.culprit)
      and added_faults(course, trial) <= 0
  })
}

fn makes_room(
  was: Layout,
  now: Layout,
  acceptances: [Gist],
  place: Size,
  culprit: Culprit,
) -> Bool {
  claim if result { has_made_room(was, now, place, culprit) }

  for i, stop in now.stops {
    if was.stops[i].is_on_course and not stop.is_on_course { return false }
  }

  // This looks at every squeeze, since the tightest could hide the one that's being mended.
  at_sign = dog_room.all_pinches(now, place)
  if not is_eased(culprit, at_sign, () => dog_room.all_pinches(was, place)) { return false }

  // The walk to an off-course sign is only measured once that's been accepted.
  is_detour_measured = not now.stops[place].is_on_course
    and acceptance.is_accepted(now, acceptances, place, :off_course)
  if not is_detour_measured { return true }

  on_detour = unseen.on_detour(now, place)
  is_eased(culprit, on_detour, () => unseen.at_sign(was, place) + unseen.on_detour(was, place))
}

// Whether the pinches that are `left` after a move blame neither the culprit nor anything new.
// Measuring is slow, so the earlier ones are only asked for if they'd decide it.
fn is_eased(culprit: Culprit, left: [Pinch], measure_earlier: fn() -> List<Pinch>) -> Bool {
  if left.is_empty() { return true }
  if left.any(pinch => pinch.culprit == culprit) { return false }

  earlier = measure_earlier()
  left.all(pinch => earlier.any(it => it.culprit == pinch.culprit))
}

pub fn Remedy.apply(self, edit course: Course, place: Size) {
  claim keeps_every_number(course, old course)

  // It changes only the sign that its button names, and no exercise unless the button says so.
  claim match self {
    :face_handler | :line_up => differs_only_at(course, old course, place)
    :set_off(_) => differs_only_at(course, old course, 0)
    :move_aside(mover, _) => differs_only_at(course, old course, mover)
    :swap_last(_) => differs_only_at(course, old course, place - 1)
  }

  claim if self is not :swap_last(_) {
    every i, sign in old course.signs { course.signs[i].exercise == sign.exercise }
  }

  match self {
    :face_handler => placing.face_handler(edit course, place)
    :line_up => placing.line_up(edit course, place)
    :set_off(heading) => course.face(0, heading.opposite())
    :move_aside(mover, to) => course.move(mover, to)
    :swap_last(exercise) => course.set_exercise(place - 1, exercise)
  }
}

spec fn is_same_trouble(a: Problem, b: Problem) -> Bool {
  match a {
    :faces_away | :at_an_angle => b is :faces_away | :at_an_angle
    :dog_squeezed(pinch) => b is :dog_squeezed(other) and other.culprit == pinch.culprit
    else => a == b
  }
}

// Once a problem is mended, the page no longer lists it, even in a milder form.
pub proof fn mended_problem_is_not_flagged(
  before: Course,
  after: Course,
  place: Size,
  problem: Problem,
) {
  require is_mended(before, after, place, problem)
  claim if checks.check(Layout.of(after)) returns verdicts {
    every left in verdicts[place].problems { not is_same_trouble(left, problem) }
  }
}
