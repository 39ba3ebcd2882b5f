// The changes that would mend a problem in one step.
import ./acceptance { shown_fault_count }
import ./checks { Problem, fault_count }
import ./course { Course, differs_only_at, keeps_every_number }
import ./dog_room { Pinch }
import ./dog_room_rule
import ./exercise { Exercise }
import ./geometry { Heading, Point, foot }
import ./layout { Culprit, Layout }
import ./placing
import ./recount { added_faults }
import ./route { follow }
import ./unseen

pub type Remedy =
  | face_handler
  | line_up
  | set_off(Heading)
  | swap_last(Exercise)  // Gives the sign before this one another exercise.
  | move_aside(place: Size, to: Point)

spec fn squeezes_at(course: Course, place: Size, culprit: Culprit) -> Bool {
  place < course.signs.size and dog_room_rule.is_in_the_way(Layout.of(course), place, culprit)
}

// The culprit is out of the dog's way at this sign, nothing else has come into it, and the course
// still leads everywhere that it did.
spec fn has_made_room(before: Course, after: Course, place: Size, culprit: Culprit) -> Bool {
  opaque

  is_nothing_new = every other: Culprit {
    if squeezes_at(after, place, other) { squeezes_at(before, place, other) }
  }

  is_still_on_course = every i, stop in follow(after) {
    if follow(before).get(i) is some(was) and was.is_on_course { stop.is_on_course }
  }

  place < after.signs.size
    and not squeezes_at(after, place, culprit)
    and is_nothing_new
    and is_still_on_course
}

pub spec fn is_mended(before: Course, after: Course, place: Size, problem: Problem) -> Bool {
  opaque

  stop = follow(after).get(place) else return false
  match problem {
    :faces_away | :at_an_angle => stop.sign.facing == stop.arrival.opposite()
    :off_course => stop.is_on_course
    :dog_squeezed(pinch) => has_made_room(before, after, place, pinch.culprit)
    else => false
  }
}

pub fn offered(course: Course, place: Size, problem: Problem) -> List<Remedy> {
  claim every remedy in result {
    if remedy.tried(course, place) returns after { is_mended(course, after, place, problem) }
  }

  // No button leaves the whole course with more faults. Turning a sign to the handler can't, and
  // the rest are counted.
  claim every remedy in result {
    remedy == :face_handler
      or if remedy.tried(course, place) returns after { added_faults(course, after) <= 0 }
  }

  tested claim every remedy in result {
    if remedy.tried(course, place) returns after {
      fault_count(after) <= fault_count(course)
        and shown_fault_count(after) <= shown_fault_count(course)
    }
  }

  claim if problem is :faces_away | :at_an_angle { result.has(:face_handler) }
  claim if problem is :sign_on_obstacle(_) | :cone_on_obstacle(_) { result.is_empty() }

  match problem {
    :faces_away | :at_an_angle => [:face_handler]
    :off_course => working_ways_back(course, place)
    :dog_squeezed(pinch) => if way_to_make_room(course, place, pinch) is some(way) {
      [way]
    } else {
      []
    }
    else => []
  }
}

// The usual reason for a miss is a turn that's the wrong way round, so that's tried first.
fn ways_back(course: Course, place: Size) -> List<Remedy> {
  if place == 1 { return [:set_off(follow(course)[1].arrival), :line_up] }
  last = course.signs[place - 1].exercise
  if last.mirrored() == last { [:line_up] } else { [:swap_last(last.mirrored()), :line_up] }
}

fn working_ways_back(course: Course, place: Size) -> List<Remedy> {
  claim every way in result {
    if way.tried(course, place) returns after {
      is_mended(course, after, place, :off_course) and added_faults(course, after) <= 0
    }
  }

  var working = List<Remedy>()
  for way in ways_back(course, place) {
    trial = way.tried(course, place)
    if follow(trial)[place].is_on_course and added_faults(course, trial) <= 0 { working.push(way) }
  }

  working
}

// The course as it would be after this remedy.
fn Remedy.tried(self, course: Course, place: Size) -> Course {
  claim if self == :face_handler {
    is_mended(course, result, place, :faces_away) and is_mended(course, result, place, :at_an_angle)
  }

  var trial = copy course
  @apply(edit trial, place)
  trial
}

// Tries moving the sign that's in the way out past the dog, and then over to the handler's right.
// A fence or an obstacle won't move, so there the team's own sign has to.
fn way_to_make_room(course: Course, place: Size, pinch: Pinch) -> Remedy? {
  claim if result is some(way) {
    after = way.tried(course, place)
    has_made_room(course, after, place, pinch.culprit) and added_faults(course, after) <= 0
  }

  lacking = dog_room.needed - pinch.room
  mover = match pinch.culprit {
    :fence | :obstacle(_) => place
    :sign(other) | :cone(other) => other
  }

  // Beside a walk that drifts, a move gains a little less room than its length.
  ample = lacking + lacking / 8 + 1
  leftward: List<Int> = if mover == place {
    [-lacking, -ample]
  } else {
    [lacking, ample, -pinch.room - 2 * foot, -pinch.room - foot]
  }

  at = course.signs[mover].at
  moves = leftward.map(inches => Remedy.move_aside(mover, at.moved(pinch.heading.left(), inches)))
  moves.first_where(remedy => {
    trial = remedy.tried(course, place)
    makes_room(course, trial, place, pinch.culprit)
      and makes_room_on_detour(course, trial, place, pinch.culprit)
      and added_faults(course, trial) <= 0
  })
}

fn makes_room(before: Course, after: Course, place: Size, culprit: Culprit) -> Bool {
  claim if result { has_made_room(before, after, place, culprit) }

  (old_stops, stops) = (follow(before), follow(after))
  for i, stop in stops {
    if old_stops[i].is_on_course and not stop.is_on_course { return false }
  }

  // This looks at every squeeze, since the tightest could hide the one that's being mended.
  left = dog_room.all_pinches(Layout.of(after), place)
  if left.is_empty() { return true }
  if left.any(pinch => pinch.culprit == culprit) { return false }

  had = dog_room.all_pinches(Layout.of(before), place)
  left.all(pinch => had.any(earlier => earlier.culprit == pinch.culprit))
}

// Once it's accepted that a sign is off course, what's in the way of the walk to it is listed too.
fn makes_room_on_detour(before: Course, after: Course, place: Size, culprit: Culprit) -> Bool {
  if after.accepted.is_empty() { return true }
  now = Layout.of(after)
  if now.stops[place].is_on_course
      or not acceptance.is_accepted(now, after.accepted, place, :off_course) {
    return true
  }

  was = Layout.of(before)
  had = unseen.at_sign(was, place) + unseen.on_detour(was, place)
  unseen.on_detour(now, place).all(pinch => {
    pinch.culprit != culprit and had.any(earlier => earlier.culprit == pinch.culprit)
  })
}

pub fn Remedy.apply(self, edit course: Course, place: Size) {
  claim keeps_every_number(course, old course)

  // It changes only the sign that its button names, and no exercise unless the button says so.
  claim match self {
    :face_handler | :line_up => differs_only_at(course, old course, place)
    :set_off(_) => differs_only_at(course, old course, 0)
    :move_aside(mover, _) => differs_only_at(course, old course, mover)
    :swap_last(_) => differs_only_at(course, old course, place - 1)
  }

  claim if self is not :swap_last(_) {
    every i, sign in old course.signs { course.signs[i].exercise == sign.exercise }
  }

  match self {
    :face_handler => placing.face_handler(edit course, place)
    :line_up => placing.line_up(edit course, place)
    :set_off(heading) => course.face(0, heading.opposite())
    :move_aside(mover, to) => course.move(mover, to)
    :swap_last(exercise) => course.set_exercise(place - 1, exercise)
  }
}

spec fn is_same_trouble(a: Problem, b: Problem) -> Bool {
  match a {
    :faces_away | :at_an_angle => b is :faces_away | :at_an_angle
    :dog_squeezed(pinch) => b is :dog_squeezed(other) and other.culprit == pinch.culprit
    else => a == b
  }
}

// Once a problem is mended, the page no longer lists it, even in a milder form.
pub proof fn mended_problem_is_not_flagged(
  before: Course,
  after: Course,
  place: Size,
  problem: Problem,
) {
  require is_mended(before, after, place, problem)
  claim if checks.check(Layout.of(after)) returns verdicts {
    every left in verdicts[place].problems { not is_same_trouble(left, problem) }
  }
}
