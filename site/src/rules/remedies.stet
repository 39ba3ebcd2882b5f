// The changes that would mend a problem in one step.
import ./checks { Problem }
import ./course { Course }
import ./dog_room { Pinch }
import ./exercise { Exercise }
import ./geometry { Heading, Point, foot }
import ./placing
import ./route { Stop, follow }

pub type Remedy =
  | face_handler
  | line_up
  | set_off(Heading)
  | swap_last(Exercise)  // Gives the sign before this one another exercise.
  | move_aside(place: Size, to: Point)

pub fn offered(course: Course, place: Size, problem: Problem) -> List<Remedy> {
  match problem {
    :faces_away | :at_an_angle => [:face_handler]
    :off_course =>
      ways_back(course, place).filter(remedy => remedy.tried(course, place)[place].is_on_course)
    :dog_squeezed(pinch) => if way_to_make_room(course, place, pinch) is some(way) {
      [way]
    } else {
      []
    }
    else => []
  }
}

// The usual reason for a miss is a turn that's the wrong way round, so that's tried first.
fn ways_back(course: Course, place: Size) -> List<Remedy> {
  if place == 1 { return [:set_off(follow(course)[1].arrival), :line_up] }
  last = course.signs[place - 1].exercise
  if last.mirrored() == last { [:line_up] } else { [:swap_last(last.mirrored()), :line_up] }
}

// The handler's route as it would be after this remedy.
fn Remedy.tried(self, course: Course, place: Size) -> List<Stop> {
  var trial = copy course
  @apply(edit trial, place)
  follow(trial)
}

// Tries moving the sign that's in the way out past the dog, and then over to the handler's right.
// A fence won't move, so there the team's own sign has to.
fn way_to_make_room(course: Course, place: Size, pinch: Pinch) -> Remedy? {
  lacking = dog_room.needed - pinch.room
  mover = match pinch.obstacle {
    :fence => place
    :sign(other) | :cone(other) => other
  }

  leftward: List<Int> = if mover == place {
    [-lacking]
  } else {
    [lacking, -pinch.room - 2 * foot, -pinch.room - foot]
  }

  at = course.signs[mover].at
  moves = leftward.map(inches => Remedy.move_aside(mover, at.moved(pinch.heading.left(), inches)))
  moves.first_where(remedy => makes_room(course, place, pinch, remedy))
}

fn makes_room(course: Course, place: Size, pinch: Pinch, remedy: Remedy) -> Bool {
  (before, stops) = (follow(course), remedy.tried(course, place))
  for i, stop in stops {
    if before[i].is_on_course and not stop.is_on_course { return false }
  }

  dog_room.tightest(course.ring, dog_room.props(stops), place, stops[place])?.obstacle
    != pinch.obstacle
}

pub fn Remedy.apply(self, edit course: Course, place: Size) {
  match self {
    :face_handler => placing.face_handler(edit course, place)
    :line_up => placing.line_up(edit course, place)
    :set_off(heading) => course.face(0, heading.opposite())
    :move_aside(mover, to) => course.move(mover, to)
    :swap_last(exercise) => course.set_exercise(place - 1, exercise)
  }
}
