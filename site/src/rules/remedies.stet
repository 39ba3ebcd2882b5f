// The changes that would mend a problem in one step.
import ./checks { Problem }
import ./course { Course }
import ./exercise { Exercise }
import ./placing
import ./route { follow }

// `swap_last` gives the sign before this one another exercise.
pub type Remedy = face_handler | line_up | swap_last(Exercise)

pub fn offered(course: Course, place: Size, problem: Problem) -> List<Remedy> {
  match problem {
    :faces_away | :at_an_angle => [:face_handler]
    :off_course =>
      ways_back(course, place).filter(remedy => is_put_on_course(course, place, remedy))
    else => []
  }
}

// The usual reason for a miss is a turn that's the wrong way round, so that's tried first.
fn ways_back(course: Course, place: Size) -> List<Remedy> {
  last = course.signs[place - 1].exercise
  if last.mirrored() == last { [:line_up] } else { [:swap_last(last.mirrored()), :line_up] }
}

fn is_put_on_course(take course: Course, place: Size, remedy: Remedy) -> Bool {
  remedy.apply(edit course, place)
  follow(course)[place].is_on_course
}

pub fn Remedy.apply(self, edit course: Course, place: Size) {
  match self {
    :face_handler => placing.face_handler(edit course, place)
    :line_up => placing.line_up(edit course, place)
    :swap_last(exercise) => course.set_exercise(place - 1, exercise)
  }
}

pub fn Remedy.label(self, place: Size) -> Text {
  match self {
    :face_handler => "Turn it to the handler"
    :line_up => "Move it into line"
    :swap_last(exercise) => "Change sign {place - 1} to {exercise.label}"
  }
}
