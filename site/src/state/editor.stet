// The course as it's being edited, and what the checks make of it.
import ../rules/acceptance
import ../rules/exercise { Exercise }
import ../rules/geometry { Heading, Point, Turn }
import ../rules/gist
import ../rules/obstacle { Obstacle }
import ../rules/placing
import ../rules/remedies { Remedy }
import ../rules/verdict { Problem }
import ./hand
import ./library
import ./movable { Movable }
import ./preferences
import ./walkthrough

pub type ObstacleForm = adding | changing

var chosen: Movable? = none

// The form that's open. It's the chosen obstacle that's being changed.
pub var obstacle_form: ObstacleForm? = none

pub live course = hand.preview
pub live chosen_place = if @chosen is some(:sign(id)) { @course.place_of(id) } else { none }

pub live chosen_obstacle = if @chosen is some(:obstacle(id)) {
  @course.obstacle_index(id)
} else {
  none
}

pub live is_full = library.open_course.is_full()
live review = acceptance.review(@course)
pub live layout = @review.layout

// A verdict for each sign, without what's accepted, so nothing that's drawn from it can mark that.
pub live listed = @review.listed
pub live problem_count = @listed.sum(verdict => verdict.problems.size)

pub live accepted = @review.accepted
pub live accepted_count = @accepted.sum(verdict => verdict.problems.size)

// A finding that accepting has brought out has no buttons.
pub fn is_mendable(place: Size, problem: Problem) -> Bool {
  @review.found[place].problems.has(problem)
}

pub fn mirror() { library.change(it => it = it.mirrored()) }

pub fn select(thing: Movable) {
  walkthrough.stop()
  @chosen = thing
}

pub fn deselect() { @chosen = none }

// Adds a sign after the chosen one, or else last, and chooses it.
pub fn add_next(exercise: Exercise) {
  last = @course.finish_place()
  number = if @chosen_place is some(place) { min(place + 1, last) } else { last }
  library.change(it => placing.add_ahead(edit it, exercise, number))
  @chosen = @course.signs.get(number).map(sign => Movable.sign(sign.id))
}

// Moves the chosen sign or obstacle to the next grid line.
pub fn nudge(heading: Heading) {
  if @chosen_place is some(place) {
    to = nudged(@course.signs[place].at, heading)
    library.change(it => it.move(place, to))
  } else if @chosen_obstacle is some(index) {
    to = nudged(@course.obstacles[index].at, heading)
    library.change(it => it.move_obstacle(index, to))
  }
}

fn nudged(at: Point, heading: Heading) -> Point {
  Point {
    x: if heading.dx == 0 { at.x } else { preferences.units.snap(at.x, steps: heading.dx.sign()) },
    y: if heading.dy == 0 { at.y } else { preferences.units.snap(at.y, steps: heading.dy.sign()) },
  }
}

pub fn turn(by: Turn) {
  place = @chosen_place else return
  library.change(it => it.face(place, it.signs[place].facing.turned(by)))
}

pub fn set_exercise(exercise: Exercise) {
  number = @chosen_place else return
  library.change(it => it.set_exercise(number, exercise))
}

pub fn remove() {
  place = @chosen_place else return
  if not @course.is_numbered(place) { return }
  deselect()
  library.change(it => it.remove(place))
}

pub fn mend(place: Size, remedy: Remedy) { library.change(it => remedy.apply(edit it, place)) }

pub fn accept(place: Size, problem: Problem) {
  meant = gist.of(@layout, place, problem)
  library.change(it => it.accept(meant))
}

pub fn flag_again(place: Size, problem: Problem) {
  meant = gist.of(@layout, place, problem)
  library.change(it => it.flag_again(meant))
}

pub fn renumber(id: Int, to: Size) {
  from = @course.place_of(id) else return
  library.change(it => it.renumber(from, to))
}

pub fn open_form(form: ObstacleForm) { @obstacle_form = form }
pub fn close_form() { @obstacle_form = none }

// Adds an obstacle, and chooses it.
pub fn add_obstacle(obstacle: Obstacle) {
  library.change(it => it.add_obstacle(obstacle))
  if @course.obstacles.last() is some(added) { select(:obstacle(added.id)) }
}

pub fn change_obstacle(changed: Obstacle) {
  index = @chosen_obstacle else return
  library.change(it => it.replace_obstacle(index, changed))
}

pub fn remove_obstacle() {
  index = @chosen_obstacle else return
  deselect()
  library.change(it => it.remove_obstacle(index))
}
