// All of the instructor's courses, one of which is always open.
import json { Json }
import ./course { Course }
import ./samples

pub const usual_name = "My course"

pub data Shelf { courses: List<Course>, open: Size } where open < courses.size
pub Shelf is Json

pub fn Shelf.of_samples() -> Shelf {
  Shelf {
    courses: [samples.saturday_novices(), samples.cones_and_circles(), samples.spot_the_mistakes()],
    open: 0,
  }
}

// Returns false if the open course is no longer the one that was edited. That happens when a tab
// has slept through another tab's changes, which mustn't be overwritten.
pub fn Shelf.save_edit(edit self, before: Course, after: Course) -> Bool {
  spec was = old @courses
  claim @open == old @open and result == (was[old @open] == before)
  claim if result { @courses == was.with_item_at(old @open, after) } else { @courses == was }

  if @courses[@open] != before { return false }
  @courses[@open] = after
  true
}

// Adds a course and opens it. If its name is taken, it gets a number after that.
pub fn Shelf.add(edit self, take course: Course) {
  claim @open == old @courses.size and @courses == old @courses + [@courses[@open]]
  claim @courses[@open].signs == old course.signs and @courses[@open].ring == old course.ring
  claim @courses[@open].obstacles == old course.obstacles
  claim @courses[@open].accepted == old course.accepted
  claim every other in old @courses { other.name != @courses[@open].name }

  wanted = copy course.name
  var number = 1
  while @courses.any(other => other.name == course.name) {
    number += 1
    course.name = "{wanted} {number}"
  }

  @courses.push(course)
  @open = @courses.size - 1
}

// The last course to go is replaced by an empty one in the same ring.
pub fn Shelf.delete(edit self, course: Course) {
  // No other course is lost, and one that was open stays open.
  claim every other in old @courses { other == course or @courses.has(other) }
  claim if old @courses[@open] != course { @courses[@open] == old @courses[@open] }
  claim if old @courses.size > 1 and (old @courses).find(course) is some(at) {
    @courses == (old @courses).without(at)
  }

  index = @courses.find(course) else return
  if @courses.size == 1 { @courses.push(Course(usual_name, course.ring)) }
  if index <= @open and @open > 0 { @open -= 1 }
  _ = @courses.remove(index)
}
