// All of the instructor's courses, one of which is always open.
import json { Json }
import ./course { Course }
import ./samples

pub data Shelf { courses: List<Course>, open: Size } where open < courses.size
pub Shelf is Json

pub fn Shelf.of_samples() -> Shelf {
  Shelf {
    courses: [samples.saturday_novices(), samples.cones_and_circles(), samples.spot_the_mistakes()],
    open: 0,
  }
}

// Returns false if the open course is no longer the one that was edited. That happens when a tab
// has slept through another tab's changes, which mustn't be overwritten.
pub fn Shelf.save_edit(edit self, before: Course, after: Course) -> Bool {
  if @courses[@open] != before { return false }
  @courses[@open] = after
  true
}
