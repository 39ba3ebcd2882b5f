// The course as it's being edited, and what the checks make of it.
import ../rules/checks
import ../rules/units { Units }
import ./hand
import ./library

var chosen_id: Int? = none

pub live units = Units.feet
pub live course = hand.preview
pub live chosen_place = if @chosen_id is some(id) { @course.place_of(id) } else { none }
pub live verdicts = checks.check(@course)
pub live problem_count = @verdicts.sum(verdict => verdict.problems.size)

pub fn mirror() { library.change(it => it = it.mirrored()) }

pub fn select(id: Int) { @chosen_id = id }
pub fn deselect() { @chosen_id = none }
