// The course as it's being edited, and what the checks make of it.
import ../rules/checks
import ./library

pub live course = library.open_course
pub live verdicts = checks.check(@course)
pub live problem_count = @verdicts.sum(verdict => verdict.problems.size)

pub fn mirror() { library.change(it => it = it.mirrored()) }
