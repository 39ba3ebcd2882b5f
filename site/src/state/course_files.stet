// Saves a course as a file and opens one, for a backup or for another instructor.
import json
import widgets/toasts
import ../rules/acceptance
import ../rules/course { Course }
import ./library

pub fn download() {
  course = library.open_course
  Files.download(
    Files.from_bytes("{course.name}.rally.json", "application/json", json.encode(course))
  )
}

pub action open(file: File) {
  queue if running

  text = await Files.read_text(file)
  if json.try_decode<Course>(text else "") is some(course) {
    // A file that's been edited by hand may accept a finding that it doesn't have.
    var opened = copy course
    acceptance.drop_lapsed(edit opened)
    library.add(opened)
  } else {
    toasts.show("{Files.name(file)} isn't a course that this page can open.", kind: :error)
  }
}
