// The courses that are saved in the browser, and the undo history of the one that's open.
import storage
import extra/undo
import widgets/toasts
import ../rules/acceptance
import ../rules/course { Course }
import ../rules/shelf { Shelf }
import ./editor
import ./hand

live store = storage.slot("courses", Shelf.of_samples(), on.outside_change: start_afresh())
var history = undo.History<Course>.new()

pub live courses = @store.value.courses
pub live open_index = @store.value.open
pub live open_course = @courses[@open_index]
pub live can_undo = @history.can_undo()
pub live can_redo = @history.can_redo()

task warn_if_unreadable {
  run while @store.is_unreadable

  toasts.show(
    "Your saved courses couldn't be read, so these are the samples.",
    kind: :error,
    duration: 0s,
  )
}

fn start_afresh() {
  @history.clear()
  hand.cancel()
  editor.deselect()
  editor.close_form()
}

pub fn open(index: Size) {
  if index == @open_index { return }

  // Another tab may have shortened the list.
  @store.change(shelf => if index < shelf.courses.size { shelf.open = index })
  start_afresh()
}

pub fn add(course: Course) {
  @store.change(shelf => shelf.add(course))
  start_afresh()
}

pub fn delete(course: Course) {
  @store.change(shelf => shelf.delete(course))
  start_afresh()
}

// Changes the open course, as one step for Undo. That step also ends each acceptance whose finding
// it changes.
pub fn change(make_change: fn(edit Course)) {
  var edited = copy @open_course
  @history.change(edit edited, it => {
    make_change(edit it)
    acceptance.drop_lapsed(edit it)
  })

  save(edited)
}

pub fn undo_change() {
  var edited = copy @open_course
  @history.undo(edit edited)
  save(edited)
}

pub fn redo_change() {
  var edited = copy @open_course
  @history.redo(edit edited)
  save(edited)
}

fn save(edited: Course) {
  before = @open_course
  if edited == before { return }
  if not @store.change(shelf => shelf.save_edit(before, edited)) { start_afresh() }
}
