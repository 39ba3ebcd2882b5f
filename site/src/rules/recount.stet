// Works out what a change would do to the number of faults. Every button is tried at each step of a
// drag, so this checks again only the signs that the change could affect.
import ./acceptance { listed_or_accepted_fault_count }
import ./checks { footprint, found_fault_count }
import ./course { Course }
import ./dog_room
import ./gist { Gist }
import ./layout { Layout, Prop }

// The result is negative if the change leaves fewer. The faults that accepting has brought out
// count if there are more of them. Fewer is no gain, since they may only have gone out of sight.
pub fn added_faults(before: Course, after: Course) -> Int {
  require after.ring == before.ring and after.obstacles == before.obstacles
  require after.signs.size == before.signs.size
  tested claim result == max(
    found_fault_count(after) - found_fault_count(before),
    listed_or_accepted_fault_count(after) - listed_or_accepted_fault_count(before),
  )

  change = Change.between(Layout.of(before), Layout.of(after))
  var added = 0, brought_out = 0
  for place in 0..after.signs.size {
    if not change.could_affect(place, after.accepted) { continue }
    has = faults_at(change.now, after.accepted, place)
    had = faults_at(change.was, before.accepted, place)
    added += has.found - had.found
    brought_out += has.brought_out - had.brought_out
  }

  added + max(brought_out, 0)
}

// `jostled` has the signs and cones that are on top of any of those that have `moved`.
type Change { was: Layout, now: Layout, moved: List<Prop>, jostled: List<Prop> }

fn Change.between(take was: Layout, take now: Layout) -> Change {
  moved = moved_props(was.props, now.props)
  jostled = now.props.filter(prop => moved.any(it => it.at.is_nearer_than(footprint, prop.at)))
  Change { was, now, moved, jostled }
}

// The ring and the obstacles are the same, so a sign's faults can change in only these ways.
fn Change.could_affect(self, place: Size, acceptances: [Gist]) -> Bool {
  stop = @now.stops[place]

  // Any fault may come or go if the sign has changed, or the walk to it has.
  if stop != @was.stops[place] { return true }

  // An overlap may, if something has moved onto its sign or its cones, or off them.
  if @jostled.any(prop => prop.owner == place) { return true }

  // A squeeze may, if something has moved into the team's lane, or out of it.
  if dog_room.passes_any(@moved, stop) { return true }

  // That leaves the way to an off-course sign, which is measured only once that's accepted. It's
  // quicker to see whether anything about the sign is.
  if stop.is_on_course or not acceptances.any(it => it.sign == stop.sign.id) { return false }

  // That way begins with a turn from the last sign's heading, so it depends on that sign too.
  last = @now.stops[place - 1]
  last != @was.stops[place - 1] or dog_room.detour_passes_any(@moved, last, stop)
}

data Faults { found: Int, brought_out: Int }

fn faults_at(layout: Layout, acceptances: [Gist], place: Size) -> Faults {
  verdict = checks.verdict_at(layout, place)
  Faults {
    found: verdict.problems.count(problem => problem.is_fault()),
    brought_out: acceptance.brought_out(layout, acceptances, place, verdict).size,
  }
}

// Each sign or cone that has moved, both where it was and where it is.
fn moved_props(before: [Prop], after: [Prop]) -> List<Prop> {
  var moved = List<Prop>()
  for i in 0..max(before.size, after.size) {
    if before.get(i) == after.get(i) { continue }
    if before.get(i) is some(prop) { moved.push(prop) }
    if after.get(i) is some(prop) { moved.push(prop) }
  }

  moved
}
