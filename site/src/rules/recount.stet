// Works out what a change would do to the number of faults. Every button is tried at each step of a
// drag, so this checks again only the signs that the change could affect.
import ./acceptance { listed_or_accepted_fault_count }
import ./checks { footprint, found_fault_count }
import ./course { Course }
import ./dog_room
import ./gist { Gist }
import ./layout { Layout, Prop }

// The result is negative if the change leaves fewer. The faults that accepting has brought out
// count if there are more of them. Fewer is no gain, since they may only have gone out of sight.
pub fn added_faults(before: Course, after: Course) -> Int {
  require after.ring == before.ring and after.obstacles == before.obstacles
  require after.signs.size == before.signs.size
  tested claim result == max(
    found_fault_count(after) - found_fault_count(before),
    listed_or_accepted_fault_count(after) - listed_or_accepted_fault_count(before),
  )

  (was, now) = (Layout.of(before), Layout.of(after))
  moved = moved_props(was.props, now.props)
  jostled = now.props.filter(prop => moved.any(it => it.at.is_nearer_than(footprint, prop.at)))

  var added = 0, brought_out = 0
  for place, stop in now.stops {
    is_affected = stop != was.stops[place]
      or jostled.any(prop => prop.owner == place)
      or dog_room.passes_any(moved, stop)
      or (not stop.is_on_course
        and after.accepted.any(it => it.sign == stop.sign.id)
        and (now.stops[place - 1] != was.stops[place - 1]
          or dog_room.detour_passes_any(moved, now.stops[place - 1], stop)))
    if is_affected {
      (has, had) = (faults_at(now, after.accepted, place), faults_at(was, before.accepted, place))
      added += has.found - had.found
      brought_out += has.brought_out - had.brought_out
    }
  }

  added + max(brought_out, 0)
}

data Faults { found: Int, brought_out: Int }

fn faults_at(layout: Layout, acceptances: [Gist], place: Size) -> Faults {
  verdict = checks.verdict_at(layout, place)
  Faults {
    found: verdict.problems.count(problem => problem.is_fault()),
    brought_out: acceptance.brought_out(layout, acceptances, place, verdict).size,
  }
}

// Each sign or cone that has moved, both where it was and where it is.
fn moved_props(before: [Prop], after: [Prop]) -> List<Prop> {
  var moved = List<Prop>()
  for i in 0..max(before.size, after.size) {
    if before.get(i) == after.get(i) { continue }
    if before.get(i) is some(prop) { moved.push(prop) }
    if after.get(i) is some(prop) { moved.push(prop) }
  }

  moved
}
