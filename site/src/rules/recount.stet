// Works out what a change would do to the number of faults. Every button is tried at each step of a
// drag, so this checks again only the signs that the change could affect.
import ./checks { fault_count, faults_at, footprint }
import ./course { Course }
import ./dog_room { Prop }
import ./route { follow }

// The result is negative if the change leaves fewer.
pub fn added_faults(before: Course, after: Course) -> Int {
  require after.ring == before.ring and after.obstacles == before.obstacles
  require after.signs.size == before.signs.size
  tested claim result == fault_count(after) - fault_count(before)

  (old_stops, stops) = (follow(before), follow(after))
  (old_props, props) = (dog_room.props(old_stops), dog_room.props(stops))
  moved = moved_props(old_props, props)
  jostled = props.filter(prop => moved.any(it => it.at.is_nearer_than(footprint, prop.at)))

  var added = 0
  for place, stop in stops {
    is_affected = stop != old_stops[place]
      or jostled.any(prop => prop.owner == place)
      or dog_room.passes_any(moved, stop)
    if is_affected {
      added += faults_at(after.ring, after.obstacles, stops, props, place)
      added -= faults_at(before.ring, before.obstacles, old_stops, old_props, place)
    }
  }

  added
}

// Each sign or cone that has moved, both where it was and where it is.
fn moved_props(before: [Prop], after: [Prop]) -> List<Prop> {
  var moved = List<Prop>()
  for i in 0..max(before.size, after.size) {
    if before.get(i) == after.get(i) { continue }
    if before.get(i) is some(prop) { moved.push(prop) }
    if after.get(i) is some(prop) { moved.push(prop) }
  }

  moved
}
