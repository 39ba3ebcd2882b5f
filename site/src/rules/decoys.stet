// Spots the wrong signs that lie temptingly ahead.
import ./geometry { foot }
import ./route { Stop }

// A handler who looks up for the next sign takes in this much on each side of their line.
pub const field_of_view = 5 * foot

// The places of the signs that could be taken for the next one, on leaving the sign at `place`.
pub fn after(stops: [Stop], place: Size) -> List<Size> {
  claim every decoy in result { decoy < stops.size and decoy != place and decoy != place + 1 }

  next = stops.get(place + 1) else return []
  var found = List<Size>()

  // Nobody mistakes Start for an exercise, so the search begins at sign 1.
  for other in 1..stops.size {
    if other == place or other == place + 1 { continue }
    if is_tempting(stops[other], stops[place], next) { found.push(other) }
  }

  found
}

// A sign tempts the handler if it's near their line, they can read it, and it comes no later than
// the right one does.
fn is_tempting(other: Stop, leaving: Stop, next: Stop) -> Bool {
  (eye, heading) = (leaving.exit(), leaving.departure())
  seen = other.stand().seen_from(eye, heading)
  is_in_view = seen.left.abs() <= field_of_view and seen.left.abs() < seen.ahead
  is_readable = other.sign.facing.angle_to(heading.opposite()) <= 1
  comes_first = not next.is_on_course or seen.ahead <= next.stand().seen_from(eye, heading).ahead
  is_in_view and is_readable and comes_first
}
