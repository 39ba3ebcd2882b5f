// Spots the wrong signs that lie temptingly ahead.
import ./geometry { foot, inches_along }
import ./route { Stop }

// A handler who looks up for the next sign takes in this much on each side of their line.
pub const field_of_view = 5 * foot

// Whether the handler, on leaving the sign at `place`, could take `other` for the next one. That's
// never Start, the sign that they're leaving or the right one, and nobody looks on from Finish.
pub spec fn is_decoy(stops: [Stop], place: Size, other: Size) -> Bool {
  opaque

  place + 1 < stops.size
    and 0 < other < stops.size
    and other != place
    and other != place + 1
    and tempts(stops[other], stops[place], stops[place + 1])
}

// A sign tempts the handler if it's within 5 ft of their line and more ahead than aside, faces them
// to within 45°, and comes no later than the right one, if that's on course.
spec fn tempts(other: Stop, leaving: Stop, next: Stop) -> Bool {
  opaque

  (eye, way, facing) = (leaving.exit(), leaving.departure(), other.sign.facing)
  ahead = inches_along(way, eye, other.stand())
  aside = inches_along(way.left(), eye, other.stand()).abs()
  aside <= 60
    and aside < ahead
    and (facing == way.turned(3) or facing == way.turned(4) or facing == way.turned(5))
    and if next.is_on_course { ahead <= inches_along(way, eye, next.stand()) } else { true }
}

// The places of the signs that could be taken for the next one, on leaving the sign at `place`.
pub fn after(stops: [Stop], place: Size) -> List<Size> {
  claim every decoy in result { decoy < stops.size and decoy != place and decoy != place + 1 }
  claim every other: Size { result.has(other) == is_decoy(stops, place, other) }

  next = stops.get(place + 1) else return []
  var found = List<Size>()

  // Nobody mistakes Start for an exercise, so the search begins at sign 1.
  for other in 1..stops.size {
    invariant every sign: Size {
      found.has(sign) == (sign < other and is_decoy(stops, place, sign))
    }

    if other == place or other == place + 1 { continue }
    if is_tempting(stops[other], stops[place], next) { found.push(other) }
  }

  found
}

fn is_tempting(other: Stop, leaving: Stop, next: Stop) -> Bool {
  claim result == tempts(other, leaving, next)

  (eye, heading) = (leaving.exit(), leaving.departure())
  seen = other.stand().seen_from(eye, heading)
  is_in_view = seen.left.abs() <= field_of_view and seen.left.abs() < seen.ahead
  is_readable = other.sign.facing.angle_to(heading.opposite()) <= 1
  comes_first = not next.is_on_course or seen.ahead <= next.stand().seen_from(eye, heading).ahead
  is_in_view and is_readable and comes_first
}
