// Sizes and places what's written on the map, so that it can be read.
import ./geometry { Heading, Point, foot }
import ./ring { Ring }
import ./route { Stop }

// A map fills the same frame whatever its ring, so writing has to grow with the ring. It's enlarged
// this many times, which keeps it as it is in a ring of 50 × 40 ft.
pub fn scale_for(ring: Ring) -> F64 {
  max(1.0, max(F64(ring.width) / F64(50 * foot), F64(ring.length) / F64(40 * foot)))
}

pub fn text_size(scale: F64) -> F64 { 10.0 * scale }

// A number and its disc grow no more than they must, since the sign's card is close beside them.
pub fn number_size(scale: F64) -> F64 { max(11.5, text_size(scale)) }
pub fn disc_radius(scale: F64) -> Int { max(11, (0.75 * number_size(scale)).to_int_clamped()) }

// This is from the middle of a card to just beyond its edge.
const card_reach = 20

pub data Spare { key place: Size, at: Point }

// A second place for each number that a later sign's spot would hide. It's at the card's north-west
// corner, or else wherever round the card has most room.
pub fn spares(stops: [Stop], scale: F64) -> List<Spare> {
  // Two numbers that are this far apart can both be read.
  readable_gap = 2 * disc_radius(scale) - 2

  var taken = stops.map(stop => stop.sign.at), found = List<Spare>()
  for place in 1..stops.size - 1 {
    (spot, card) = (stops[place].sign.at, stops[place].stand())
    is_hidden = stops[place + 1..].any(later => later.sign.at.is_nearer_than(readable_gap, spot))
    if not is_hidden { continue }

    choices = Heading.all.reversed().map(way => card.moved(way, card_reach + disc_radius(scale)))
    at = choices.min_by(choice => crowding(choice, taken, readable_gap)) else panic("there are eight choices")
    taken.push(at)
    found.push(Spare { place, at })
  }

  found
}

fn crowding(at: Point, taken: [Point], gap: Int) -> Int {
  taken.sum(other => max(gap - at.distance_to(other), 0))
}
