// Finds a second place on the map for each number that a later sign's spot would hide.
import ./geometry { Heading, Point }
import ./route { Stop }

// Two numbers that are this far apart can both be read.
const readable_gap = 20

// This is from the middle of a card to just beyond its corner.
const card_reach = 31

pub data Spare { key place: Size, at: Point }

// A spare goes at its card's north-west corner, or else wherever round the card has most room.
pub fn spares(stops: [Stop]) -> List<Spare> {
  var taken = stops.map(stop => stop.sign.at), found = List<Spare>()
  for place in 1..stops.size - 1 {
    (spot, card) = (stops[place].sign.at, stops[place].stand())
    is_hidden = stops[place + 1..].any(later => later.sign.at.is_nearer_than(readable_gap, spot))
    if not is_hidden { continue }

    choices = Heading.all.reversed().map(way => card.moved(way, card_reach))
    at = choices.min_by(choice => crowding(choice, taken)) else panic("there are eight choices")
    taken.push(at)
    found.push(Spare { place, at })
  }

  found
}

fn crowding(at: Point, taken: [Point]) -> Int {
  taken.sum(other => max(readable_gap - at.distance_to(other), 0))
}
