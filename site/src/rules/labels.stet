// Sizes and places the map's writing and arrows, so that they can be read.
import ./dog_room { Pinch }
import ./geometry { Heading, Point, foot }
import ./ring { Ring }
import ./route { Stop }
import ./verdict { Verdict }

// A map fills the same frame whatever its ring, so writing has to grow with the ring. It's enlarged
// this many times, which keeps it as it is in a ring of 50 × 40 ft.
pub fn scale_for(ring: Ring) -> F64 {
  max(1.0, max(F64(ring.width) / F64(50 * foot), F64(ring.length) / F64(40 * foot)))
}

pub fn text_size(scale: F64) -> F64 { 10.0 * scale }

// A number and its disc grow no more than they must, since the sign's card is close beside them.
pub fn number_size(scale: F64) -> F64 { max(11.5, text_size(scale)) }
pub fn disc_radius(scale: F64) -> Int { max(11, (0.75 * number_size(scale)).to_int_clamped()) }

// This is from the middle of a card to just beyond its edge.
const card_reach = 20

pub data Spare { key place: Size, at: Point }

// A second place for each number that a later sign's spot would hide. It's at the card's north-west
// corner, or else wherever round the card has most room.
pub fn spares(stops: [Stop], scale: F64) -> List<Spare> {
  // Two numbers that are this far apart can both be read.
  readable_gap = 2 * disc_radius(scale) - 2

  var taken = stops.map(stop => stop.sign.at), found = List<Spare>()
  for place in 1..stops.size - 1 {
    (spot, card) = (stops[place].sign.at, stops[place].stand())
    is_hidden = stops[place + 1..].any(later => later.sign.at.is_nearer_than(readable_gap, spot))
    if not is_hidden { continue }

    choices = Heading.all.reversed().map(way => card.moved(way, card_reach + disc_radius(scale)))
    at = choices.min_by(choice => crowding(choice, taken, readable_gap))
      else panic("there are eight choices")
    taken.push(at)
    found.push(Spare { place, at })
  }

  found
}

pub const paw_radius = 11

// A paw marks a squeeze, where the dog would be.
pub fn paw(pinch: Pinch) -> Point { pinch.at.moved(pinch.heading.left(), 23) }

pub fn paws(verdicts: [Verdict]) -> List<Point> {
  verdicts
    .flat_map(verdict => verdict.problems)
    .filter_map(problem => if problem is :dog_squeezed(pinch) { paw(pinch) } else { none })
}

// This is from an arrow's middle to its tip.
const arrow_reach = 6

// Two arrows that are this far apart have a clear gap between them.
const arrow_gap = 22

// The places that an arrow may have, in twelfths of its leg. Those past halfway come first, so that
// the arrows of a walk out and back point away from each other.
const twelfths = [8, 4, 9, 3, 7, 5, 10, 2, 6]

// Where each leg's arrow goes. That's halfway along it, unless another arrow or a number is there.
pub fn arrows(stops: [Stop], scale: F64) -> List<Point> {
  spots = stops.map(stop => stop.sign.at)
  middles = stops[1..].map(stop => along(stop, 6))
  spot_gap = disc_radius(scale) + arrow_reach
  is_clear = middles.map(at => {
    middles.count(other => other.is_nearer_than(arrow_gap, at)) == 1
      and not spots.any(spot => spot.is_nearer_than(spot_gap, at))
  })

  var placed = copy middles, taken = List<Point>()
  for leg, at in middles {
    if is_clear[leg] { taken.push(at) }
  }

  for leg, stop in stops[1..] {
    if is_clear[leg] { continue }
    best = twelfths.map(share => along(stop, share)).min_by(at => {
      (crowding(at, taken, arrow_gap), crowding(at, spots, spot_gap))
    })

    placed[leg] = best else panic("there are nine choices")
    taken.push(placed[leg])
  }

  placed
}

fn along(stop: Stop, share: Int) -> Point {
  (from, to) = (stop.from, stop.sign.at)
  Point {
    x: (from.x * (12 - share) + to.x * share) / 12,
    y: (from.y * (12 - share) + to.y * share) / 12,
  }
}

fn crowding(at: Point, taken: [Point], gap: Int) -> Int {
  taken.sum(other => max(gap - at.distance_to(other), 0))
}
