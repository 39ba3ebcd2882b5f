// The rows of the printed setup list.
import fields
import ./exercise { Exercise }
import ./layout { Layout }
import ./pacing { Directions, Pace }
import ./route { Stop }
import ./units { Units }

pub data Step {
  id: Int,
  number: Text,
  exercise: Exercise,
  directions: Text,
  standing: Text,
  from_west: Text,
  from_north: Text,
}

pub Step is fields.Fields

pub fn steps(layout: Layout, units: Units, pace: Pace) -> List<Step> {
  tour = pacing.tour(layout, pace)
  List.filled_by(layout.stops.size, place => {
    sign = layout.stops[place].sign
    Step {
      id: sign.id,
      number: if sign.exercise.family == :ends { "" } else { "{place}" },
      exercise: sign.exercise,
      directions: tour[place].map(in_words) else "Find it with the tape.",
      standing: standing(layout.stops[place], pace),
      from_west: units.show(sign.at.x),
      from_north: units.show(sign.at.y),
    }
  })
}

fn in_words(directions: Directions) -> Text {
  Directions { from, walks } = directions
  landmark = match from {
    :corner(corner) => "the {corner.label} corner"
    :spot(0) => "the starting spot"
    :spot(place) => "spot {place}"
  }

  if walks.is_empty() { return "Stay at {landmark}." }
  legs = walks.map(walk => "{pacing.show(walk.half_paces)} {walk.heading.label}")
  "From {landmark}, {legs.join(", then ")}."
}

fn standing(stop: Stop, pace: Pace) -> Text {
  offset = if stop.stands_ahead() {
    "{paces(route.stand_ahead(stop.sign.exercise), pace)} {stop.arrival.label}"
  } else {
    "{paces(route.stand_to_right, pace)} {stop.arrival.right().label}"
  }

  sign = "{offset}, facing {stop.sign.facing.label}."
  cones = stop.sign.exercise.cones
  if cones == 0 { return sign }

  // Each cone is counted from the spot, so that the rounding doesn't add up along the line.
  counts = List.filled_by(cones, i => pacing.in_half_paces((i + 1) * route.cone_spacing, pace))
  (nearer, last) = (counts[..cones - 1].map(pacing.number), pacing.show(counts[cones - 1]))
  "{sign} {cones} cones {stop.arrival.label} of the spot, at {nearer.join(", ")} and {last}."
}

fn paces(inches: Int, pace: Pace) -> Text { pacing.show(pacing.in_half_paces(inches, pace)) }

pub fn equipment(stops: [Stop]) -> Text {
  holders = "Bring {stops.size} sign holders"
  cones = stops.sum(stop => stop.sign.exercise.cones)
  if cones == 0 { "{holders}." } else { "{holders} and {cones} cones." }
}
