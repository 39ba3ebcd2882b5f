// The rows of the printed setup list.
import fields
import ./exercise { Exercise }
import ./obstacle { Obstacle }
import ./pacing { Pace, Tour }
import ./ring { Ring }
import ./route { Stop }
import ./units { Units }
import ./verdict { Verdict }

pub data Step {
  id: Int,
  number: Text,
  exercise: Exercise,
  directions: Text,
  standing: Text,
  from_west: Text,
  from_north: Text,
}

pub Step is fields.Fields

pub fn steps(
  ring: Ring,
  obstacles: [Obstacle],
  verdicts: [Verdict],
  units: Units,
  pace: Pace,
) -> List<Step> {
  tour = pacing.tour(ring, obstacles, verdicts.map(verdict => verdict.stop), pace)
  List.filled_by(verdicts.size, place => {
    sign = verdicts[place].stop.sign
    Step {
      id: sign.id,
      number: if sign.exercise.family == :ends { "" } else { "{place}" },
      exercise: sign.exercise,
      directions: directions(tour, place),
      standing: standing(verdicts[place].stop, pace),
      from_west: units.show(sign.at.x),
      from_north: units.show(sign.at.y),
    }
  })
}

const by_the_tape = "Find it with the tape."

fn directions(tour: Tour, place: Size) -> Text {
  landmark = match place {
    0 => {
      corner = tour.corner else return by_the_tape
      "the {corner.label} corner"
    }
    1 => "the starting spot"
    else => "spot {place - 1}"
  }

  walks = tour.walks[place] else return by_the_tape
  if walks.is_empty() { return "Stay at {landmark}." }
  legs = walks.map(walk => "{pacing.show(walk.half_paces)} {walk.heading.label}")
  "From {landmark}, {legs.join(", then ")}."
}

fn standing(stop: Stop, pace: Pace) -> Text {
  offset = if stop.stands_ahead() {
    "{paces(route.stand_ahead(stop.sign.exercise), pace)} {stop.arrival.label}"
  } else {
    "{paces(route.stand_to_right, pace)} {stop.arrival.right().label}"
  }

  sign = "{offset}, facing {stop.sign.facing.label}."
  cones = stop.sign.exercise.cones
  if cones == 0 { return sign }

  // Each cone is counted from the spot, so that the rounding doesn't add up along the line.
  counts = List.filled_by(cones, i => pacing.in_half_paces((i + 1) * route.cone_spacing, pace))
  (nearer, last) = (counts[..cones - 1].map(pacing.number), pacing.show(counts[cones - 1]))
  "{sign} {cones} cones {stop.arrival.label} of the spot, at {nearer.join(", ")} and {last}."
}

fn paces(inches: Int, pace: Pace) -> Text { pacing.show(pacing.in_half_paces(inches, pace)) }

pub fn equipment(verdicts: [Verdict]) -> Text {
  holders = "Bring {verdicts.size} sign holders"
  cones = verdicts.sum(verdict => verdict.stop.sign.exercise.cones)
  if cones == 0 { "{holders}." } else { "{holders} and {cones} cones." }
}
