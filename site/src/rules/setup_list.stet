// The rows of the printed setup list.
import fields
import ./checks { Verdict }
import ./exercise { Exercise }
import ./pacing { Pace, Walk }
import ./ring { Ring }
import ./route { Stop }
import ./units { Units }

pub data Step {
  id: Int,
  number: Text,
  exercise: Exercise,
  directions: Text,
  standing: Text,
  from_west: Text,
  from_north: Text,
}

pub Step is fields.Fields

pub fn steps(ring: Ring, verdicts: [Verdict], units: Units, pace: Pace) -> List<Step> {
  List.filled_by(verdicts.size, place => {
    sign = verdicts[place].stop.sign
    Step {
      id: sign.id,
      number: if sign.exercise.family == :ends { "" } else { "{place}" },
      exercise: sign.exercise,
      directions: directions(ring, verdicts, place, pace),
      standing: standing(verdicts[place].stop, pace),
      from_west: units.show(sign.at.x),
      from_north: units.show(sign.at.y),
    }
  })
}

fn directions(ring: Ring, verdicts: [Verdict], place: Size, pace: Pace) -> Text {
  stop = verdicts[place].stop
  if place == 0 {
    (corner, walks) = pacing.walks_to_start(ring, stop.sign.at, pace)
    return from_landmark("the {corner.label} corner", walks)
  }

  last_spot = if place == 1 { "the starting spot" } else { "spot {place - 1}" }
  from_landmark(last_spot, pacing.walks_between(verdicts[place - 1].stop, stop, pace))
}

fn from_landmark(landmark: Str, walks: [Walk]) -> Text {
  if walks.is_empty() { return "Stay at {landmark}." }
  legs = walks.map(walk => "{pacing.show(walk.half_paces)} {walk.heading.label}")
  "From {landmark}, {legs.join(", then ")}."
}

fn standing(stop: Stop, pace: Pace) -> Text {
  offset = if stop.stands_ahead() {
    "{paces(route.stand_ahead(stop.sign.exercise), pace)} {stop.arrival.label}"
  } else {
    "{paces(route.stand_to_right, pace)} {stop.arrival.right().label}"
  }

  sign = "{offset}, facing {stop.sign.facing.label}."
  cones = stop.sign.exercise.cones
  if cones == 0 { return sign }
  spacing = paces(route.cone_spacing, pace)
  "{sign} {cones} cones {stop.arrival.label} of the spot, one every {spacing}."
}

fn paces(inches: Int, pace: Pace) -> Text { pacing.show(pacing.in_half_paces(inches, pace)) }

pub fn equipment(verdicts: [Verdict]) -> Text {
  holders = "Bring {verdicts.size} sign holders"
  cones = verdicts.sum(verdict => verdict.stop.sign.exercise.cones)
  if cones == 0 { "{holders}." } else { "{holders} and {cones} cones." }
}
