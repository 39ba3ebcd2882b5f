// Lays out the way that the team goes, as straight stretches. dog_room.stet measures along these.
import ./geometry { Heading, Point, foot, inches_along }
import ./route { Stop, cone_spacing }

// The handler passes this far from the middle of a cone.
pub const swing = 2 * foot

// A straight part of the handler's walk. One moment of a turn is a stretch with no length.
pub data Stretch { from: Point, to: Point, heading: Heading }

// From where the last exercise ended to a sign's spot, whether or not the course leads there.
pub fn straight_walk(stop: Stop) -> Stretch {
  Stretch { from: stop.from, to: stop.sign.at, heading: stop.arrival }
}

// The walk up to a sign. If the course doesn't lead there, all that's known is where it ends.
pub fn approach(stop: Stop) -> Stretch {
  claim result.to == stop.sign.at and result.heading == stop.arrival
  claim result.from == if stop.is_on_course { stop.from } else { result.to }

  if stop.is_on_course { straight_walk(stop) } else { standing(stop.sign.at, stop.arrival) }
}

// The turn toward a sign that's off course, and the straight walk to it.
pub fn detour(last: Stop, stop: Stop) -> List<Stretch> {
  claim every stretch: Stretch {
    is_walk = stretch == Stretch { from: stop.from, to: stop.sign.at, heading: stop.arrival }
    is_turn = stretch.from == stop.from
      and stretch.to == stop.from
      and is_turned_to(stretch.heading, last, stop)
    result.has(stretch) == (not stop.is_on_course and (is_walk or is_turn))
  }

  if stop.is_on_course { return [] }
  turn = Heading.all.filter(heading => is_in_shorter_turn(heading, last, stop))
  prove every heading: Heading { turn.has(heading) == is_turned_to(heading, last, stop) }
  turn.map(heading => standing(stop.from, heading)) + [straight_walk(stop)]
}

// Whether the handler comes to face this way in the shorter turn onto a walk. A half turn goes
// round by the side that the sign is on, or by either if it's straight behind them.
pub spec fn is_turned_to(heading: Heading, last: Stop, stop: Stop) -> Bool {
  opaque

  leaving = last.departure()
  (step, turn) = ((Int(heading) - Int(leaving) + 8) % 8, (Int(stop.arrival) - Int(leaving) + 8) % 8)
  left = inches_along(leaving.left(), stop.from, stop.sign.at)
  (0 < step <= turn and (turn < 4 or (turn == 4 and left <= 0)))
    or (turn <= step and (turn > 4 or (turn == 4 and left >= 0)))
}

// The heading that the turn begins on belongs to the last exercise.
fn is_in_shorter_turn(heading: Heading, last: Stop, stop: Stop) -> Bool {
  claim result == is_turned_to(heading, last, stop)

  leaving = last.departure()
  (so_far, whole) = (leaving.angle_to(heading), leaving.angle_to(stop.arrival))
  if so_far == 0 or so_far + heading.angle_to(stop.arrival) > whole { return false }
  if whole < 4 or so_far == 4 { return true }

  // Every heading is on one of the two ways round a half turn.
  left = stop.sign.at.seen_from(stop.from, leaving).left
  if heading.angle_to(leaving.left()) <= 1 { left >= 0 } else { left <= 0 }
}

// Where the handler goes during a sign's exercise.
pub fn workings(stop: Stop) -> List<Stretch> {
  spec exercise = stop.sign.exercise
  spec last = result[result.size - 1]
  claim result.size > 0 and result[0].from == stop.sign.at and result[0].heading == stop.arrival
  claim last.to == stop.exit() and last.heading == stop.departure()

  // With no cones, the handler stays on the spot, and faces each heading that the turn goes
  // through.
  claim if exercise.cones == 0 {
    result.size == exercise.turn.abs() + 1 and every step, stretch in result {
      turned = if exercise.turn < 0 { 8 - step } else { step }
      stretch.from == stop.sign.at
        and stretch.to == stop.sign.at
        and Int(stretch.heading) == (Int(stop.arrival) + turned) % 8
    }
  }

  if stop.sign.exercise.cones == 0 { pivot(stop) } else { among_cones(stop) }
}

// These stretches bound the curve that the handler really walks.
fn among_cones(stop: Stop) -> List<Stretch> {
  is_clockwise = stop.sign.exercise != :spiral_left
  sides = lap(stop, is_clockwise)
  bend = if is_clockwise { 1 } else { -1 }
  circuit = sides.flat_map(side => [side, standing(side.to, side.heading.turned(bend))])
  (out, back) = (sides[0], sides[2])

  way_in = Stretch { from: stop.sign.at, to: out.from, heading: stop.arrival }
  middle = Stretch { ..way_in, to: stop.cones()[stop.sign.exercise.cones - 1] }
  other_side = Stretch { from: back.to, to: back.from, heading: stop.arrival }
  leaving = standing(stop.exit(), stop.departure())
  match stop.sign.exercise {
    :weave_once => [
      Stretch { ..middle, to: stop.exit() },
      other_side,
      out,
      back_to_the_line(stop),
      leaving,
    ]
    :weave_twice =>
      [middle, other_side] + circuit[..5] + [Stretch { ..leaving, from: stop.cones()[0] }]
    :spiral_right => [middle, other_side, way_in] + circuit + [leaving]
    else => [way_in] + circuit + [leaving]
  }
}

// After its last cone, Weave Once cuts back in on a diagonal, which swings the dog out ahead.
fn back_to_the_line(stop: Stop) -> Stretch {
  Stretch {
    from: stop.exit().moved(stop.arrival, -swing).moved(stop.arrival.left(), swing),
    to: stop.exit(),
    heading: stop.arrival.turned(1),
  }
}

fn standing(at: Point, heading: Heading) -> Stretch { Stretch { from: at, to: at, heading } }

// The handler faces each way in between as they turn, and the dog swings round with them.
fn pivot(stop: Stop) -> List<Stretch> {
  turn = stop.sign.exercise.turn
  List.filled_by(turn.abs() + 1, step => {
    standing(stop.sign.at, stop.arrival.turned(if turn < 0 { -step } else { step }))
  })
}

// The four sides of a lap round the cones, starting with the one that leads away from the sign.
fn lap(stop: Stop, is_clockwise: Bool) -> List<Stretch> {
  out = stop.arrival
  across = if is_clockwise { out.right() } else { out.left() }
  near = stop.sign.at.moved(out, cone_spacing - swing)
  far = stop.sign.at.moved(out, stop.sign.exercise.cones * cone_spacing + swing)
  corners = [
    near.moved(across, -swing),
    far.moved(across, -swing),
    far.moved(across, swing),
    near.moved(across, swing),
  ]
  headings = [out, across, out.opposite(), across.opposite()]
  List.filled_by(4, i => Stretch {
    from: corners[i],
    to: corners[(i + 1) % 4],
    heading: headings[i],
  })
}
