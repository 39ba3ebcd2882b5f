// Follows the handler from Start to Finish, turning them as each sign says.
import ./course { Course, Sign }
import ./exercise { Exercise }
import ./geometry { Heading, Point, foot, inches_along, is_within }

// A handler drifts this far to one side to reach a sign, without noticing a change of direction.
pub const drift = 2 * foot

pub const cone_spacing = 6 * foot
pub const stand_to_right = 3 * foot

// The handler's visit to one sign. They walk to it from `from`, which is where the last exercise
// ended. `is_on_course` says whether the heading that they had there really leads to it.
pub data Stop { sign: Sign, from: Point, is_on_course: Bool, arrival: Heading }

pub fn Stop.walk_length(self) -> Int { @from.distance_to(@sign.at) }
pub fn Stop.departure(self) -> Heading { @arrival.turned(@sign.exercise.turn) }

// How far beyond its spot an exercise ends.
pub table run_on(exercise: Exercise) -> Int {
  :weave_once                   => 4 * cone_spacing + cone_spacing / 2
  :spiral_left or :spiral_right => cone_spacing + cone_spacing / 2
  else                          => 0
}

pub fn Stop.exit(self) -> Point {
  claim if @sign.exercise.cones == 0 { result == @sign.at }
  claim if is_within(@sign.at, 2000) { is_within(result, 3000) }

  @sign.at.moved(@arrival, run_on(@sign.exercise))
}

// The cones stand in a line beyond the spot. They're measured from where the exercise ends, so that
// on a diagonal, rounding takes nothing from the gap that a spiral is left by.
pub fn Stop.cones(self) -> List<Point> {
  List.filled_by(@sign.exercise.cones, i => {
    @exit().moved(@arrival, (i + 1) * cone_spacing - run_on(@sign.exercise))
  })
}

// As at a trial, a sign stands on the handler's right, or in their path if they turn away at it.
pub fn Stop.stands_ahead(self) -> Bool { @sign.exercise.cones == 0 and @departure() != @arrival }

// The dog passes a Bear Right's sign on a slant, and at 4 ft that would leave it less than 3 ft.
pub table stand_ahead(exercise: Exercise) -> Int {
  :bear_right => 5 * foot
  else        => 4 * foot
}

pub fn Stop.stand(self) -> Point {
  spec exercise = @sign.exercise
  claim if exercise.cones > 0 or exercise.turn % 8 == 0 {
    result == @sign.at.moved(@arrival.right(), 36)
  } else {
    result == @sign.at.moved(@arrival, if exercise == :bear_right { 60 } else { 48 })
  }

  if @stands_ahead() { return @sign.at.moved(@arrival, stand_ahead(@sign.exercise)) }
  @sign.at.moved(@arrival.right(), stand_to_right)
}

pub fn leads_to(from: Point, heading: Heading, target: Point) -> Bool {
  // The spot is ahead, within 2 ft of the line, and less than 1 in 3 to one side.
  spec aside = inches_along(heading.left(), from, target).abs()
  claim result == (aside <= 24 and 3 * aside < inches_along(heading, from, target))

  seen = target.seen_from(from, heading)

  // Close up, even a small drift would be a swerve, so it can't be more than one in three.
  seen.ahead > 0 and seen.left.abs() <= drift and 3 * seen.left.abs() < seen.ahead
}

fn set_off(start: Sign) -> Stop {
  Stop { sign: start, from: start.at, is_on_course: true, arrival: start.facing.opposite() }
}

// The heading on which a handler who leaves this stop reaches `target`. One who has been sent the
// wrong way heads straight for it, so that a single mistake doesn't condemn the rest of the course.
pub fn Stop.approach_to(self, target: Point) -> Heading {
  if leads_to(@exit(), @departure(), target) { return @departure() }
  @exit().heading_to(target) else @departure()
}

// Whether the walk to a sign starts behind its printed side, or level with it. This goes by the
// two ends of the walk alone, and not by any heading that was worked out for it.
pub spec fn is_met_from_behind(stop: Stop) -> Bool {
  opaque

  (from, at, facing) = (stop.from, stop.sign.at, stop.sign.facing)
  from != at and (from.x - at.x) * facing.dx + (from.y - at.y) * facing.dy <= 0
}

// The handler walks on from where the last exercise ended, and arrives on the heading that it left
// them on. If that doesn't lead to the sign, it's off course, and they walk straight to it.
pub spec fn is_reached_from(stop: Stop, last: Stop) -> Bool {
  opaque

  left_on = last.arrival.turned(last.sign.exercise.turn)
  straight = stop.from.heading_to(stop.sign.at) else left_on
  stop.from == last.exit()
    and stop.is_on_course == leads_to(stop.from, left_on, stop.sign.at)
    and stop.arrival == if stop.is_on_course { left_on } else { straight }
}

pub fn Stop.walk_to(self, sign: Sign) -> Stop {
  proved require is_within(@sign.at, 2000) and is_within(sign.at, 2000)
  claim never panics
  claim result.sign == sign and is_reached_from(result, self)
  claim if result.is_on_course { result.arrival == @arrival.turned(@sign.exercise.turn) }
  claim if is_met_from_behind(result) { sign.facing.angle_to(result.arrival) <= 2 }

  Stop {
    sign,
    from: @exit(),
    is_on_course: leads_to(@exit(), @departure(), sign.at),
    arrival: @approach_to(sign.at),
  }
}

// Returns a stop for each sign, in order.
pub fn follow(course: Course) -> List<Stop> {
  claim never panics
  claim result.size == course.signs.size
  claim every place, stop in result { stop.sign == course.signs[place] }

  // The handler sets off facing Start's printed side, and each sign turns them toward the next.
  claim result[0] == set_off(course.signs[0])
  claim result[0].is_on_course and result[0].arrival == course.signs[0].facing.opposite()
  claim every place in 1..result.size {
    result[place] == result[place - 1].walk_to(course.signs[place])
  }

  claim every place in 1..result.size { is_reached_from(result[place], result[place - 1]) }
  claim every stop in result {
    if is_met_from_behind(stop) { stop.sign.facing.angle_to(stop.arrival) <= 2 }
  }

  var stops: List<Stop> = [set_off(course.signs[0])]
  for place in 1..course.signs.size { stops.push(stops[place - 1].walk_to(course.signs[place])) }

  stops
}

// Apart from Start, the way that a sign faces makes no difference to the way that the handler goes.
pub proof fn facing_steers_nobody(course: Course, turned: Course, place: Size) {
  require place < course.signs.size and turned.signs.size == course.signs.size
  require turned.signs[0].facing == course.signs[0].facing
  require every i, sign in course.signs {
    turned.signs[i].at == sign.at and turned.signs[i].exercise == sign.exercise
  }

  claim follow(turned)[place].arrival == follow(course)[place].arrival

  if place > 0 { facing_steers_nobody(course, turned, place - 1) }
}
