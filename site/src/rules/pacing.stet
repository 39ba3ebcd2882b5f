// Turns a course into directions for setting it out on foot.
import ./geometry { Heading, Point }
import ./ring { Ring }
import ./route { Stop }

// The length of the instructor's step, in inches.
pub const shortest_pace = 16
pub const longest_pace = 44
pub type Pace = Int where shortest_pace <= it <= longest_pace

// A straight walk. It's counted in half paces, which is about as finely as anyone can step.
pub data Walk { heading: Heading, half_paces: Int }

// The walks from one sign's spot to the next one's: along the cones if there are any, on along the
// handler's line, and then sideways if the spot is off that line.
pub fn walks_between(last: Stop, next: Stop, pace: Pace) -> List<Walk> {
  past_cones = route.run_on(last.sign.exercise)
  heading = next.arrival
  seen = next.sign.at.seen_from(next.from, heading)
  aside = walk(if seen.left > 0 { heading.left() } else { heading.right() }, seen.left.abs(), pace)
  walks: List<Walk> = if heading == last.arrival {
    [walk(heading, past_cones + seen.ahead, pace), aside]
  } else {
    [walk(last.arrival, past_cones, pace), walk(heading, seen.ahead, pace), aside]
  }

  walks.filter(it => it.half_paces > 0)
}

fn walk(heading: Heading, inches: Int, pace: Pace) -> Walk {
  Walk { heading, half_paces: in_half_paces(inches, pace) }
}

pub fn in_half_paces(inches: Int, pace: Pace) -> Int {
  require inches >= 0

  // It's never out by more than a quarter of a pace.
  claim -pace <= 2 * result * pace - 4 * inches <= pace

  (4 * inches + pace) / (2 * pace)
}

pub fn show(half_paces: Int) -> Text {
  whole = if half_paces == 1 { "" } else { "{half_paces / 2}" }
  half = if half_paces % 2 == 1 { "½" } else { "" }
  "{whole}{half} {if half_paces is 1 | 2 { "pace" } else { "paces" }}"
}

// The corner of the ring that's nearest to Start, and the walks from there.
pub fn walks_to_start(ring: Ring, start: Point, pace: Pace) -> (Heading, List<Walk>) {
  (to_east, to_south) = (ring.width - start.x, ring.length - start.y)
  across = if start.x <= to_east { walk(:east, start.x, pace) } else { walk(:west, to_east, pace) }
  along = if start.y <= to_south {
    walk(:south, start.y, pace)
  } else {
    walk(:north, to_south, pace)
  }

  (corner_behind(across.heading, along.heading), [across, along].filter(it => it.half_paces > 0))
}

table corner_behind(across: Heading, along: Heading) -> Heading {
  :east | :south => :north_west
  :east | _      => :south_west
  _     | :south => :north_east
  _     | _      => :south_east
}
