// Turns a course into directions for setting it out on foot.
import ./geometry { Heading, Point }
import ./ring { Ring }
import ./route { Stop }
import ./trail { Dot }

// The length of the instructor's step, in inches.
pub const shortest_pace = 16
pub const longest_pace = 44
pub type Pace = Int where shortest_pace <= it <= longest_pace

// A straight walk. It's counted in half paces, which is about as finely as anyone can step.
pub data Walk { heading: Heading, half_paces: Int }

// The corner that the instructor sets off from, and for each sign, the walks that bring her to it.
pub data Tour { corner: Heading, walks: List<List<Walk>> }

// Where the walks so far have really brought her. Each one is counted from there, and not from
// where she ought to be, so that it makes up for the rounding of those before it.
type Pacer { at: Dot, pace: Pace }

pub fn tour(ring: Ring, stops: [Stop], pace: Pace) -> Tour {
  start = stops[0].sign.at
  (is_east, is_south) = (2 * start.x > ring.width, 2 * start.y > ring.length)
  post = Point {
    x: if is_east { ring.width } else { 0 },
    y: if is_south { ring.length } else { 0 },
  }

  var pacer = Pacer { at: Dot.at(post), pace }
  var walks: List<List<Walk>> = [pacer.walks_to(start, :east)]
  for place in 1..stops.size {
    walks.push(pacer.walks_between(stops[place - 1], stops[place]))
  }

  Tour { corner: corner_toward(is_east, is_south), walks }
}

table corner_toward(is_east: Bool, is_south: Bool) -> Heading {
  false | false => :north_west
  false | true  => :south_west
  true  | false => :north_east
  true  | true  => :south_east
}

// If the handler turns off after some cones, she first goes along those.
fn Pacer.walks_between(edit self, last: Stop, next: Stop) -> List<Walk> {
  var walks = List<Walk>()
  if next.from != last.sign.at and next.arrival != last.arrival {
    @draw_level(next.from, last.arrival, edit walks)
  }

  walks + @walks_to(next.sign.at, next.arrival)
}

// Goes along a line, and then sideways if the target is off it.
fn Pacer.walks_to(edit self, target: Point, line: Heading) -> List<Walk> {
  var walks = List<Walk>()
  @draw_level(target, line, edit walks)
  @draw_level(target, line.left(), edit walks)
  walks
}

// Walks either way along a line until she's level with the target, if a step would get her nearer.
fn Pacer.draw_level(edit self, target: Point, line: Heading, edit walks: List<Walk>) {
  (dx, dy) = (F64(line.dx) / 1000.0, F64(line.dy) / 1000.0)
  ahead = (F64(target.x) - @at.x) * dx + (F64(target.y) - @at.y) * dy
  if 4.0 * ahead.abs() <= F64(@pace) { return }

  half_paces = in_half_paces(ahead.abs().ceil().to_int_clamped(), @pace)
  walks.push(Walk { heading: if ahead > 0.0 { line } else { line.opposite() }, half_paces })
  walked = F64(half_paces * @pace) / if ahead > 0.0 { 2.0 } else { -2.0 }
  @at = Dot { x: @at.x + walked * dx, y: @at.y + walked * dy }
}

pub fn in_half_paces(inches: Int, pace: Pace) -> Int {
  require inches >= 0

  // It's never out by more than a quarter of a pace.
  claim -pace <= 2 * result * pace - 4 * inches <= pace

  (4 * inches + pace) / (2 * pace)
}

pub fn number(half_paces: Int) -> Text {
  whole = if half_paces == 1 { "" } else { "{half_paces / 2}" }
  if half_paces % 2 == 1 { "{whole}½" } else { whole }
}

pub fn show(half_paces: Int) -> Text {
  "{number(half_paces)} {if half_paces is 1 | 2 { "pace" } else { "paces" }}"
}
