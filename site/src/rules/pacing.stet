// Turns a course into directions for setting it out on foot.
import ./area { Area }
import ./footsteps
import ./geometry { Heading, Point }
import ./layout { Layout }
import ./obstacle { Obstacle }
import ./ring { Ring }
import ./trail { Dot }

// The length of the instructor's step, in inches.
pub const shortest_pace = 16
pub const longest_pace = 44
pub type Pace = Int where shortest_pace <= it <= longest_pace

// A straight walk. It's counted in half paces, which is about as finely as anyone can step.
pub data Walk { heading: Heading, half_paces: Int }

// `Heading` rounds a diagonal step to 0.707 each way, which over a whole list can be inches out.
fn Walk.end(self, from: Dot, pace: Pace) -> Dot {
  (east, south) = (F64(@heading.dx.sign()), F64(@heading.dy.sign()))
  each_way = F64(@half_paces * pace) / 2.0 / east.hypot(south)
  Dot { x: from.x + east * each_way, y: from.y + south * each_way }
}

// In a tie, the earlier of these is used.
pub table Corner | label: Str   | is_east: Bool | is_south: Bool {
  north_west     | "north-west" | false         | false
  south_west     | "south-west" | false         | true
  north_east     | "north-east" | true          | false
  south_east     | "south-east" | true          | true
}

fn Corner.post(self, ring: Ring) -> Point {
  Point { x: if @is_east { ring.width } else { 0 }, y: if @is_south { ring.length } else { 0 } }
}

// The instructor sets off from a corner for Start, and from the last sign's spot for the rest.
pub type Landmark = corner(Corner) | spot(place: Size)

pub data Directions { from: Landmark, walks: List<Walk> }

// Where the walks so far have brought her. Each one is counted from `at`, and not from where she
// ought to be, so that it makes up for the rounding of those before it. `underfoot` is the same
// place with no rounding of the headings, for seeing what she'd walk into.
type Pacer { at: Dot, underfoot: Dot, pace: Pace }

fn Pacer.new(at: Point, pace: Pace) -> Pacer {
  Pacer { at: Dot.at(at), underfoot: Dot.at(at), pace }
}

// Some directions, and where she'd be after following them.
data Way { directions: Directions, end: Pacer }

// Returns the directions to each sign's spot. Where there are none that she can walk, she finds the
// spot with the tape, and goes on from exactly there.
pub fn tour(layout: Layout, pace: Pace) -> List<Directions?> {
  var pacer = Pacer(layout.stops[0].sign.at, pace), rows = List<Directions?>()
  for place, stop in layout.stops {
    way = if place == 0 { way_to_start(layout, pace) } else { pacer.clear_way_to(layout, place) }
    rows.push(way?.directions)
    pacer = way?.end else Pacer(stop.sign.at, pace)
  }

  rows
}

// This is none if every corner's way is blocked.
fn way_to_start(layout: Layout, pace: Pace) -> Way? {
  start = layout.stops[0].sign.at
  corner = try first_corner(layout.ring, layout.obstacles, start)
  var end = Pacer(corner.post(layout.ring), pace)
  walks = end.walk_to(start, :east)
  Way { directions: Directions { from: :corner(corner), walks }, end }
}

// The way goes along the north or south fence, and then straight to Start.
spec fn is_way_clear(post: Point, start: Point, obstacles: [Obstacle]) -> Bool {
  every point: Point {
    is_along_fence = point.y == post.y and min(post.x, start.x) <= point.x <= max(post.x, start.x)
    is_on_way_in = point.x == start.x and min(post.y, start.y) <= point.y <= max(post.y, start.y)
    if is_along_fence or is_on_way_in {
      every obstacle in obstacles { not obstacle.area().holds(point) }
    }
  }
}

// The nearest corner, in a straight line, from which the way to Start touches no obstacle.
fn first_corner(ring: Ring, obstacles: [Obstacle], start: Point) -> Corner? {
  claim if result is some(corner) { is_way_clear(corner.post(ring), start, obstacles) }
  claim every other: Corner {
    if is_way_clear(other.post(ring), start, obstacles) {
      result is some(corner)
        and gap_squared(corner.post(ring), start) <= gap_squared(other.post(ring), start)
    }
  }

  // Of two that are as near, it's the western one, or else the northern.
  claim every other: Corner {
    if result is some(corner)
        and is_way_clear(other.post(ring), start, obstacles)
        and gap_squared(corner.post(ring), start) == gap_squared(other.post(ring), start) {
      (corner.is_east, corner.is_south) <= (other.is_east, other.is_south)
    }
  }

  clear = Corner.all.filter(corner => not is_way_blocked(corner.post(ring), start, obstacles))
  clear.min_by(corner => gap_squared(corner.post(ring), start))
}

fn is_way_blocked(post: Point, start: Point, obstacles: [Obstacle]) -> Bool {
  claim result == not is_way_clear(post, start, obstacles)

  bend = Point { x: start.x, y: post.y }
  (along_fence, way_in) = (Area.between(post, bend), Area.between(bend, start))
  obstacles.any(obstacle => obstacle.area().touches(along_fence) or obstacle.area().touches(way_in))
}

fn gap_squared(a: Point, b: Point) -> Int { (a.x - b.x) * (a.x - b.x) + (a.y - b.y) * (a.y - b.y) }

fn Pacer.clear_way_to(self, layout: Layout, place: Size) -> Way? {
  @ways_to(layout, place).first_where(way => @can_walk(layout, way.directions.walks))
}

// The usual way goes forward and then sideways, and the other goes sideways first, to the same
// place. If the handler turns off after some cones, both begin by going along those.
fn Pacer.ways_to(self, layout: Layout, place: Size) -> List<Way> {
  (last, next) = (layout.stops[place - 1], layout.stops[place])
  var end = self, along_cones = List<Walk>()
  if next.from != last.sign.at and next.arrival != last.arrival {
    end.draw_level(next.from, last.arrival, edit along_cones)
  }

  forward_first = end.walk_to(next.sign.at, next.arrival)
  [forward_first, forward_first.reversed()].map(onward => Way {
    directions: Directions { from: :spot(place - 1), walks: along_cones + onward },
    end,
  })
}

// Whether these walks touch no obstacle, and go at most half a pace outside the fence.
fn Pacer.can_walk(self, layout: Layout, walks: [Walk]) -> Bool {
  var from = @underfoot
  for walk in walks {
    to = walk.end(from, @pace)
    if not footsteps.are_clear(layout, from, to, F64(@pace) / 2.0) { return false }
    from = to
  }

  true
}

// Goes along a line, and then sideways if the target is off it.
fn Pacer.walk_to(edit self, target: Point, line: Heading) -> List<Walk> {
  var walks = List<Walk>()
  @draw_level(target, line, edit walks)
  @draw_level(target, line.left(), edit walks)
  walks
}

// Walks either way along a line until she's level with the target, if a step would get her nearer.
fn Pacer.draw_level(edit self, target: Point, line: Heading, edit walks: List<Walk>) {
  (dx, dy) = (F64(line.dx) / 1000.0, F64(line.dy) / 1000.0)
  ahead = (F64(target.x) - @at.x) * dx + (F64(target.y) - @at.y) * dy
  if 4.0 * ahead.abs() <= F64(@pace) { return }

  half_paces = in_half_paces(ahead.abs().ceil().to_int_clamped(), @pace)
  walk = Walk { heading: if ahead > 0.0 { line } else { line.opposite() }, half_paces }
  walks.push(walk)
  @underfoot = walk.end(@underfoot, @pace)
  walked = F64(half_paces * @pace) / if ahead > 0.0 { 2.0 } else { -2.0 }
  @at = Dot { x: @at.x + walked * dx, y: @at.y + walked * dy }
}

pub fn in_half_paces(inches: Int, pace: Pace) -> Int {
  require inches >= 0

  // It's never out by more than a quarter of a pace.
  claim -pace <= 2 * result * pace - 4 * inches <= pace

  (4 * inches + pace) / (2 * pace)
}

pub fn number(half_paces: Int) -> Text {
  whole = if half_paces == 1 { "" } else { "{half_paces / 2}" }
  if half_paces % 2 == 1 { "{whole}½" } else { whole }
}

pub fn show(half_paces: Int) -> Text {
  "{number(half_paces)} {if half_paces is 1 | 2 { "pace" } else { "paces" }}"
}
