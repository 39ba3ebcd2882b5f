// Decides where a sign goes, and what number it gets, when the instructor moves or adds one.
import ./checks
import ./course { Course, Sign, differs_only_at }
import ./exercise { Exercise }
import ./geometry { Point, foot }
import ./route { Stop, follow }

// A sign that's put down within this of the handler's line is pulled onto it.
const pull = 18

// A new sign that's put down within this of a leg joins the course there.
const reach = 3 * foot

const usual_walk = 10 * foot

// This leaves room for a turn sign to stand ahead of its spot.
const fence_gap = 6 * foot

// Moves a sign, and leaves it facing the way that it did.
pub fn move_near(edit course: Course, place: Size, to: Point) {
  claim differs_only_at(course, old course, place)

  // Only its spot changes, and that ends up within 2 ft of where it was put down.
  claim course.signs[place] == Sign { ..(old course.signs)[place], at: course.signs[place].at }
  claim if course.ring.holds(to) {
    at = course.signs[place].at
    (at.x - to.x).abs() <= 24 and (at.y - to.y).abs() <= 24
  }

  course.move(place, if place == 0 { to } else { pulled_into_line(follow(course)[place - 1], to) })
}

fn pulled_into_line(last: Stop, at: Point) -> Point {
  seen = at.seen_from(last.exit(), last.departure())
  if seen.ahead <= 0 or seen.left.abs() > pull { return at }
  last.exit().moved(last.departure(), seen.ahead)
}

// Adds a sign at a chosen spot, and returns its number. Away from every leg, it goes last.
pub fn add_at(edit course: Course, exercise: Exercise, at: Point) -> Size {
  claim course.is_numbered(result) and course.signs[result].exercise == exercise
  claim course.signs.without(result) == old course.signs
  claim course.obstacles == old course.obstacles

  stops = follow(course)
  spot = course.ring.nearest_inside(at)
  number = nearest_leg(stops, spot) else course.finish_place()
  insert_facing_handler(edit course, number, exercise, pulled_into_line(stops[number - 1], spot))
  number
}

// A leg is known by the place of the sign that it leads to.
fn nearest_leg(stops: [Stop], at: Point) -> Size? {
  var nearest: Size? = none, least = reach
  for place in 1..stops.size {
    gap = gap_from_leg(stops[place - 1], stops[place], at) else continue
    if gap <= least { (nearest, least) = (place, gap) }
  }

  nearest
}

// A leg that misses its sign runs on without end, since a new sign anywhere along it may mend it.
fn gap_from_leg(last: Stop, next: Stop, at: Point) -> Int? {
  seen = at.seen_from(last.exit(), last.departure())
  length = next.sign.at.seen_from(last.exit(), last.departure()).ahead
  if seen.ahead <= 0 or (next.is_on_course and seen.ahead >= length) { return none }
  seen.left.abs()
}

// Adds a sign with this number, a walk ahead of the one before it. If the course led to Finish and
// the new sign is the last, Finish moves on ahead, so that a course can be built by clicks alone.
pub fn add_ahead(edit course: Course, exercise: Exercise, number: Size) {
  spec finish = old course.finish_place()
  claim course.finish_place() == finish + 1 and course.signs.get(number)?.exercise == exercise
  claim course.obstacles == old course.obstacles
  claim every place in 0..finish {
    course.signs[if place < number { place } else { place + 1 }] == (old course.signs)[place]
  }

  stops = follow(course)
  (last, next) = (stops[number - 1], stops[number])
  is_last = number == course.finish_place()
  room = if next.is_on_course and not is_last { next.walk_length() / 2 } else { usual_walk }

  insert_facing_handler(
    edit course,
    number,
    exercise,
    spot_ahead(course, last, min(room, usual_walk)),
  )
  if is_last and next.is_on_course { keep_finish_ahead(edit course) }
}

fn keep_finish_ahead(edit course: Course) {
  claim differs_only_at(course, old course, course.finish_place())

  place = course.finish_place()
  finish = follow(course)[place]
  is_in_reach = finish.is_on_course and finish.walk_length() >= checks.shortest_walk
  if not is_in_reach { line_up(edit course, place) }
}

// Puts a sign on the line that the one before it sends the handler along, and turns it to them.
pub fn line_up(edit course: Course, place: Size) {
  claim differs_only_at(course, old course, place)
  claim course.signs[place].exercise == (old course.signs)[place].exercise
  claim course.signs[place].facing == follow(course)[place].arrival.opposite()

  last = follow(course)[place - 1]
  ahead = course.signs[place].at.seen_from(last.exit(), last.departure()).ahead
  level = last.exit().moved(last.departure(), ahead)
  can_slide_over = ahead >= checks.shortest_walk and course.ring.holds(level)
  course.move(place, if can_slide_over { level } else { spot_ahead(course, last, usual_walk) })
  face_handler(edit course, place)
}

pub fn face_handler(edit course: Course, place: Size) {
  claim place < course.signs.size and differs_only_at(course, old course, place)
  claim course.signs[place].facing == follow(course)[place].arrival.opposite()

  course.face(place, follow(course)[place].arrival.opposite())
  proof route.facing_steers_nobody(old course, course, place)
}

// This stops short of the fence, unless that would leave less than half of the way to it.
fn spot_ahead(course: Course, last: Stop, walk: Int) -> Point {
  room = course.ring.distance_to_fence(last.exit(), last.departure())
  last.exit().moved(last.departure(), min(walk, max(room - fence_gap, room / 2)))
}

fn insert_facing_handler(edit course: Course, number: Size, exercise: Exercise, at: Point) {
  course.insert(number, exercise, at, :south)
  face_handler(edit course, number)
}
