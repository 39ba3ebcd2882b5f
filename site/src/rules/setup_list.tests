import random
import ./course { Course, most_signs }
import ./geometry { Heading, Point }
import ./helpers { among, block, furnished, pillar, random_course }
import ./obstacle { Obstacle }
import ./ring { Ring }
import ./samples
import ./sketch { feet, sketch }
import ./trail { Dot }

test "the list for a spiral, a drift and a weave, in paces of three feet" {
  course = sketch(70, 40, [
    (:start, 6, 37), (:spiral_right, 6, 28), (:weave_once, 18, 21), (:left_turn, 57, 21),
    (:finish, 57, 21),
  ])
  list = steps(Layout.of(course), :feet, 36)
  expect list.map(step => step.number) == ["", "1", "2", "3", ""]
  expect list.map(step => step.directions) == [
    "From the south-west corner, 2 paces east, then 1 pace north.",
    "From the starting spot, 3 paces north.",
    "From spot 1, 3 paces north, then 4 paces east, then ½ pace south.",
    "From spot 2, 13 paces east.",
    "Stay at spot 3.",
  ]
  expect list[..4].map(step => step.standing) == [
    "1 pace east, facing south.",
    "1 pace east, facing south. 3 cones north of the spot, at 2, 4 and 6 paces.",
    "1 pace south, facing west. 4 cones east of the spot, at 2, 4, 6 and 8 paces.",
    "1½ paces east, facing west.",
  ]
}

test "the list says how a sign faces on the map, even if that's wrong" {
  var course = sketch(50, 40, [(:start, 6, 37), (:finish, 6, 7)])
  course.face(1, :north_west)
  list = steps(Layout.of(course), :feet, 36)
  expect list[1].standing == "1 pace east, facing north-west."
}

test "a Bear Right's sign is paced a foot farther on than a Bear Left's" {
  course = sketch(50, 40, [(:start, 20, 36), (:bear_right, 20, 20), (:finish, 30, 10)])
  expect steps(Layout.of(course), :feet, 24)[1].standing == "2½ paces north, facing south."
  expect steps(Layout.of(course.mirrored()), :feet, 24)[1].standing
    == "2 paces north, facing south."
}

test "the list for a tangled course is numbered without gaps" (seed: u32) {
  var rng = random.new(seed)
  signs = each(0, 5, most_signs)
  course = random_course(edit rng, signs)
  numbers = steps(Layout.of(course), :feet, 30).map(step => step.number)
  expect numbers[1..=signs] == List.filled_by(signs, i => "{i + 1}")
  expect numbers.size == signs + 2 and numbers[0] == "" and numbers[signs + 1] == ""
}

test "five walks of 7 ft add up to 35 ft, which is 14 paces of 30 in" {
  course = sketch(50, 40, [
    (:start, 5, 35), (:sit, 5, 28), (:down, 5, 21), (:stand, 5, 14), (:sit, 5, 7), (:finish, 5, 0),
  ])
  expect steps(Layout.of(course), :feet, 30)[1..].map(step => step.directions) == [
    "From the starting spot, 3 paces north.",
    "From spot 1, 2½ paces north.",
    "From spot 2, 3 paces north.",
    "From spot 3, 2½ paces north.",
    "From spot 4, 3 paces north.",
  ]
}

fn read_count(word: Str) -> F64? { word.replace(",", "").replace("½", ".5").to_float() }

fn read_heading(word: Str) -> Heading {
  Heading.all.first_where(it => it.label == word.replace(".", "")) else panic("not a heading")
}

fn stepped(from: Dot, heading: Heading, inches: F64) -> Dot {
  angle = F64(heading.degrees()).to_radians()
  Dot { x: from.x + inches * angle.sin(), y: from.y - inches * angle.cos() }
}

fn named_corner(ring: Ring, words: Str) -> Dot {
  (name, _) = words.cut_text(" corner")
  Dot.at(Point {
    x: if name.contains("east") { ring.width } else { 0 },
    y: if name.contains("south") { ring.length } else { 0 },
  })
}

type Leg = (F64, Heading)

// A row's walks, each as a number of paces and a heading.
fn read_legs(words: Str) -> List<Leg> {
  words.split(',').list()[1..].map(leg => {
    [count, _, way] = leg.replace("then", "").words().list() else panic("not a walk")
    (read_count(count) else panic("not a count"), read_heading(way))
  })
}

// Where someone sets off, turns and ends up.
fn footsteps(from: Dot, legs: [Leg], pace: Pace) -> List<Dot> {
  var dots: List<Dot> = [from]
  for (count, way) in legs {
    dots.push(stepped(dots[dots.size - 1], way, count * F64(pace)))
  }

  dots
}

const by_tape = "Find it with the tape."

// Where someone ends up who does just what a row's directions say to get to this spot.
fn obey(from: Dot, words: Str, spot: Point, pace: Pace) -> Dot {
  if words == by_tape { return Dot.at(spot) }
  footsteps(from, read_legs(words), pace).last() else panic("there's where they set off")
}

// Where they then put down the cones.
fn cones_put_down(spot: Dot, words: Str, pace: Pace) -> List<Dot> {
  (_, some(sentence)) = words.cut_text(". ") else return []
  way = read_heading(sentence.words().list()[2])
  counts = sentence.words().list()[1..].filter_map(read_count)
  counts.map(count => stepped(spot, way, count * F64(pace)))
}

fn paces_apart(dot: Dot, point: Point, pace: Pace) -> F64 {
  (dot.x - F64(point.x)).hypot(dot.y - F64(point.y)) / F64(pace)
}

test "pacing a whole list puts each spot within ½ pace of the map's, and each cone within ¾" (
  seed: u32,
  pace: Pace,
) {
  var rng = random.new(seed)
  course = random_course(edit rng, each(5, most_signs))
  layout = Layout.of(course)
  list = steps(layout, :feet, pace)
  var at = named_corner(course.ring, list[0].directions)
  for place, step in list {
    at = obey(at, step.directions, course.signs[place].at, pace)
    expect paces_apart(at, course.signs[place].at, pace) <= 0.5

    (put_down, mapped) = (cones_put_down(at, step.standing, pace), layout.stops[place].cones())
    expect put_down.size == mapped.size
    for i, cone in mapped { expect paces_apart(put_down[i], cone, pace) <= 0.75 }
  }
}

test "Start is paced from a corner whose way is clear, or else is found with the tape" {
  layout = Layout.of(samples.saturday_novices())
  chairs = [(48, 38), (0, 0), (48, 0), (0, 38)].map(((east, south)) => block("Chairs", east, south))
  lists = [0, 1, 4].map(count => steps(Layout { ..layout, obstacles: chairs[..count] }, :feet, 30))
  expect lists.map(list => list[0].directions) == [
    "From the south-east corner, 1½ paces west, then 1 pace north.",
    "From the north-east corner, 1½ paces west, then 15 paces south.",
    "Find it with the tape.",
  ]

  // Start is then just where it should be, so there's no rounding to make up for.
  expect lists[2][1].directions == "From the starting spot, 3 paces north."
}

test "from a Start that's found with the tape, pacing puts each spot within ½ pace" (
  seed: u32,
  pace: Pace,
) {
  var rng = random.new(seed)
  course = random_course(edit rng, 10)
  start = course.signs[0].at
  on_start = Obstacle { ..pillar(0, 0), at: start }
  list = steps(Layout { ..Layout.of(course), obstacles: [on_start] }, :feet, pace)
  expect list[0].directions == "Find it with the tape."

  var at = Dot.at(start)
  for place in 1..list.size {
    at = obey(at, list[place].directions, course.signs[place].at, pace)
    expect paces_apart(at, course.signs[place].at, pace) <= 0.5
  }
}

fn directions_for(course: Course, pace: Pace = 30) -> List<Text> {
  steps(Layout.of(course), :feet, pace).map(step => step.directions)
}

test "the sideways paces come first if the forward ones would go through a pillar" {
  course = sketch(50, 40, [(:start, 20, 36), (:left_turn, 18, 10), (:finish, 6, 10)])
  expect directions_for(course)[1] == "From the starting spot, 10½ paces north, then 1 pace west."
  expect directions_for(among(course, [
    Obstacle { ..pillar(0, 0), at: Point { x: 234, y: 168 } },
  ]))[1] == "From the starting spot, 1 pace west, then 10½ paces north."
}

test "the paces don't go out through the fence, and if neither way is clear, it's the tape" {
  course = sketch(50, 40, [(:start, 4, 36), (:sit, 4, 22), (:finish, 46, 4)])
  expect directions_for(course)[2] == "From spot 1, 6½ paces south-east, then 17 paces north-east."
  expect directions_for(among(course, [pillar(9, 28)]))[2] == "Find it with the tape."
}

// The sines above are out by far less than this, in inches.
const hair = 0.000001

// The shares of the way from `from` to `to` at which a number enters a range and leaves it.
fn shares_within(from: F64, to: F64, least: Int, most: Int) -> (F64, F64) {
  (low, high) = (F64(least) - hair, F64(most) + hair)
  if from == to {
    return if low <= from <= high { (0.0, 1.0) } else { (1.0, 0.0) }
  }

  (a, b) = ((low - from) / (to - from), (high - from) / (to - from))
  (max(min(a, b), 0.0), min(max(a, b), 1.0))
}

fn bumps_into(obstacle: Obstacle, from: Dot, to: Dot) -> Bool {
  across = shares_within(from.x, to.x, obstacle.at.x, obstacle.at.x + obstacle.width)
  down = shares_within(from.y, to.y, obstacle.at.y, obstacle.at.y + obstacle.length)
  max(across.0, down.0) <= min(across.1, down.1)
}

fn can_be_walked(course: Course, from: Dot, legs: [Leg], pace: Pace) -> Bool {
  dots = footsteps(from, legs, pace)
  for i in 1..dots.size {
    (x, y) = (dots[i].x, dots[i].y)
    (east, south) = (max(-x, x - F64(course.ring.width)), max(-y, y - F64(course.ring.length)))
    if max(east, 0.0).hypot(max(south, 0.0)) > F64(pace) / 2.0 + hair { return false }
    if course.obstacles.any(it => bumps_into(it, dots[i - 1], dots[i])) { return false }
  }

  true
}

test "no paces from spot to spot touch an obstacle, or go over ½ pace outside the fence" (
  seed: u32,
  pace: Pace,
) {
  var rng = random.new(seed)
  course = furnished(edit rng, random_course(edit rng, each(5, most_signs)), each(0, 2, 12))
  list = directions_for(course, pace: pace)
  var at = named_corner(course.ring, list[0])
  for place, words in list {
    expect place == 0 or can_be_walked(course, at, read_legs(words), pace)
    at = obey(at, words, course.signs[place].at, pace)
    expect paces_apart(at, course.signs[place].at, pace) <= 0.5
  }
}

// With these, Start is found with the tape.
fn with_corners_blocked(take course: Course) -> Course {
  for (east, south) in [(0, 0), (0, 150), (150, 0), (150, 150)] {
    course.add_obstacle(Obstacle { ..pillar(0, 0), width: 6, length: 6 })
    course.move_obstacle(course.obstacles.size - 1, feet(east, south))
  }

  course
}

// The same signs, far from any fence or obstacle.
fn far_from_everything(course: Course) -> Course {
  var open = copy course
  open.resize(Ring { width: 1800, length: 1800 })
  for place, sign in course.signs {
    open.move(place, sign.at.moved(:east, 700).moved(:south, 700))
  }

  with_corners_blocked(open)
}

test "a row is as it would be in the open, or else goes sideways first, or else is the tape" {
  var rng = random.new(each(0..300))
  pace = pacing.shortest_pace + rng.below(29)
  bare = random_course(edit rng, 8)
  course = with_corners_blocked(furnished(edit rng, bare, rng.below(4)))
  (list, open) =
    (directions_for(course, pace: pace), directions_for(far_from_everything(bare), pace: pace))

  var at = Dot.at(course.signs[0].at)
  for place in 1..list.size {
    usual = read_legs(open[place])
    var swapped = copy usual
    if usual is [.., (_, first), (_, second)]
        and first.angle_to(second) == 2
        and second.angle_to(route.follow(course)[place].arrival) == 2 {
      swapped.swap(usual.size - 2, usual.size - 1)
    }

    // After the tape, the two lists have different rounding to make up for.
    legs = [usual, swapped].first_where(it => can_be_walked(course, at, it, pace)) else {
      expect list[place] == by_tape
      return
    }

    expect list[place] != by_tape and read_legs(list[place]) == legs
    at = obey(at, list[place], course.signs[place].at, pace)
  }
}

test "grazing an obstacle is touching it, and the next row is paced from the true spot" {
  course = sketch(50, 40, [(:start, 5, 35), (:sit, 5, 28), (:finish, 5, 21)])
  expect directions_for(among(copy course, [pillar(each(2, 6), 30)]))[1..]
    == ["From the starting spot, 3 paces north.", "From spot 1, 2½ paces north."]
  expect directions_for(among(course, [pillar(each(3, 5), 30)]))[1..]
    == [by_tape, "From spot 1, 3 paces north."]
}

test "the paces may go just half a pace outside the fence" {
  // Weave Once ends beyond the north fence, and the paces go along its cones before they turn.
  var course =
    with_corners_blocked(sketch(50, 40, [(:start, 5, 35), (:weave_once, 5, 25), (:finish, 25, 0)]))
  (south, words) = each(
    (315, "From spot 1, 11 paces north, then 8 paces east, then ½ pace south."),
    (314, by_tape),
  )
  course.move(0, Point { x: 60, y: south + 90 })
  course.move(1, Point { x: 60, y: south })
  expect directions_for(course)[2] == words
}
