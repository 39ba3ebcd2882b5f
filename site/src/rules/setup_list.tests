import random
import ./course { Course, most_signs }
import ./geometry { Heading, Point }
import ./helpers { among, block, pillar, random_course }
import ./samples
import ./sketch { sketch }
import ./trail { Dot }

test "the list for a spiral, a drift and a weave, in paces of three feet" {
  course = sketch(70, 40, [
    (:start, 6, 37), (:spiral_right, 6, 28), (:weave_once, 18, 21), (:left_turn, 57, 21),
    (:finish, 57, 21),
  ])
  list = steps(course.ring, [], checks.check(course), :feet, 36)
  expect list.map(step => step.number) == ["", "1", "2", "3", ""]
  expect list.map(step => step.directions) == [
    "From the south-west corner, 2 paces east, then 1 pace north.",
    "From the starting spot, 3 paces north.",
    "From spot 1, 3 paces north, then 4 paces east, then ½ pace south.",
    "From spot 2, 13 paces east.",
    "Stay at spot 3.",
  ]
  expect list[..4].map(step => step.standing) == [
    "1 pace east, facing south.",
    "1 pace east, facing south. 3 cones north of the spot, at 2, 4 and 6 paces.",
    "1 pace south, facing west. 4 cones east of the spot, at 2, 4, 6 and 8 paces.",
    "1½ paces east, facing west.",
  ]
}

test "the list says how a sign faces on the map, even if that's wrong" {
  var course = sketch(50, 40, [(:start, 6, 37), (:finish, 6, 7)])
  course.face(1, :north_west)
  list = steps(course.ring, [], checks.check(course), :feet, 36)
  expect list[1].standing == "1 pace east, facing north-west."
}

test "a Bear Right's sign is paced a foot farther on than a Bear Left's" {
  course = sketch(50, 40, [(:start, 20, 36), (:bear_right, 20, 20), (:finish, 30, 10)])
  expect steps(course.ring, [], checks.check(course), :feet, 24)[1].standing
    == "2½ paces north, facing south."
  expect steps(course.ring, [], checks.check(course.mirrored()), :feet, 24)[1].standing
    == "2 paces north, facing south."
}

test "the list for a tangled course is numbered without gaps" (seed: u32) {
  var rng = random.new(seed)
  signs = each(0, 5, most_signs)
  course = random_course(edit rng, signs)
  numbers = steps(course.ring, [], checks.check(course), :feet, 30).map(step => step.number)
  expect numbers[1..=signs] == List.filled_by(signs, i => "{i + 1}")
  expect numbers.size == signs + 2 and numbers[0] == "" and numbers[signs + 1] == ""
}

test "five walks of 7 ft add up to 35 ft, which is 14 paces of 30 in" {
  course = sketch(50, 40, [
    (:start, 5, 35), (:sit, 5, 28), (:down, 5, 21), (:stand, 5, 14), (:sit, 5, 7), (:finish, 5, 0),
  ])
  expect steps(course.ring, [], checks.check(course), :feet, 30)[1..].map(step => step.directions)
    == [
      "From the starting spot, 3 paces north.",
      "From spot 1, 2½ paces north.",
      "From spot 2, 3 paces north.",
      "From spot 3, 2½ paces north.",
      "From spot 4, 3 paces north.",
    ]
}

fn read_count(word: Str) -> F64? { word.replace(",", "").replace("½", ".5").to_float() }

fn read_heading(word: Str) -> Heading {
  Heading.all.first_where(it => it.label == word.replace(".", "")) else panic("not a heading")
}

fn stepped(from: Dot, heading: Heading, inches: F64) -> Dot {
  angle = F64(heading.degrees()).to_radians()
  Dot { x: from.x + inches * angle.sin(), y: from.y - inches * angle.cos() }
}

fn named_corner(ring: Ring, words: Str) -> Dot {
  (name, _) = words.cut_text(" corner")
  Dot.at(Point {
    x: if name.contains("east") { ring.width } else { 0 },
    y: if name.contains("south") { ring.length } else { 0 },
  })
}

// Where someone ends up who does just what a row's directions say.
fn obey(from: Dot, words: Str, pace: Pace) -> Dot {
  var at = from
  for leg in words.split(',').list()[1..] {
    [count, _, way] = leg.replace("then", "").words().list() else panic("not a walk")
    at = stepped(at, read_heading(way), (read_count(count) else panic("not a count")) * F64(pace))
  }

  at
}

// Where they then put down the cones.
fn cones_put_down(spot: Dot, words: Str, pace: Pace) -> List<Dot> {
  (_, some(sentence)) = words.cut_text(". ") else return []
  way = read_heading(sentence.words().list()[2])
  counts = sentence.words().list()[1..].filter_map(read_count)
  counts.map(count => stepped(spot, way, count * F64(pace)))
}

fn paces_apart(dot: Dot, point: Point, pace: Pace) -> F64 {
  (dot.x - F64(point.x)).hypot(dot.y - F64(point.y)) / F64(pace)
}

test "pacing a whole list puts each spot within ½ pace of the map's, and each cone within ¾" (
  seed: u32,
  pace: Pace,
) {
  var rng = random.new(seed)
  course = random_course(edit rng, each(5, most_signs))
  verdicts = checks.check(course)
  list = steps(course.ring, [], verdicts, :feet, pace)
  var at = named_corner(course.ring, list[0].directions)
  for place, step in list {
    at = obey(at, step.directions, pace)
    expect paces_apart(at, course.signs[place].at, pace) <= 0.5

    (put_down, mapped) = (cones_put_down(at, step.standing, pace), verdicts[place].stop.cones())
    expect put_down.size == mapped.size
    for i, cone in mapped { expect paces_apart(put_down[i], cone, pace) <= 0.75 }
  }
}

test "Start is paced from a corner whose way is clear, or else is found with the tape" {
  course = samples.saturday_novices()
  verdicts = checks.check(course)
  chairs = [(48, 38), (0, 0), (48, 0), (0, 38)].map(((east, south)) => block("Chairs", east, south))
  lists = [0, 1, 4].map(count => steps(course.ring, chairs[..count], verdicts, :feet, 30))
  expect lists.map(list => list[0].directions) == [
    "From the south-east corner, 1½ paces west, then 1 pace north.",
    "From the north-east corner, 1½ paces west, then 15 paces south.",
    "Find it with the tape.",
  ]

  // Start is then just where it should be, so there's no rounding to make up for.
  expect lists[2][1].directions == "From the starting spot, 3 paces north."
}

test "from a Start that's found with the tape, pacing puts each spot within ½ pace" (
  seed: u32,
  pace: Pace,
) {
  var rng = random.new(seed)
  course = random_course(edit rng, 10)
  start = course.signs[0].at
  list =
    steps(course.ring, [Obstacle { ..pillar(0, 0), at: start }], checks.check(course), :feet, pace)
  expect list[0].directions == "Find it with the tape."

  var at = Dot.at(start)
  for place in 1..list.size {
    at = obey(at, list[place].directions, pace)
    expect paces_apart(at, course.signs[place].at, pace) <= 0.5
  }
}

fn directions_for(course: Course, pace: Pace = 30) -> List<Text> {
  steps(course.ring, course.obstacles, checks.check(course), :feet, pace)
    .map(step => step.directions)
}

test "the sideways paces come first if the forward ones would go through a pillar" {
  course = sketch(50, 40, [(:start, 20, 36), (:left_turn, 18, 10), (:finish, 6, 10)])
  expect directions_for(course)[1] == "From the starting spot, 10½ paces north, then 1 pace west."
  expect directions_for(among(course, [
    Obstacle { ..pillar(0, 0), at: Point { x: 234, y: 168 } },
  ]))[1] == "From the starting spot, 1 pace west, then 10½ paces north."
}

test "the paces don't go out through the fence, and if neither way is clear, it's the tape" {
  course = sketch(50, 40, [(:start, 4, 36), (:sit, 4, 22), (:finish, 46, 4)])
  expect directions_for(course)[2] == "From spot 1, 6½ paces south-east, then 17 paces north-east."
  expect directions_for(among(course, [pillar(9, 28)]))[2] == "Find it with the tape."
}
