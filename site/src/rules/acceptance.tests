import json
import random
import ./geometry { Heading, Point }
import ./helpers {
  among, block, checked, edit_at_random, furnished, gists, in_words, pillar, random_course, rows,
  short_walk, straight, with_all_accepted,
}
import ./placing
import ./sketch { feet, sketch }
import ./wording
import ./route
import ./obstacle { Obstacle }

fn listed(course: Course) -> List<Text> { in_words(course, review(course).listed) }

// What's still listed after every finding has been accepted.
fn unacceptable(course: Course) -> List<Text> { listed(with_all_accepted(course)) }

fn gist_of(course: Course, row: (Size, Problem)) -> Gist {
  gist.of(Layout.of(course), row.0, row.1)
}

test "accepting takes away just that finding, and flagging it again puts it back" {
  var rng = random.new(each(0..20))
  var course = furnished(edit rng, random_course(edit rng, 6), 2)
  expect review(course).listed == checked(course)

  // Each round begins with one more accepted.
  for _ in 0..4 {
    before = review(course)
    (was_listed, aside) = (rows(before.listed), rows(before.accepted))
    var choices = List<Course>()
    for row in was_listed {
      var edited = copy course
      edited.accept(gist_of(course, row))
      after = review(edited)
      if bar_to(before.layout, row.0, row.1) is not none {
        expect after == before
      } else {
        // Anything else that's listed has been brought out, under the same sign.
        others = rows(after.listed).filter(it => it.0 != row.0 or was_listed.has(it))
        expect others == was_listed.filter(it => it != row)
        expect rows(after.accepted).filter(it => it != row) == aside
        expect rows(after.accepted).size == aside.size + 1
        choices.push(edited)
      }

      edited.flag_again(gist_of(course, row))
      expect edited == course
    }

    if not choices.is_empty() { course = choices[rng.below(choices.size)] }
  }
}

test "flagging a finding again lists it, and ends no other acceptance" {
  var rng = random.new(each(0..10))
  course = accepted_by_hand(furnished(edit rng, random_course(edit rng, 6), 2))
  aside = rows(review(course).accepted)
  expect aside.size == course.accepted.size
  for row in aside {
    var edited = copy course
    edited.flag_again(gist_of(course, row))
    drop_lapsed(edit edited)
    expect rows(review(edited).listed).has(row)
    edited.accept(gist_of(course, row))
    expect review(edited) == review(course)
  }
}

test "no two findings say the same, counting those that are out of sight" (seed: u32) {
  var rng = random.new(seed)
  all = gists(furnished(edit rng, random_course(edit rng, 10), 2))
  expect Set.of(all).size == all.size
}

test "an acceptance lasts just as long as every edit leaves its finding" {
  var rng = random.new(each(0..20))
  var course = with_all_accepted(furnished(edit rng, random_course(edit rng, 8), 2))
  var lasting = gists(course)
  for _ in 0..10 {
    edit_at_random(edit rng, edit course)
    drop_lapsed(edit course)
    standing = gists(course)
    lasting.retain(it => standing.has(it))
    expect course.accepted == lasting
  }
}

test "every kind of acceptance reads back as it was saved" {
  var rng = random.new(each(0..20))
  course = with_all_accepted(furnished(edit rng, random_course(edit rng, 12), 4))
  expect json.try_decode<Course>(json.encode(course)) == course
}

test "a new sign that takes over a removed one's id doesn't take over its acceptance" {
  var course = with_all_accepted(short_walk())
  course.remove(2)
  drop_lapsed(edit course)
  course.insert(2, :down, feet(20, 19), :south)
  expect course == short_walk()
}

test "a sign that faces away can't be accepted, but one at an angle can" {
  var course = straight()
  course.face(1, :east)
  expect unacceptable(course)
    == ["Sign 1, Sit: It faces away from the handler, who comes from the south."]
  course.face(1, :south_east)
  expect listed(course).size == 1 and unacceptable(course) == []
}

test "the handler's room at the fence can't be accepted, even under the dog's finding" {
  spiral = sketch(50, 40, [(:start, 20, 37), (:spiral_left, 20, 20), (:finish, 5, 11)])
  expect unacceptable(spiral)
    == ["Sign 1, Spiral Left: The handler passes within 1 ft of the fence."]
  expect unacceptable(spiral.mirrored()) == ["Sign 1, Spiral Right: The team runs into the fence."]

  // Here only the dog is short of room.
  narrow = sketch(50, 40, [(:start, 1, 36), (:sit, 1, 24), (:finish, 1, 6)])
  expect listed(narrow).size == 3 and unacceptable(narrow) == []
}

test "an obstacle that's in the team's room, or under a sign or a cone, can't be accepted" {
  expect unacceptable(among(straight(), [pillar(16, 29)]))
    == ["Sign 1, Sit: The dog has only 2 ft beside Pillar, and needs 3 ft."]
  expect unacceptable(among(straight(), [pillar(22, 23)]))
    == ["Sign 1, Sit: The sign would stand on Pillar."]

  weave = sketch(50, 40, [(:start, 20, 39), (:weave_once, 20, 33), (:finish, 20, 0)])
  expect unacceptable(among(weave, [pillar(19, 26)]))
    .has("Sign 1, Weave Once: A cone would stand on Pillar.")
}

test "an accepted squeeze is listed for as long as it hides an obstacle's" {
  var course = with_all_accepted(sketch(50, 40, [
    (:start, 20, 37), (:about_right, 20, 6), (:left_turn, 20, 18), (:finish, 40, 18),
  ]))
  expect listed(course) == []

  course.add_obstacle(pillar(16, 29))
  drop_lapsed(edit course)
  expect listed(course) == ["Sign 1, About Right: The team runs into sign 2."]

  course.remove_obstacle(0)
  drop_lapsed(edit course)
  expect listed(course) == []
}

test "an off-course sign can be accepted, unless an obstacle is beside the walk to it" {
  astray = sketch(50, 40, [(:start, 20, 36), (:sit, 20, 24), (:finish, 40, 24)])
  words = "Finish: The handler leaves sign 1 heading north, but this is 20 ft to their right."
  expect listed(astray) == [words] and unacceptable(astray) == []
  expect unacceptable(among(astray, [pillar(30, 19)])) == []
  expect unacceptable(among(astray, [pillar(30, 20)])) == [words]
}

// Accepts whatever the page offers to, until it offers nothing.
fn accepted_by_hand(take course: Course) -> Course {
  loop {
    seen = review(course)
    offered = rows(seen.listed).filter(row => bar_to(seen.layout, row.0, row.1) is none)
    if offered.is_empty() { return course }
    for row in offered { course.accept(gist_of(course, row)) }
  }
}

// The point that's this far from the middle of a 100 ft ring, clockwise from north.
fn polar(degrees: F64, inches: F64) -> Point {
  (east, north) = (inches * degrees.to_radians().sin(), inches * degrees.to_radians().cos())
  Point { x: 600 + east.round().to_int_clamped(), y: 600 - north.round().to_int_clamped() }
}

// Whether a course can be made ready with a post on this point.
fn can_be_ready(course: Course, at: Point) -> Bool {
  post = Obstacle {
    ..block("Post", 0, 0),
    at: Point { x: at.x - 3, y: at.y - 3 },
    width: 6,
    length: 6,
  }

  listed(accepted_by_hand(among(copy course, [post]))).is_empty()
}

// This is in degrees to the right.
type Swerve = Int where 15 <= it.abs() <= 180

test "no course is ready with a post where the dog turns or walks to an off-course sign" (
  leaving: Heading,
  swerve: Swerve,
) {
  (before, after) = (F64(leaving.degrees()), F64(leaving.degrees() + swerve))
  var course = sketch(100, 100, [(:start, 50, 50), (:finish, 50, 10)])
  course.face(0, leaving.opposite())
  course.move(1, polar(after, 240.0))
  placing.face_handler(edit course, 1)
  expect not route.follow(course)[1].is_on_course and can_be_ready(course, feet(5, 5))

  for eighth in 0..=8 {
    facing = before + F64(swerve * eighth) / 8.0
    expect not can_be_ready(course, polar(facing - 90.0, 34.0))

    along = F64(30 * eighth)
    expect not can_be_ready(
      course,
      polar(after - F64(34).atan2(along).to_degrees(), along.hypot(34.0)),
    )
  }
}

test "the longer way round onto an off-course walk isn't measured" {
  // A half turn to the right swings the dog through the north, and one to the left doesn't.
  (east, is_ready) = each((47, true), (50, false), (53, false))
  var course = sketch(100, 100, [(:start, 50, 50), (:finish, east, 70)])
  course.face(0, :south)
  expect can_be_ready(course, polar(0.0, 34.0)) == is_ready
}

// What's listed under a sign, once the findings that the checks find have been accepted.
fn newly_listed(take course: Course, place: Size) -> List<Text> {
  for row in rows(checked(course)) { course.accept(gist_of(course, row)) }
  shown = review(course).listed
  shown[place].problems.map(it => wording.explain(shown, course.obstacles, place, it, :feet))
}

test "each other sign that a sign is on top of is brought out" {
  pile = sketch(50, 40, [
    (:start, 20, 36), (:sit, 20, 24), (:down, 20, 23), (:stand, 20, 23), (:finish, 20, 6),
  ])
  expect listed(pile).count(it => it.contains(": It's on top of")) == 2
  expect newly_listed(pile, 3) == ["It's on top of sign 2."]
}

test "a thing that squeezes at an off-course sign is named again only if the walk is tighter" {
  (start, words) = each((1, "The dog has only 1 ft beside the fence, and needs 3 ft."), (2, ""))
  var course = sketch(50, 40, [(:start, start, 36), (:finish, 2, 6)])
  course.face(0, :south_west)
  expect listed(course).has("Finish: The dog has only 2 ft beside the fence, and needs 3 ft.")
  expect newly_listed(course, 1).join(" ") == words
}
