// The courses and obstacles that the tests share, and ways to read a course's findings.
import random
import ./acceptance
import ./checks
import ./course { Course }
import ./exercise { Exercise }
import ./geometry { Heading, Point, foot }
import ./gist { Gist }
import ./layout { Layout }
import ./obstacle { Obstacle }
import ./placing
import ./ring { Ring }
import ./route { follow }
import ./sketch { feet, sketch }
import ./units { Units }
import ./unseen
import ./verdict { Problem, Verdict }
import ./wording

// Every exercise that a numbered sign can have.
pub const exercises = Exercise.all.filter(it => it.family != :ends)

// A crowded course in a small ring. Most signs are near the handler's line, and face them.
pub fn random_course(edit rng: random.Rng, signs: Size) -> Course {
  ring = Ring { width: (15 + rng.below(20)) * foot, length: (15 + rng.below(20)) * foot }
  var course = Course("Random", ring)
  course.move(0, anywhere(edit rng, ring))
  course.face(0, Heading.all[rng.below(8)])
  for number in 1..=signs {
    course.insert(number, exercises[rng.below(exercises.size)], feet(0, 0), :south)
  }

  for place in 1..course.signs.size {
    last = follow(course)[place - 1]
    ahead = last.exit().moved(last.departure(), rng.below(12 * foot))
    drifted = ahead.moved(last.departure().left(), rng.below(49) - 24)
    course.move(place, if rng.chance(0.2) { anywhere(edit rng, ring) } else { drifted })
    placing.face_handler(edit course, place)
    if rng.chance(0.2) { course.face(place, Heading.all[rng.below(8)]) }
  }

  course
}

fn anywhere(edit rng: random.Rng, ring: Ring) -> Point {
  Point { x: rng.below(ring.width + 1), y: rng.below(ring.length + 1) }
}

pub fn checked(course: Course) -> List<Verdict> { checks.check(Layout.of(course)) }

// Each problem, with the place of its sign.
pub fn rows(verdicts: [Verdict]) -> List<(Size, Problem)> {
  var all = List<(Size, Problem)>()
  for place, verdict in verdicts {
    all.extend(verdict.problems.map(problem => (place, problem)))
  }

  all
}

// Each problem in words, after the title of its sign.
pub fn in_words(course: Course, verdicts: [Verdict], units: Units = :feet) -> List<Text> {
  rows(verdicts).map(((place, problem)) => {
    words = wording.explain(verdicts, course.obstacles, place, problem, units)
    "{wording.title(verdicts, place)}: {words}"
  })
}

pub fn found_faults(course: Course) -> Int {
  checked(course).flat_map(verdict => verdict.problems).count(problem => problem.is_fault())
}

// These take in the faults that accepting has brought out.
pub fn listed_or_accepted_faults(course: Course) -> Int {
  seen = acceptance.review(course)
  (seen.listed + seen.accepted).sum(it => it.problems.count(problem => problem.is_fault()))
}

// A sound course that goes north, turns right, and finishes to the east.
pub fn corner() -> Course {
  sketch(50, 40, [(:start, 5, 35), (:right_turn, 5, 10), (:finish, 30, 10)])
}

pub fn straight() -> Course {
  sketch(50, 40, [(:start, 20, 36), (:sit, 20, 24), (:finish, 20, 6)])
}

// An obstacle whose place and sides are given in feet.
pub fn block(name: Str, east: Int, south: Int, width: Int = 2, length: Int = 2) -> Obstacle {
  Obstacle { id: 0, name, at: feet(east, south), width: width * foot, length: length * foot }
}

pub fn pillar(east: Int, south: Int) -> Obstacle { block("Pillar", east, south) }

pub fn among(take course: Course, obstacles: [Obstacle]) -> Course {
  for obstacle in obstacles { course.add_obstacle(obstacle) }

  course
}

// Adds obstacles of all shapes, from posts to walls.
pub fn furnished(edit rng: random.Rng, take course: Course, count: Size) -> Course {
  for index in 0..count {
    (width, length) = (any_extent(edit rng), any_extent(edit rng))
    course.add_obstacle(Obstacle { ..block("Thing {index}", 0, 0), width, length })
    course.move_obstacle(index, anywhere(edit rng, course.ring))
  }

  course
}

fn any_extent(edit rng: random.Rng) -> Int {
  6 + rng.below(if rng.chance(0.2) { 170 } else { 30 })
}

// Makes one edit of any kind. A move is small, so that it often changes only a finding's length.
pub fn edit_at_random(edit rng: random.Rng, edit course: Course) {
  place = rng.below(course.signs.size)
  is_numbered = course.is_numbered(place)
  exercise = exercises[rng.below(exercises.size)]
  (way, inches) = (Heading.all[rng.below(8)], rng.below(foot))
  index = rng.below(max(course.obstacles.size, 1))
  obstacle = course.obstacles.get(index).map(it => copy it)
  match rng.below(10) {
    0 => course = course.mirrored()
    1 => course.face(place, way)
    2 if not course.is_full() =>
      _ = placing.add_at(edit course, exercise, anywhere(edit rng, course.ring))
    3 if is_numbered => course.remove(place)
    4 if is_numbered => course.renumber(place, 1 + rng.below(course.numbered_count()))
    5 if is_numbered => course.set_exercise(place, exercise)
    6 if obstacle is some(it) => course.move_obstacle(index, it.at.moved(way, inches))
    7 if obstacle is some(it) => course.replace_obstacle(index, Obstacle { ..it, name: "Post" })
    8 if obstacle is not none => course.remove_obstacle(index)
    else => course.move(place, course.signs[place].at.moved(way, inches))
  }
}

// On leaving Start, both sign 5 and Finish tempt the handler.
pub fn trap() -> Course {
  sketch(50, 40, [
    (:start, 20, 36), (:left_turn, 20, 8), (:left_turn, 6, 8), (:left_turn, 6, 30),
    (:left_turn, 13, 30), (:sit, 13, 22), (:finish, 13, 14),
  ])
}

// The walk to Down is only 5 ft.
pub fn short_walk() -> Course {
  sketch(50, 40, [(:start, 20, 36), (:sit, 20, 24), (:down, 20, 19), (:finish, 20, 6)])
}

// These take in the findings that are out of sight.
pub fn gists(course: Course) -> List<Gist> {
  layout = Layout.of(course)
  var all = List<Gist>()
  for place, verdict in checks.check(layout) {
    for problem in unseen.everything(layout, place, verdict) {
      all.push(gist.of(layout, place, problem))
    }
  }

  all
}

// This takes in even those that the page wouldn't offer to accept, as a file that's been edited
// could.
pub fn with_all_accepted(take course: Course) -> Course {
  for each_gist in gists(course) { course.accept(each_gist) }

  course
}

pub fn partly_accepted(edit rng: random.Rng, take course: Course) -> Course {
  for each_gist in gists(course) {
    if rng.chance(0.6) { course.accept(each_gist) }
  }

  course
}
