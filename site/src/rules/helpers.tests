// Courses, obstacles and a count of faults, which the rules' tests share.
import random
import ./checks
import ./course { Course }
import ./exercise { Exercise }
import ./geometry { Heading, Point, foot }
import ./obstacle { Obstacle }
import ./placing
import ./ring { Ring }
import ./route { follow }
import ./sketch { feet, sketch }

const exercises = Exercise.all.filter(it => it.family != :ends)

// A crowded course in a small ring. Most signs are near the handler's line, and face them.
pub fn random_course(edit rng: random.Rng, signs: Size) -> Course {
  ring = Ring { width: (15 + rng.below(20)) * foot, length: (15 + rng.below(20)) * foot }
  var course = Course("Random", ring)
  course.move(0, anywhere(edit rng, ring))
  course.face(0, Heading.all[rng.below(8)])
  for number in 1..=signs {
    course.insert(number, exercises[rng.below(exercises.size)], feet(0, 0), :south)
  }

  for place in 1..course.signs.size {
    last = follow(course)[place - 1]
    ahead = last.exit().moved(last.departure(), rng.below(12 * foot))
    drifted = ahead.moved(last.departure().left(), rng.below(49) - 24)
    course.move(place, if rng.chance(0.2) { anywhere(edit rng, ring) } else { drifted })
    placing.face_handler(edit course, place)
    if rng.chance(0.2) { course.face(place, Heading.all[rng.below(8)]) }
  }

  course
}

fn anywhere(edit rng: random.Rng, ring: Ring) -> Point {
  Point { x: rng.below(ring.width + 1), y: rng.below(ring.length + 1) }
}

pub fn faults(course: Course) -> Int {
  checks.check(course).flat_map(verdict => verdict.problems).count(problem => problem.is_fault())
}

pub fn straight() -> Course {
  sketch(50, 40, [(:start, 20, 36), (:sit, 20, 24), (:finish, 20, 6)])
}

// An obstacle whose place and sides are given in feet.
pub fn block(name: Str, east: Int, south: Int, width: Int = 2, length: Int = 2) -> Obstacle {
  Obstacle { id: 0, name, at: feet(east, south), width: width * foot, length: length * foot }
}

pub fn pillar(east: Int, south: Int) -> Obstacle { block("Pillar", east, south) }

pub fn among(take course: Course, obstacles: [Obstacle]) -> Course {
  for obstacle in obstacles { course.add_obstacle(obstacle) }

  course
}

// Adds obstacles of all shapes, from posts to walls.
pub fn furnished(edit rng: random.Rng, take course: Course, count: Size) -> Course {
  for index in 0..count {
    (width, length) = (any_extent(edit rng), any_extent(edit rng))
    course.add_obstacle(Obstacle { ..block("Thing {index}", 0, 0), width, length })
    course.move_obstacle(index, anywhere(edit rng, course.ring))
  }

  course
}

fn any_extent(edit rng: random.Rng) -> Int {
  6 + rng.below(if rng.chance(0.2) { 170 } else { 30 })
}
