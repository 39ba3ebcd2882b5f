import random
import ./acceptance { review }
import ./helpers {
  among, checked, found_faults, furnished, listed_or_accepted_faults, partly_accepted, pillar,
  random_course, straight,
}
import ./ring { Ring }
import ./sketch { feet, sketch }

// The checks name only the tightest squeeze, so this measures against one culprit by itself. A
// sign or a cone is tried in the middle of a large ring, where no fence can hide it.
fn is_squeezed_by(course: Course, place: Size, culprit: Culprit) -> Bool {
  if culprit is :obstacle(index) {
    alone = Layout { ..Layout.of(course), obstacles: [course.obstacles[index]], props: [] }
    return dog_room.all_pinches(alone, place).any(pinch => pinch.culprit != :fence)
  }

  var trial = copy course
  if culprit != :fence {
    trial.resize(Ring { width: 1800, length: 1800 })
    for i, sign in course.signs { trial.move(i, sign.at.moved(:east, 600).moved(:south, 600)) }
  }

  var layout = Layout { ..Layout.of(trial), obstacles: [] }
  layout.props.retain(prop => prop.culprit == culprit)
  dog_room.tightest(layout, place) is not none
}

fn clears(course: Course, place: Size, problem: Problem, remedy: Remedy) -> Bool {
  var after = copy course
  remedy.apply(edit after, place)
  left = checked(after)[place].problems
  match problem {
    :faces_away | :at_an_angle => not left.has(:faces_away) and not left.has(:at_an_angle)
    :dog_squeezed(pinch) => {
      has_new_squeeze = left.any(it => {
        it is :dog_squeezed(other) and not is_squeezed_by(course, place, other.culprit)
      })

      not is_squeezed_by(after, place, pinch.culprit) and not has_new_squeeze
    }
    else => not left.has(problem)
  }
}

fn does_harm(course: Course, place: Size, remedy: Remedy) -> Bool {
  var after = copy course
  remedy.apply(edit after, place)
  found_faults(after) > found_faults(course)
}

table kind(remedy: Remedy) -> Int {
  :face_handler     => 0
  :line_up          => 1
  :set_off(_)       => 2
  :swap_last(_)     => 3
  :move_aside(_, _) => 4
}

// Tries every remedy that's offered on some random courses, and counts those of each kind.
fn try_remedies(seed: u32, courses: Size, obstacles: Size = 0) -> List<Int> {
  var rng = random.new(seed), counts = List.filled(5, 0)
  for _ in 0..courses {
    signs = rng.below(9)
    bare = random_course(edit rng, signs)
    course = furnished(edit rng, bare, obstacles)
    for place, verdict in checked(course) {
      for problem in verdict.problems {
        for remedy in offered(course, place, problem) {
          expect clears(course, place, problem, remedy)
          expect not does_harm(course, place, remedy)
          counts[kind(remedy)] += 1
        }
      }
    }
  }

  counts
}

test "every remedy that's offered clears its finding, and adds no fault on balance" (seed: u32) {
  _ = try_remedies(seed, 3)
}

test "that holds among obstacles too" (seed: u32) {
  _ = try_remedies(seed, 2, obstacles: each(2, 12))
}

test "the random courses are offered every kind of remedy" {
  expect try_remedies(1, 600).all(count => count >= 5)
}

test "a way back on course is offered exactly when it works and leaves no more faults" (seed: u32) {
  var rng = random.new(seed)
  course = random_course(edit rng, each(3, 8, 20))
  for place, verdict in checked(course) {
    if verdict.stop.is_on_course { continue }
    expect offered(course, place, :off_course) == ways_back(course, place).filter(way => {
      clears(course, place, :off_course, way) and not does_harm(course, place, way)
    })
  }
}

// What the squeeze at this sign is blamed on, and the remedies for it.
fn for_squeeze(course: Course, place: Size) -> (Culprit, List<Remedy>)? {
  for problem in checked(course)[place].problems {
    if problem is :dog_squeezed(pinch) { return (pinch.culprit, offered(course, place, problem)) }
  }

  none
}

test "a move isn't offered if it only hides the squeeze behind a tighter one" {
  course =
    sketch(30, 30, [(:start, 2, 25), (:left_270, 2, 11), (:left_turn, 3, 11), (:finish, 2, 4)])
  expect for_squeeze(course, 3) is some((:sign(1), []))
}

test "a move isn't offered if it takes the dog from the fence into a sign" {
  course =
    sketch(30, 30, [(:start, 0, 25), (:about_right, 2, 8), (:left_turn, 2, 22), (:finish, 18, 20)])
  expect for_squeeze(course, 0) is some((:fence, []))
}

test "of two things in the dog's way, one can be mended at a time" {
  course =
    sketch(30, 30, [(:start, 1, 25), (:about_right, 3, 10), (:right_270, 2, 16), (:finish, 19, 14)])
  expect for_squeeze(course, 1) is some((:sign(2), [:move_aside(2, to)])) and to == feet(4, 16)
}

test "a sign is moved out past the dog, or else just far enough to the handler's right" {
  (way_back, moved_to) = each((252, 252), (270, 222))

  // Sign 1's spot is 240 in from the west fence, and the sign itself stands at 276.
  var course = sketch(50, 40, [
    (:start, 20, 38), (:sit, 20, 20), (:right_turn, 20, 8), (:right_turn, 21, 8), (:finish, 21, 30),
  ])
  for place in [3, 4] {
    course.move(place, Point { ..course.signs[place].at, x: way_back })
  }

  expect for_squeeze(course, 4) is some((:sign(1), [:move_aside(1, to)]))
    and to == Point { x: moved_to, y: 240 }
}

test "beside a walk that drifts, a sign is moved a little farther than the room that's lacking" {
  course = sketch(50, 40, [
    (:start, 20, 38), (:sit, 20, 13), (:right_turn, 20, 2), (:right_turn, 21, 2), (:down, 20, 8),
    (:finish, 22, 15),
  ])
  expect checked(course)[5].problems is [:dog_squeezed(Pinch { room: 18, .. })]
  expect for_squeeze(course, 5) is some((:sign(1), [:move_aside(1, to)])) and to.x == 240 + 21
}

test "a move that would make more faults gives way to another, or else to no button" {
  tangle = sketch(26, 21, [
    (:start, 6, 2), (:right_turn, 7, 7), (:about_left, 1, 8), (:slow, 5, 9), (:finish, 5, 12),
  ])
  expect for_squeeze(tangle, 4) is some((:sign(3), [move])) and not does_harm(tangle, 4, move)

  knot = sketch(27, 25, [
    (:start, 17, 23), (:down, 17, 20), (:call_front, 16, 10), (:slow, 17, 17), (:finish, 16, 17),
  ])
  expect for_squeeze(knot, 2) is some((:sign(4), []))
}

test "beside an obstacle, the team's own sign moves aside" {
  course = among(straight(), [pillar(16, 4)])
  expect for_squeeze(course, 2) is some((:obstacle(0), [:move_aside(2, to)])) and to == feet(21, 6)
}

test "a move isn't offered if it takes the team from one obstacle into another" {
  expect for_squeeze(among(straight(), [pillar(16, 4), pillar(21, 3)]), 2)
    is some((:obstacle(0), []))
}

fn listed_or_accepted(course: Course, place: Size) -> List<Problem> {
  seen = review(course)
  seen.listed[place].problems + seen.accepted[place].problems
}

test "no button adds to the faults that are shown, or leaves its own, whatever is accepted" (
  seed: u32,
) {
  var rng = random.new(seed)
  course = partly_accepted(edit rng, furnished(edit rng, random_course(edit rng, 6), each(0, 2)))
  (seen, had) = (review(course), listed_or_accepted_faults(course))
  for place, verdict in seen.found {
    for problem in verdict.problems.filter(it => seen.listed[place].problems.has(it)) {
      for remedy in offered(course, place, problem) {
        after = remedy.tried(course, place)
        expect listed_or_accepted_faults(after) <= had
        :dog_squeezed(pinch) = problem else continue
        expect not listed_or_accepted(after, place)
          .any(it => it is :dog_squeezed(left) and left.culprit == pinch.culprit)
      }
    }
  }
}

test "a sign is moved clear of an off-course walk too, once that's accepted" {
  var course = sketch(50, 40, [(:start, 19, 26), (:sit, 30, 5), (:down, 24, 16), (:finish, 21, 28)])
  expect for_squeeze(course, 3) is some((:sign(0), [:move_aside(0, Point { x: 262, y: 312 })]))
  course.accept(gist.of(Layout.of(course), 3, :off_course))
  expect for_squeeze(course, 3) is some((:sign(0), [:move_aside(0, Point { x: 267, y: 312 })]))
}
