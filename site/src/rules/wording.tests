import random
import ./course { Course, most_signs }
import ./helpers { among, block, checked, exercises, in_words, pillar, random_course, straight }
import ./samples
import ./sketch { sketch }
import ./geometry { Heading, Point }
import ./exercise { Exercise }
import ./ring { Ring }

fn sentences(course: Course, units: Units = :feet) -> List<Text> {
  in_words(course, checked(course), units: units)
}

test "the four main mistakes" {
  expect sentences(samples.spot_the_mistakes()) == [
    "Sign 1, Right Turn: The dog has only 2 ft beside the fence, and needs 3 ft.",
    "Sign 1, Right Turn: On leaving it, the handler may take sign 7 for sign 2.",
    "Sign 4, Sit: It faces away from the handler, who comes from the east.",
    "Finish: The handler leaves sign 8 heading east, but this is behind them.",
  ]
}

test "a miss is told from the handler's side, in the chosen units" {
  course = sketch(50, 40, [(:start, 20, 5), (:sit, 20, 15), (:finish, 30, 30)])
  expect sentences(course)
    == ["Finish: The handler leaves sign 1 heading south, but this is 10 ft to their left."]
  expect sentences(course.mirrored(), units: :meters)
    == ["Finish: The handler leaves sign 1 heading south, but this is 3.05 m to their right."]
}

test "a short walk along the fence" {
  expect sentences(sketch(50, 40, [(:start, 0, 20), (:finish, 0, 16)])) == [
    "Start: The team runs into the fence.",
    "Finish: The walk to it is only 4 ft. A team needs 6 ft to settle.",
    "Finish: The team runs into the fence.",
  ]
}

test "things that don't fit are named" {
  verdicts = checked(samples.saturday_novices())
  expect explain(verdicts, [], 5, :on_top_of(:cone(1)), :feet) == "It's on top of a cone of sign 1."
  expect explain(verdicts, [], 5, :on_top_of(:sign(0)), :feet) == "It's on top of Start."
  expect explain(verdicts, [], 1, :cones_outside, :feet) == "Its cones run out of the ring."
  expect explain(verdicts, [], 1, :sign_outside, :feet) == "The sign would stand outside the ring."
}

test "every finding in a tangled course can be put into words" (seed: u32) {
  var rng = random.new(seed)
  course = random_course(edit rng, each(0, 5, most_signs))
  for sentence in sentences(course) {
    expect sentence.ends_with(".") and not sentence.contains(" -")
  }
}

test "in meters, what's an inch short doesn't read the same as what's needed" {
  var course = sketch(50, 40, [(:start, 3, 20), (:finish, 3, 14)])
  course.move(0, Point { x: 35, y: 239 })
  expect sentences(course, units: :meters)[..2] == [
    "Start: The dog has only 0.9 m beside the fence, and needs 0.91 m.",
    "Finish: The walk to it is only 1.8 m. A team needs 1.83 m to settle.",
  ]
}

// How many inches an exercise takes the handler from its spot, toward a fence that's this many
// eighths of a circle from straight ahead. These were worked out by hand, from cones that are 6 ft
// apart and are passed at 2 ft, and are rounded up.
table reach(exercise: Exercise, eighths: Int) -> Int {
  :spiral_left or :spiral_right | 0                                => 240
  :spiral_left or :spiral_right | 1                                => 177
  :weave_once                   | 0                                => 324
  :weave_once                   | 1                                => 230
  :weave_twice                  | 0                                => 312
  :weave_twice                  | 1                                => 228
  :spiral_left or :spiral_right or :weave_once or :weave_twice | 2 => 24
  _                             | _                                => 0
}

// One exercise, whose spot is this far from one fence and a long way from the rest.
fn beside_fence(exercise: Exercise, arrival: Heading, fence: Heading, gap: Int) -> Course {
  var course = Course("Fence", Ring { width: 1200, length: 1200 })
  spot = Point { x: 600, y: 600 }.moved(fence, 600 - gap)
  course.move(0, spot.moved(arrival, -min(gap, 72)))
  course.face(0, arrival.opposite())
  course.insert(1, exercise, spot, arrival.opposite())
  course
}

test "on every heading, each exercise needs just 1 ft from each fence, and names it once" {
  exercise = each(exercises)
  for arrival in Heading.all {
    for fence in [Heading.north, :east, :south, :west] {
      for room in [1, 11, 12, 13] {
        course =
          beside_fence(exercise, arrival, fence, reach(exercise, arrival.angle_to(fence)) + room)
        expect checked(course)[1].stop.arrival == arrival

        found = sentences(course).filter(it => it.starts_with("Sign 1") and it.contains("fence"))
        is_about_dog = found.any(it => not it.contains("The handler passes within 1 ft"))
        expect found.size == if room < 12 or is_about_dog { 1 } else { 0 }
      }
    }
  }
}

test "an obstacle beside a walk, or across it, is named" {
  expect sentences(among(straight(), [pillar(16, 29)]))
    == ["Sign 1, Sit: The dog has only 2 ft beside Pillar, and needs 3 ft."]
  expect sentences(among(straight(), [pillar(15, 29)])) == []
  expect sentences(among(straight(), [
    pillar(40, 29),
    block("Bench", 10, 29, width: 20, length: 1),
  ])) == ["Sign 1, Sit: The team runs into Bench."]
}

test "an obstacle takes room in a turn, among cones, and at Start and Finish" {
  turn = sketch(50, 40, [(:start, 20, 36), (:right_turn, 20, 10), (:finish, 40, 10)])
  expect sentences(among(turn, [pillar(16, 6)]))
    == ["Sign 1, Right Turn: The dog has only 2.75 ft beside Pillar, and needs 3 ft."]

  spiral = sketch(50, 40, [(:start, 20, 37), (:spiral_right, 20, 29), (:finish, 35, 20)])
  expect sentences(among(spiral, [pillar(14, 14)]))
    == ["Sign 1, Spiral Right: The dog has only 2 ft beside Pillar, and needs 3 ft."]

  expect sentences(among(straight(), [pillar(19, 37)])).first()
    == "Start: The team runs into Pillar."
  expect sentences(among(straight(), [pillar(19, 3)])) == ["Finish: The team runs into Pillar."]
}

test "of a fence and two obstacles, only the tightest is named" {
  course = sketch(50, 40, [(:start, 3, 36), (:finish, 2, 6)])
  stool = block("Stool", 0, 10, width: 1, length: 1)
  expect sentences(among(course, [block("Box", 0, 28, width: 1, length: 1), stool]))
    == ["Finish: The dog has only 1.2 ft beside Stool, and needs 3 ft."]
}

test "the mirror leaves an obstacle where it is, and checks again" {
  course = among(straight(), [pillar(26, 29)])
  expect sentences(course) == [] and sentences(course.mirrored().mirrored()) == []
  expect sentences(course.mirrored())
    == ["Sign 1, Sit: The dog has only 2 ft beside Pillar, and needs 3 ft."]
}

test "an obstacle that's a foot to the handler's right takes no room, but can hide the sign" {
  expect sentences(among(straight(), [pillar(21, 29)]))
    == ["Sign 1, Sit: Pillar hides it from the handler."]
  expect sentences(among(straight(), [pillar(22, 29)])) == []

  // The line from (20, 36) to (23, 24) just grazes this one's corner, at (22, 28).
  expect sentences(among(straight(), [pillar(22, 28)])) == []
}

test "a sign or a cone may stand on an obstacle's edge, but not inside it" {
  expect sentences(among(straight(), [block("Table", 22, 22, width: 4, length: 4)]))
    == ["Sign 1, Sit: The sign would stand on Table."]
  expect sentences(among(straight(), [block("Table", 23, 22, width: 4, length: 4)])) == []

  spiral = sketch(50, 40, [(:start, 20, 37), (:spiral_right, 20, 29), (:finish, 35, 20)])
  on_pillar = "Sign 1, Spiral Right: A cone would stand on Pillar."
  expect sentences(among(spiral, [pillar(19, 10)])).has(on_pillar)
  expect not sentences(among(spiral, [pillar(19, 9)])).has(on_pillar)
}
