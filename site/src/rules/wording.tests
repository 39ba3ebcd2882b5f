import random
import ./course { Course, most_signs }
import ./helpers { random_course }
import ./samples
import ./sketch { sketch }
import ./geometry

fn sentences(course: Course, units: Units = :feet) -> List<Text> {
  verdicts = checks.check(course)
  var all = List<Text>()
  for place, verdict in verdicts {
    for problem in verdict.problems {
      all.push("{title(verdicts, place)}: {explain(verdicts, place, problem, units)}")
    }
  }

  all
}

test "the four main mistakes" {
  expect sentences(samples.spot_the_mistakes()) == [
    "Sign 1, Right Turn: The dog has only 2 ft beside the fence, and needs 3 ft.",
    "Sign 1, Right Turn: On leaving it, the handler may take sign 7 for sign 2.",
    "Sign 4, Sit: It faces away from the handler, who comes from the east.",
    "Finish: The handler leaves sign 8 heading east, but this is behind them.",
  ]
}

test "a miss is told from the handler's side, in the chosen units" {
  course = sketch(50, 40, [(:start, 20, 5), (:sit, 20, 15), (:finish, 30, 30)])
  expect sentences(course)
    == ["Finish: The handler leaves sign 1 heading south, but this is 10 ft to their left."]
  expect sentences(course.mirrored(), units: :meters)
    == ["Finish: The handler leaves sign 1 heading south, but this is 3.05 m to their right."]
}

test "a short walk along the fence" {
  expect sentences(sketch(50, 40, [(:start, 0, 20), (:finish, 0, 16)])) == [
    "Start: The team runs into the fence.",
    "Finish: The walk to it is only 4 ft. A team needs 6 ft to settle.",
    "Finish: The team runs into the fence.",
  ]
}

test "things that don't fit are named" {
  verdicts = checks.check(samples.saturday_novices())
  expect explain(verdicts, 5, :on_top_of(:cone(1)), :feet) == "It's on top of a cone of sign 1."
  expect explain(verdicts, 5, :on_top_of(:sign(0)), :feet) == "It's on top of Start."
  expect explain(verdicts, 1, :cones_outside, :feet) == "Its cones run out of the ring."
  expect explain(verdicts, 1, :sign_outside, :feet) == "The sign would stand outside the ring."
}

test "every finding in a tangled course can be put into words" (seed: u32) {
  var rng = random.new(seed)
  course = random_course(edit rng, each(0, 5, most_signs))
  for sentence in sentences(course) {
    expect sentence.ends_with(".") and not sentence.contains(" -")
  }
}

test "in meters, what's an inch short doesn't read the same as what's needed" {
  var course = sketch(50, 40, [(:start, 3, 20), (:finish, 3, 14)])
  course.move(0, geometry.Point { x: 35, y: 239 })
  expect sentences(course, units: :meters)[..2] == [
    "Start: The dog has only 0.9 m beside the fence, and needs 0.91 m.",
    "Finish: The walk to it is only 1.8 m. A team needs 1.83 m to settle.",
  ]
}
