import random
import ./course { most_signs }
import ./helpers { random_course }
import ./sketch { sketch }

test "the list for a spiral, a drift and a weave, in paces of three feet" {
  course = sketch(70, 40, [
    (:start, 6, 37), (:spiral_right, 6, 28), (:weave_once, 18, 21), (:left_turn, 57, 21),
    (:finish, 57, 21),
  ])
  list = steps(course.ring, checks.check(course), :feet, 36)
  expect list.map(step => step.number) == ["", "1", "2", "3", ""]
  expect list.map(step => step.directions) == [
    "From the south-west corner, 2 paces east, then 1 pace north.",
    "From the starting spot, 3 paces north.",
    "From spot 1, 3 paces north, then 4 paces east, then ½ pace south.",
    "From spot 2, 13 paces east.",
    "Stay at spot 3.",
  ]
  expect list[..4].map(step => step.standing) == [
    "1 pace east, facing south.",
    "1 pace east, facing south. 3 cones north of the spot, one every 2 paces.",
    "1 pace south, facing west. 4 cones east of the spot, one every 2 paces.",
    "1½ paces east, facing west.",
  ]
}

test "the list says how a sign faces on the map, even if that's wrong" {
  var course = sketch(50, 40, [(:start, 6, 37), (:finish, 6, 7)])
  course.face(1, :north_west)
  list = steps(course.ring, checks.check(course), :feet, 36)
  expect list[1].standing == "1 pace east, facing north-west."
}

test "a Bear Right's sign is paced a foot farther on than a Bear Left's" {
  course = sketch(50, 40, [(:start, 20, 36), (:bear_right, 20, 20), (:finish, 30, 10)])
  expect steps(course.ring, checks.check(course), :feet, 24)[1].standing
    == "2½ paces north, facing south."
  expect steps(course.ring, checks.check(course.mirrored()), :feet, 24)[1].standing
    == "2 paces north, facing south."
}

test "the list for a tangled course is numbered without gaps" (seed: u32) {
  var rng = random.new(seed)
  signs = each(0, 5, most_signs)
  course = random_course(edit rng, signs)
  numbers = steps(course.ring, checks.check(course), :feet, 30).map(step => step.number)
  expect numbers[1..=signs] == List.filled_by(signs, i => "{i + 1}")
  expect numbers.size == signs + 2 and numbers[0] == "" and numbers[signs + 1] == ""
}

test "five walks of 7 ft add up to 35 ft, which is 14 paces of 30 in" {
  course = sketch(50, 40, [
    (:start, 5, 35), (:sit, 5, 28), (:down, 5, 21), (:stand, 5, 14), (:sit, 5, 7), (:finish, 5, 0),
  ])
  expect steps(course.ring, checks.check(course), :feet, 30)[1..].map(step => step.directions) == [
    "From the starting spot, 3 paces north.",
    "From spot 1, 2½ paces north.",
    "From spot 2, 3 paces north.",
    "From spot 3, 2½ paces north.",
    "From spot 4, 3 paces north.",
  ]
}
