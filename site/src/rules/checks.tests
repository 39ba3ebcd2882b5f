import ./dog_room { Pinch }
import ./geometry { Heading, Point }
import ./helpers { among, block, checked, corner, pillar, rows }
import ./sketch { sketch }

fn found(course: Course) -> List<(Size, Problem)> { rows(checked(course)) }

expect found(corner()) == []

test "a turn the wrong way flags the sign that it doesn't lead to" {
  var course = corner()
  course.set_exercise(1, :right_270)
  expect found(course) == [(2, :off_course)]
}

test "a sign has to face the handler, who comes to this one from the west" {
  facing = each(Heading.all)
  var course = corner()
  course.face(2, facing)
  match facing {
    :west => expect found(course) == []
    :north_west | :south_west => expect found(course) == [(2, :at_an_angle)]
    else => expect found(course) == [(2, :faces_away)]
  }
}

test "a sign that's off course is still flagged if it faces away" {
  var course = corner()
  course.set_exercise(1, :left_turn)
  course.face(2, :east)
  expect found(course) == [(2, :off_course), (2, :faces_away)]
}

test "the walk from one exercise to the next has to be six feet" {
  course = sketch(50, 40, [(:start, 5, 35), (:sit, 5, 29), (:down, 5, 24), (:finish, 5, 5)])
  expect found(course) == [(2, :too_close)]
}

test "that walk begins beyond the last cone" {
  south = each(7, 8)
  course = sketch(50, 50, [(:start, 20, 48), (:weave_once, 20, 40), (:finish, 20, south)])
  expect found(course).has((2, :too_close)) == (south == 8)
}

test "two exercises may share a spot, if there's a walk between them" {
  course = sketch(50, 40, [
    (:start, 20, 36), (:sit, 20, 26), (:about_right, 20, 16), (:down, 20, 26), (:finish, 20, 36),
  ])
  expect found(course) == []
}

test "signs and cones have to fit in the ring" {
  expect found(sketch(50, 40, [(:start, 47, 35), (:finish, 48, 5)])) == [(1, :sign_outside)]

  weave = sketch(50, 40, [(:start, 20, 35), (:weave_twice, 20, 23), (:finish, 20, 30)])
  expect found(weave).has((1, :cones_outside))
}

test "a course that's sound can leave the dog no room once it's mirrored" {
  course = sketch(50, 40, [(:start, 46, 38), (:spiral_left, 46, 30), (:finish, 20, 21)])
  expect found(course) == []
  expect found(course.mirrored()) is [(1, :dog_squeezed(Pinch { room: 24, culprit: :fence, .. }))]
}

test "the handler's nearness to the fence is listed if the dog's finding names something else" {
  course = sketch(50, 40, [(:start, 10, 35), (:right_turn, 10, 0), (:finish, 30, 0)])
  expect checked(course)[1].problems
    is [:sign_outside, :dog_squeezed(Pinch { culprit: :fence, .. })]

  // The dog has 2 ft beside the west fence, but less beside Finish's sign.
  crowded = sketch(50, 40, [(:start, 2, 35), (:sit, 2, 0), (:finish, 4, 13)])
  expect checked(crowded)[1].problems
    is [:dog_squeezed(Pinch { culprit: :sign(2), .. }), :near_fence]
}

test "a lap that comes back to its first sign puts Finish on top of it, where each is a decoy" {
  course = sketch(50, 50, [
    (:start, 10, 35), (:sit, 10, 25), (:right_turn, 10, 10), (:right_turn, 30, 10),
    (:right_turn, 30, 44), (:right_turn, 10, 44), (:finish, 10, 25),
  ])
  expect found(course) == [(0, :decoy_ahead(6)), (5, :decoy_ahead(1)), (6, :on_top_of(:sign(1)))]
}

test "a sign that stands on a cone names the cone" {
  course = sketch(50, 60, [
    (:start, 20, 56), (:weave_once, 20, 48), (:about_left, 20, 10), (:finish, 23, 30),
  ])
  expect found(course).has((3, :on_top_of(:cone(1))))
}

test "only what stops a team is a fault" {
  pinch = Pinch { at: Point { x: 0, y: 0 }, heading: :north, room: 0, culprit: :fence }
  faults: List<Problem> = [
    :off_course,
    :faces_away,
    :sign_outside,
    :cones_outside,
    :on_top_of(:sign(1)),
    :sign_on_obstacle(0),
    :cone_on_obstacle(0),
    :dog_squeezed(pinch),
    :near_fence,
  ]
  expect faults.all(problem => problem.is_fault())
  expect not each(
    Problem.at_an_angle,
    Problem.too_close,
    Problem.hidden_by(0),
    Problem.decoy_ahead(1),
  ).is_fault()
}

test "Start's sign can stand on an obstacle, but is never hidden by one" {
  // The sign is at (8, 35), and the handler's foot of room ends at 6 ft.
  expect found(among(corner(), [pillar(7, 34)])) == [(0, :sign_on_obstacle(0))]
  expect found(among(corner(), [block("Post", 6, 34, width: 1)])) == []
}

test "a sign with a fault isn't also called hidden, but one with a milder finding is" {
  // Finish's sign is at (30, 13), and is looked for from (5, 10).
  var course = among(corner(), [pillar(0, 0), pillar(24, 11)])
  course.face(2, :north_west)
  expect found(course) == [(2, :at_an_angle), (2, :hidden_by(1))]
  course.face(2, :north)
  expect found(course) == [(2, :faces_away)]
}

test "the handler looks for a sign from where the cones end" {
  // That's (20, 21), and Finish's sign is at (44, 24).
  spiral = sketch(50, 40, [(:start, 20, 38), (:spiral_right, 20, 30), (:finish, 44, 21)])
  expect found(among(spiral, [pillar(36, 22)])) == [(2, :hidden_by(0))]
  expect found(among(spiral, [pillar(31, 26)])) == []
}

test "a wrong sign tempts, though an obstacle hides it" {
  course = sketch(50, 50, [
    (:start, 10, 35), (:sit, 10, 25), (:right_turn, 10, 10), (:right_turn, 30, 10),
    (:right_turn, 30, 44), (:right_turn, 10, 44), (:finish, 10, 25),
  ])
  expect found(among(course, [pillar(11, 28)])).has((0, :decoy_ahead(6)))
}
