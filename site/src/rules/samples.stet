// The courses that a first visit starts with.
import ./course { Course }
import ./sketch { sketch }

// This is sound as it stands, but its mirror image swings the dog into the fence at the spiral.
pub fn saturday_novices() -> Course {
  sketch(
    50,
    40,
    [
      (:start, 46, 37), (:spiral_left, 46, 29), (:right_turn, 36, 20),
      (:right_270, 36, 7), (:slow, 26, 7), (:normal, 16, 7),
      (:left_turn, 7, 7), (:call_front, 7, 15), (:bear_left, 7, 23),
      (:bear_left, 17, 33), (:down, 27, 33), (:finish, 37, 33),
    ],
    name: "Saturday novices",
  )
}

pub fn cones_and_circles() -> Course {
  sketch(
    60,
    50,
    [
      (:start, 6, 46), (:weave_once, 6, 40), (:right_turn, 6, 7),
      (:left_360, 17, 7), (:sit, 27, 7), (:spiral_right, 36, 7),
      (:bear_left, 45, 16), (:bear_right, 53, 24), (:stand, 53, 33),
      (:left_270, 53, 43), (:fast, 43, 43), (:normal, 28, 43),
      (:right_turn, 19, 43), (:right_turn, 19, 26), (:finish, 36, 26),
    ],
    name: "Cones and circles",
  )
}

// This has one of each of the four main mistakes, to show what the checks do.
pub fn spot_the_mistakes() -> Course {
  var course = sketch(
    50,
    40,
    [
      (:start, 4, 36), (:right_turn, 2, 20), (:left_turn, 43, 20),
      (:left_turn, 43, 7), (:sit, 29, 7), (:left_turn, 14, 7),
      (:left_turn, 14, 13), (:right_turn, 28, 15), (:right_270, 28, 32),
      (:finish, 15, 32),
    ],
    name: "Spot the mistakes",
  )
  course.face(4, :west)
  course
}
