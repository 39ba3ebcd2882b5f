import ./sketch { sketch }

// The handler walks north along x = 240, to a spot at y = 480.
fn trail(exercise: Exercise) -> List<Dot> {
  through(route.follow(sketch(50, 50, [(:start, 20, 48), (exercise, 20, 40), (:finish, 20, 2)]))[1])
}

// Which side of a cone the handler passes it on, each time.
fn passes(exercise: Exercise, cone: Int) -> Text {
  (dots, level) = (trail(exercise), F64(480 - 72 * cone) + 0.1)
  var sides = ""
  for i in 1..dots.size {
    if (dots[i - 1].y < level) != (dots[i].y < level) {
      sides += if dots[i].x < 240.0 { "W" } else { "E" }
    }
  }

  sides
}

expect [1, 2, 3, 4].map(cone => passes(:weave_once, cone)) == ["E", "W", "E", "W"]
expect [1, 2, 3, 4].map(cone => passes(:weave_twice, cone)) == ["EW", "WE", "EW", "WE"]
expect [1, 2, 3].map(cone => passes(:spiral_right, cone)) == ["WEWEW", "WEWE", "WE"]
expect [1, 2, 3].map(cone => passes(:spiral_left, cone)) == ["EWEWE", "EWEW", "EW"]
expect trail(:sit).all(dot => dot == Dot { x: 240.0, y: 480.0 })
