import ./course { Course }
import ./exercise { Exercise }
import ./sketch { feet, sketch }

fn are_clear(course: Course) -> Bool {
  stops = route.follow(course)
  placed = arrows(stops, 1.0)

  // An arrow reaches 6 in from its middle, and a number's disc 11 in.
  placed.all(at => placed.count(other => at.distance_to(other) < 18) == 1)
    and placed.all(at => stops.all(stop => at.distance_to(stop.sign.at) >= 17))
}

test "the arrows of a walk out and back stand apart, on any heading" {
  heading = each(Heading.all)
  for out in 72..=300 by 12 {
    for back in 72..=300 by 12 {
      var course = sketch(60, 60, [(:start, 30, 40), (:about_left, 30, 30), (:finish, 30, 40)])
      course.move(0, feet(30, 30).moved(heading, out))
      course.move(2, feet(30, 30).moved(heading, back))
      placed = arrows(route.follow(course), 1.0)
      expect placed[0].distance_to(placed[1]) >= 18
      if out == back { expect are_clear(course) }
    }
  }
}

test "four walks along one line each get a place of their own" {
  about = Exercise.about_right
  expect are_clear(sketch(50, 40, [
    (:start, 9, 35),
    (about, 9, 20),
    (about, 9, 35),
    (about, 9, 20),
    (:finish, 9, 35),
  ]))
}

test "the arrow of the way back isn't hidden by a number that it passes" {
  expect are_clear(sketch(50, 40, [
    (:start, 9, 35), (:sit, 9, 25), (:about_right, 9, 15), (:finish, 9, 35),
  ]))
}
