// A short way to write out a whole course, for the samples and for tests.
import ./course { Course }
import ./exercise { Exercise }
import ./geometry { Point, foot }
import ./ring { Ring }
import ./route

// An exercise, and its spot in feet from the west and the north fences.
pub type Mark = (Exercise, Int, Int)

pub fn feet(east: Int, south: Int) -> Point { Point { x: east * foot, y: south * foot } }

// The marks run from Start to Finish. Every sign is turned to face the handler.
pub fn sketch(width_feet: Int, length_feet: Int, marks: [Mark], name: Str = "Sketch") -> Course {
  require marks[0].0 == :start and marks[marks.size - 1].0 == :finish

  var course = Course(name, Ring { width: width_feet * foot, length: length_feet * foot })
  for place, (exercise, east, south) in marks {
    if exercise.family == :ends {
      course.move(place, feet(east, south))
    } else {
      course.insert(place, exercise, feet(east, south), :south)
    }
  }

  course.face(0, course.signs[1].at.heading_to(course.signs[0].at) else :south)
  for place, stop in route.follow(course) { course.face(place, stop.arrival.opposite()) }

  course
}
