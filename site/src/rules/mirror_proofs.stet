// Proves that the handler's walk through a mirrored course is the mirror image of the original.
// The dog stays on the left, so nothing like this holds for the dog's room.
import ./course { Course, Sign }
import ./geometry { Heading, Point }
import ./ring { Side }
import ./route { Stop, follow }

// Mirroring never breaks a course's chain of headings, and never mends one.
pub proof fn mirrored_course_leads_the_same_way(course: Course, place: Size) {
  require place < course.signs.size
  claim is_reflection(follow(course.mirrored())[place], follow(course)[place], course.ring.width)

  if place > 0 {
    mirrored_course_leads_the_same_way(course, place - 1)
    (image, last) = (follow(course.mirrored())[place - 1], follow(course)[place - 1])
    (sign, width) = (course.signs[place], course.ring.width)
    prove follow(course)[place] == last.walk_to(sign)
    prove follow(course.mirrored())[place] == image.walk_to(sign.mirrored(width))
    next_stop_is_reflected(image, last, sign, width)
  }
}

spec fn is_reflection(image: Stop, stop: Stop, width: Side) -> Bool {
  (at, image_at) = (stop.sign.at, image.sign.at)
  image_at.x == width - at.x
    and image_at.y == at.y
    and image.sign.exercise == stop.sign.exercise.mirrored()
    and image.arrival == stop.arrival.mirrored()
    and image.is_on_course == stop.is_on_course
}

// Every spot and exit is well within this, so the arithmetic on them can't overflow.
spec fn is_within(point: Point, inches: Int) -> Bool {
  -inches <= point.x <= inches and -inches <= point.y <= inches
}

proof fn next_stop_is_reflected(image: Stop, last: Stop, sign: Sign, width: Side) {
  require is_reflection(image, last, width)
  require is_within(last.sign.at, 2000) and is_within(sign.at, 2000)
  claim is_reflection(image.walk_to(sign.mirrored(width)), last.walk_to(sign), width)

  leaving_is_reflected(image, last, width)
  bearing_is_reflected(last.exit(), last.departure(), sign.at, width)
  heading_is_reflected(last.exit(), sign.at, width)
}

proof fn leaving_is_reflected(image: Stop, stop: Stop, width: Side) {
  require is_reflection(image, stop, width) and is_within(stop.sign.at, 2000)
  claim image.departure() == stop.departure().mirrored()
  claim image.exit() == stop.exit().mirrored(width) and is_within(stop.exit(), 3000)
}

proof fn bearing_is_reflected(from: Point, heading: Heading, target: Point, width: Side) {
  require is_within(from, 3000) and is_within(target, 3000)
  claim route.leads_to(from.mirrored(width), heading.mirrored(), target.mirrored(width))
    == route.leads_to(from, heading, target)
}

proof fn heading_is_reflected(from: Point, target: Point, width: Side) {
  require is_within(from, 3000) and is_within(target, 3000)
  claim from.mirrored(width).heading_to(target.mirrored(width))
    == from.heading_to(target).map(heading => heading.mirrored())
}
