// Proves that the handler's walk through a mirrored course is the mirror image of the original.
// The dog stays on the left, so nothing like this holds for the dog's room.
import ./checks { check }
import ./course { Course, Sign }
import ./geometry { Heading, Point, is_within }
import ./layout { Layout }
import ./ring { Side }
import ./route { Stop, follow }

// The page flags the same signs in the mirror as off course, and the same ones as facing away.
pub proof fn mirrored_course_has_the_same_flags(course: Course, place: Size) {
  require place < course.signs.size
  claim if check(Layout.of(course)) returns verdicts
      and check(Layout.of(course.mirrored())) returns images {
    (image, original) = (images[place].problems, verdicts[place].problems)
    image.has(:off_course) == original.has(:off_course)
      and image.has(:faces_away) == original.has(:faces_away)
  }

  mirrored_course_leads_the_same_way(course, place)
  angle_is_reflected(follow(course.mirrored())[place], follow(course)[place], course.ring.width)
}

// Mirroring never breaks a course's chain of headings, and never mends one.
pub proof fn mirrored_course_leads_the_same_way(course: Course, place: Size) {
  require place < course.signs.size
  claim is_reflection(follow(course.mirrored())[place], follow(course)[place], course.ring.width)

  if place > 0 {
    mirrored_course_leads_the_same_way(course, place - 1)
    (images, stops) = (follow(course.mirrored()), follow(course))
    (last, width) = (place - 1, course.ring.width)
    next_stop_is_reflected(images[last], stops[last], images[place], stops[place], width)
  }
}

spec fn is_reflection(image: Stop, stop: Stop, width: Side) -> Bool {
  opaque

  (at, image_at) = (stop.sign.at, image.sign.at)
  image_at.x == width - at.x
    and image_at.y == at.y
    and image.sign.exercise == stop.sign.exercise.mirrored()
    and image.sign.facing == stop.sign.facing.mirrored()
    and image.arrival == stop.arrival.mirrored()
    and image.is_on_course == stop.is_on_course
}

proof fn next_stop_is_reflected(
  last_image: Stop,
  last: Stop,
  image: Stop,
  stop: Stop,
  width: Side,
) {
  require is_within(last.sign.at, 2000) and is_within(stop.sign.at, 2000)
  require is_reflection(last_image, last, width) and image.sign == stop.sign.mirrored(width)
  require route.is_reached_from(image, last_image) and route.is_reached_from(stop, last)
  claim is_reflection(image, stop, width)

  leaving_is_reflected(last_image, last, width)
  bearing_is_reflected(last.exit(), last.departure(), stop.sign.at, width)
  heading_is_reflected(last.exit(), stop.sign.at, width)
}

proof fn leaving_is_reflected(image: Stop, stop: Stop, width: Side) {
  require is_reflection(image, stop, width) and is_within(stop.sign.at, 2000)
  claim image.departure() == stop.departure().mirrored()
  claim image.exit() == stop.exit().mirrored(width) and is_within(stop.exit(), 3000)
}

proof fn bearing_is_reflected(from: Point, heading: Heading, target: Point, width: Side) {
  require is_within(from, 3000) and is_within(target, 3000)
  claim route.leads_to(from.mirrored(width), heading.mirrored(), target.mirrored(width))
    == route.leads_to(from, heading, target)
}

proof fn heading_is_reflected(from: Point, target: Point, width: Side) {
  require is_within(from, 3000) and is_within(target, 3000)
  claim from.mirrored(width).heading_to(target.mirrored(width))
    == from.heading_to(target).map(heading => heading.mirrored())
}

proof fn angle_is_reflected(image: Stop, stop: Stop, width: Side) {
  require is_reflection(image, stop, width)
  claim image.sign.facing.angle_to(image.arrival) == stop.sign.facing.angle_to(stop.arrival)
}
