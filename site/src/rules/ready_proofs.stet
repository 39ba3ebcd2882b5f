// Proves that a sign with nothing listed has no problem that wasn't accepted by name. These go by
// what's on the floor, and not by what the checks report.
import ./acceptance { review }
import ./checks { Problem, blocks_the_view, covers }
import ./course { Course }
import ./dog_room { Culprit, Prop }
import ./dog_room_rule { is_in_the_detour, is_in_the_way }
import ./route { follow }

spec fn takes_room(course: Course, place: Size, culprit: Culprit) -> Bool {
  (ring, obstacles, stops) = (course.ring, course.obstacles, follow(course))
  floor = dog_room.props(stops)
  is_in_the_way(culprit, ring, obstacles, floor, place, stops[place])
    or (place > 0
      and is_in_the_detour(culprit, ring, obstacles, floor, stops[place - 1], stops[place]))
}

spec fn has_squeeze_by(problems: [Problem], culprit: Culprit) -> Bool {
  any problem in problems { problem is :dog_squeezed(pinch) and pinch.culprit == culprit }
}

pub proof fn whatever_takes_room_was_accepted(course: Course, place: Size, culprit: Culprit) {
  require place < course.signs.size and takes_room(course, place, culprit)
  claim if review(course) returns seen and not seen.listed[place].has_fault() {
    has_squeeze_by(seen.accepted[place].problems, culprit) and culprit is not :obstacle(_)
  }
}

pub proof fn whatever_overlaps_was_accepted(course: Course, place: Size, other: Prop) {
  spec floor = dog_room.props(follow(course))

  require place < course.signs.size and floor.has(other) and covers(floor, place, other)

  claim if review(course) returns seen and not seen.listed[place].has_fault() {
    seen.accepted[place].problems.has(:on_top_of(other.culprit))
  }
}

pub proof fn whatever_hides_was_accepted(course: Course, place: Size, index: Size) {
  require 0 < place < course.signs.size and index < course.obstacles.size
  require blocks_the_view(course.obstacles[index], follow(course)[place])
  claim if review(course) returns seen and seen.listed[place].problems.is_empty() {
    seen.accepted[place].problems.has(:hidden_by(index))
  }
}
