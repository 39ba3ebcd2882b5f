import random
import ./course { most_signs }
import ./geometry { Heading, Point }
import ./helpers {
  exercises, found_faults, furnished, listed_or_accepted_faults, partly_accepted, random_course,
}
import ./obstacle { most_obstacles }
import ./ring { Ring }

// The same course at this many times the size, which leaves more of its signs with no fault.
fn spread_out(course: Course, scale: Int) -> Course {
  var spread = copy course
  spread.resize(Ring { width: scale * course.ring.width, length: scale * course.ring.length })
  for place, sign in course.signs {
    spread.move(place, Point { x: scale * sign.at.x, y: scale * sign.at.y })
  }

  spread
}

fn with_one_sign_changed(edit rng: random.Rng, take course: Course) -> Course {
  (place, heading) = (rng.below(course.signs.size), Heading.all[rng.below(8)])
  if rng.chance(0.7) {
    course.move(place, course.signs[place].at.moved(heading, rng.below(100)))
  } else if course.is_numbered(place) and rng.chance(0.7) {
    course.set_exercise(place, exercises[rng.below(exercises.size)])
  } else {
    course.face(place, heading)
  }

  course
}

test "a recount agrees with a check of the whole course, whatever is done to a sign" (seed: u32) {
  set_time_limit(120s)
  var rng = random.new(seed)
  crowded = random_course(edit rng, each(2, 6, 15, most_signs))
  spread = spread_out(crowded, 1 + rng.below(4))
  before = furnished(edit rng, spread, each(0, most_obstacles))
  had = found_faults(before)
  for _ in 0..8 {
    after = with_one_sign_changed(edit rng, before)
    expect added_faults(before, after) == found_faults(after) - had
  }
}

test "a recount takes in the faults that accepting has brought out" (seed: u32) {
  set_time_limit(120s)
  var rng = random.new(seed)
  spread = spread_out(random_course(edit rng, each(3, 10)), 1 + rng.below(4))
  before = partly_accepted(edit rng, furnished(edit rng, spread, 2))
  (had, had_in_all) = (found_faults(before), listed_or_accepted_faults(before))
  for _ in 0..8 {
    after = with_one_sign_changed(edit rng, before)
    expect added_faults(before, after)
      == max(found_faults(after) - had, listed_or_accepted_faults(after) - had_in_all)
  }
}
