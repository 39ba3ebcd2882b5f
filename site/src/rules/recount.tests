import random
import ./course { most_signs }
import ./exercise { Exercise }
import ./geometry { Heading, Point }
import ./helpers { faults, furnished, random_course }
import ./obstacle { most_obstacles }
import ./ring { Ring }

const exercises = Exercise.all.filter(it => it.family != :ends)

// The same course at this many times the size, which leaves more of its signs with no fault.
fn spread_out(course: Course, scale: Int) -> Course {
  var spread = copy course
  spread.resize(Ring { width: scale * course.ring.width, length: scale * course.ring.length })
  for place, sign in course.signs {
    spread.move(place, Point { x: scale * sign.at.x, y: scale * sign.at.y })
  }

  spread
}

test "a recount agrees with a check of the whole course, whatever is done to a sign" (seed: u32) {
  set_time_limit(120s)
  var rng = random.new(seed)
  crowded = random_course(edit rng, each(2, 6, 15, most_signs))
  spread = spread_out(crowded, 1 + rng.below(4))
  before = furnished(edit rng, spread, each(0, most_obstacles))
  had = faults(before)
  for _ in 0..8 {
    var after = copy before
    (place, heading) = (rng.below(before.signs.size), Heading.all[rng.below(8)])
    if rng.chance(0.7) {
      after.move(place, before.signs[place].at.moved(heading, rng.below(100)))
    } else if before.is_numbered(place) and rng.chance(0.7) {
      after.set_exercise(place, exercises[rng.below(exercises.size)])
    } else {
      after.face(place, heading)
    }

    expect added_faults(before, after) == faults(after) - had
  }
}
