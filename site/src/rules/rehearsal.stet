// Times a team's walk round the course, for showing on the map.
import ./exercise { Exercise }
import ./route { Stop }
import ./trail { Dot }

// These are in inches a second, and about twice life, since nobody wants to watch for minutes.
const normal_speed = 96.0
const slow_speed = 48.0
const fast_speed = 192.0

const seconds_per_eighth = 0.2
const seconds_per_halt = 1.25

// Where the handler is at one time. `degrees` runs clockwise from north, and keeps counting past a
// full circle. `place` is that of the sign that they're at, or are walking to.
pub data Pose { seconds: F64, at: Dot, degrees: F64, place: Size }

// Returns the poses in order. The handler moves evenly from each one to the next.
pub fn script(stops: [Stop]) -> List<Pose> {
  first = Pose {
    seconds: 0.0,
    at: Dot.at(stops[0].sign.at),
    degrees: F64(stops[0].arrival.degrees()),
    place: 0,
  }

  var poses: List<Pose> = [first], speed = normal_speed
  for place, stop in stops {
    for dot in trail.through(stop) { step_to(edit poses, dot, speed, place) }

    poses.push(after_exercise(poses[poses.size - 1], stop.sign.exercise, place))
    speed = speed_set_by(stop.sign.exercise) else speed
  }

  poses
}

table speed_set_by(exercise: Exercise) -> F64? {
  :slow   => slow_speed
  :fast   => fast_speed
  :normal => normal_speed
  else    => none
}

fn step_to(edit poses: List<Pose>, to: Dot, speed: F64, place: Size) {
  last = poses[poses.size - 1]
  (east, north) = (to.x - last.at.x, last.at.y - to.y)
  length = east.hypot(north)
  if length < 1.5 { return }  // Rounding can leave a step this short pointing any way at all.

  swerve = (east.atan2(north).to_degrees() - last.degrees + 180.0).floor_mod(360.0) - 180.0
  degrees = last.degrees + swerve
  poses.push(Pose { ..last, degrees, place })
  poses.push(Pose { seconds: last.seconds + length / speed, at: to, degrees, place })
}

fn after_exercise(before: Pose, exercise: Exercise, place: Size) -> Pose {
  (seconds, degrees) = match exercise.family {
    :turns => (F64(exercise.turn.abs()) * seconds_per_eighth, F64(exercise.turn * 45))
    :halts | :ends => (seconds_per_halt, 0.0)
    :cones | :paces => (0.0, 0.0)
  }

  Pose {
    seconds: before.seconds + seconds,
    at: before.at,
    degrees: before.degrees + degrees,
    place,
  }
}

// Returns none once the walk is over.
pub fn pose_at(poses: [Pose], seconds: F64) -> Pose? {
  require seconds >= 0.0

  next = try poses.find_where(pose => pose.seconds > seconds)
  (from, to) = (poses[next - 1], poses[next])
  share = (seconds - from.seconds) / (to.seconds - from.seconds)
  Pose {
    seconds,
    at: Dot { x: blend(from.at.x, to.at.x, share), y: blend(from.at.y, to.at.y, share) },
    degrees: blend(from.degrees, to.degrees, share),
    place: to.place,
  }
}

fn blend(from: F64, to: F64, share: F64) -> F64 { from + (to - from) * share }
