// Plays a team's walk round the open course.
import ../rules/rehearsal { Pose }
import ../rules/route
import ./library
import ./screen

// This is none unless the team is walking.
pub var pose: Pose? = none

// The walk ends early if the course changes under it, or the ring is put away.
pub action play() {
  restart if running

  screen.show(:ring)
  course = library.open_course
  poses = rehearsal.script(route.follow(course))
  @pose = poses[0]
  var seconds = 0.0, last_frame = await Window.next_frame()
  while @pose is not none and library.open_course == course and screen.showing == :ring {
    now = await Window.next_frame()

    // A hidden tab gets no frames, and the team waits for it.
    seconds += (now - last_frame).clamp(0.0, 100.0) / 1000.0
    last_frame = now
    @pose = rehearsal.pose_at(poses, seconds)
  }

  @pose = none
}

pub fn stop() {
  play.stop()
  @pose = none
}
