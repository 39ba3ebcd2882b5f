// What it means for each kind of problem to be flagged rightly. checks.stet is proved to follow
// this. The distances are written out in inches, so that a slip in a constant breaks the proof.
import ./decoys
import ./dog_room_rule { is_in_the_way }
import ./geometry { Point, is_gap_under }
import ./layout { Culprit, Layout, Prop }
import ./obstacle { Obstacle }
import ./ring { Ring }
import ./route { Stop }
import ./trail
import ./verdict { Problem }

pub spec fn is_heading_flagged(stop: Stop, problems: [Problem]) -> Bool {
  // A sign faces away if it's a right angle or more from facing the arriving handler. At 45°, it
  // gets the milder flag.
  angle = stop.sign.facing.angle_to(stop.arrival)
  problems.has(:off_course) == (not stop.is_on_course)
    and problems.has(:faces_away) == (angle <= 2)
    and problems.has(:at_an_angle) == (angle == 3)
}

pub spec fn is_dog_looked_after(layout: Layout, place: Size, problems: [Problem]) -> Bool {
  opaque

  is_flagged = any problem in problems { problem is :dog_squeezed(_) }
  is_clear = every culprit: Culprit { not is_in_the_way(layout, place, culprit) }

  is_blame_fair = every problem in problems {
    if problem is :dog_squeezed(pinch) { is_in_the_way(layout, place, pinch.culprit) }
  }

  (is_flagged or is_clear) and is_blame_fair
}

// Whether the handler is at least 1 ft from every fence, at a sign's spot and all along the line
// that the map draws through its exercise.
pub spec fn keeps_off_the_fence(ring: Ring, stop: Stop) -> Bool {
  opaque

  every dot in trail.through(stop) {
    12.0 <= dot.x <= F64(ring.width - 12) and 12.0 <= dot.y <= F64(ring.length - 12)
  }
}

pub spec fn is_fence_flagged(ring: Ring, stop: Stop, problems: [Problem]) -> Bool {
  opaque

  is_named_for_dog = any problem in problems {
    problem is :dog_squeezed(pinch) and pinch.culprit == :fence
  }

  is_too_near = stop.sign.exercise.family != :ends and not keeps_off_the_fence(ring, stop)
  problems.has(:near_fence) == (is_too_near and not is_named_for_dog)
}

pub spec fn are_decoys_flagged(stops: [Stop], place: Size, problems: [Problem]) -> Bool {
  opaque

  every other: Size {
    problems.has(:decoy_ahead(other)) == decoys.is_decoy(stops, place, other)
  }
}

pub spec fn is_spacing_flagged(ring: Ring, place: Size, stop: Stop, problems: [Problem]) -> Bool {
  opaque

  problems.has(:too_close) == (place > 0 and is_gap_under(72, stop.from, stop.sign.at))
    and problems.has(:sign_outside) == (not ring.holds(stop.stand()))
    and problems.has(:cones_outside) == any cone in stop.cones() { not ring.holds(cone) }
}

// Whether the sign at `place`, or one of its cones, is on top of this earlier sign or cone.
pub spec fn is_on_top_of(props: [Prop], place: Size, other: Prop) -> Bool {
  opaque

  other.owner < place
    and any own in props { own.owner == place and is_gap_under(18, own.at, other.at) }
}

pub spec fn is_overlap_flagged(props: [Prop], place: Size, problems: [Problem]) -> Bool {
  opaque

  is_flagged = any problem in problems { problem is :on_top_of(_) }
  is_flagged == any other in props { is_on_top_of(props, place, other) }
}

spec fn is_inside(point: Point, obstacle: Obstacle) -> Bool {
  0 < point.x - obstacle.at.x < obstacle.width and 0 < point.y - obstacle.at.y < obstacle.length
}

spec fn has_cone_inside(stop: Stop, obstacle: Obstacle) -> Bool {
  any cone in stop.cones() { is_inside(cone, obstacle) }
}

pub spec fn is_standing_flagged(obstacles: [Obstacle], stop: Stop, problems: [Problem]) -> Bool {
  opaque

  is_sign_flagged = any problem in problems { problem is :sign_on_obstacle(_) }
  is_cone_flagged = any problem in problems { problem is :cone_on_obstacle(_) }
  is_blame_fair = every problem in problems {
    match problem {
      :sign_on_obstacle(index) => obstacles.get(index) is some(it) and is_inside(stop.stand(), it)
      :cone_on_obstacle(index) => obstacles.get(index) is some(it) and has_cone_inside(stop, it)
      else => true
    }
  }

  is_sign_flagged == (any obstacle in obstacles { is_inside(stop.stand(), obstacle) })
    and is_cone_flagged == (any obstacle in obstacles { has_cone_inside(stop, obstacle) })
    and is_blame_fair
}

pub spec fn blocks_the_view(obstacle: Obstacle, stop: Stop) -> Bool {
  opaque

  obstacle.area().is_crossed(stop.from, stop.stand()) returns _
    and obstacle.area().is_crossed(stop.from, stop.stand())
}

pub spec fn is_hiding_flagged(
  obstacles: [Obstacle],
  place: Size,
  stop: Stop,
  problems: [Problem],
) -> Bool {
  opaque

  is_flagged = any problem in problems { problem is :hidden_by(_) }
  has_fault = any problem in problems { problem.is_fault() }
  is_blocked = any obstacle in obstacles { blocks_the_view(obstacle, stop) }
  is_blame_fair = every problem in problems {
    if problem is :hidden_by(index) {
      obstacles.get(index) is some(it) and blocks_the_view(it, stop)
    }
  }

  is_flagged == (place > 0 and not has_fault and is_blocked) and is_blame_fair
}
