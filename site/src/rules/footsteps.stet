// Follows the setup list's paces across the floor, to see whether they can be walked.
import ./area { Area }
import ./obstacle { Obstacle }
import ./pacing { Pace, Walk }
import ./ring { Ring }
import ./trail { Dot }

// A float's rounding is far less than this many inches, so it can't decide what touches.
const hair = 0.000001

// `Heading` rounds a diagonal step to 0.707 each way, which over a whole list can be inches out.
pub fn after(from: Dot, walk: Walk, pace: Pace) -> Dot {
  (east, south) = (F64(walk.heading.dx.sign()), F64(walk.heading.dy.sign()))
  each_way = F64(walk.half_paces * pace) / 2.0 / east.hypot(south)
  Dot { x: from.x + east * each_way, y: from.y + south * each_way }
}

// Whether these walks touch no obstacle, and go at most half a pace outside the fence.
pub fn are_clear(ring: Ring, obstacles: [Obstacle], start: Dot, walks: [Walk], pace: Pace) -> Bool {
  var from = start
  for walk in walks {
    to = after(from, walk, pace)

    // A straight walk is farthest outside at one of its ends, and the last one ended at `from`.
    if distance_outside(ring, to) > F64(pace) / 2.0 + hair { return false }
    if obstacles.any(obstacle => touches(obstacle.area(), from, to)) { return false }
    from = to
  }

  true
}

fn distance_outside(ring: Ring, at: Dot) -> F64 {
  (at.x - at.x.clamp(0.0, F64(ring.width))).hypot(at.y - at.y.clamp(0.0, F64(ring.length)))
}

// Grazing an edge or a corner is enough.
fn touches(area: Area, from: Dot, to: Dot) -> Bool {
  (west, east) = (F64(area.west) - hair, F64(area.east) + hair)
  (north, south) = (F64(area.north) - hair, F64(area.south) + hair)
  if max(from.x, to.x) < west or east < min(from.x, to.x) { return false }
  if max(from.y, to.y) < north or south < min(from.y, to.y) { return false }

  // Its corners mustn't all be on one side of the line.
  sides = [(west, north), (east, north), (east, south), (west, south)].map(((x, y)) => {
    (x - from.x) * (to.y - from.y) - (y - from.y) * (to.x - from.x)
  })

  sides.any(side => side <= 0.0) and sides.any(side => side >= 0.0)
}
