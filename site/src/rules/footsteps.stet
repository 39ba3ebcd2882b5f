// Sees whether a straight walk across the floor meets an obstacle or leaves the ring.
import ./area { Area }
import ./layout { Layout }
import ./ring { Ring }
import ./trail { Dot }

// A float's rounding is far less than this many inches, so it can't decide what touches.
const hair = 0.000001

// Whether it touches no obstacle, and ends at most `leeway` inches outside the fence. It's farthest
// outside at one of its ends, and its start was judged with the walk before.
pub fn are_clear(layout: Layout, from: Dot, to: Dot, leeway: F64) -> Bool {
  distance_outside(layout.ring, to) <= leeway + hair
    and not layout.obstacles.any(obstacle => touches(obstacle.area(), from, to))
}

fn distance_outside(ring: Ring, at: Dot) -> F64 {
  (at.x - at.x.clamp(0.0, F64(ring.width))).hypot(at.y - at.y.clamp(0.0, F64(ring.length)))
}

// Grazing an edge or a corner is enough.
fn touches(area: Area, from: Dot, to: Dot) -> Bool {
  (west, east) = (F64(area.west) - hair, F64(area.east) + hair)
  (north, south) = (F64(area.north) - hair, F64(area.south) + hair)
  if max(from.x, to.x) < west or east < min(from.x, to.x) { return false }
  if max(from.y, to.y) < north or south < min(from.y, to.y) { return false }

  // Its corners mustn't all be on one side of the line.
  sides = [(west, north), (east, north), (east, south), (west, south)].map(((x, y)) => {
    (x - from.x) * (to.y - from.y) - (y - from.y) * (to.x - from.x)
  })

  sides.any(side => side <= 0.0) and sides.any(side => side >= 0.0)
}
