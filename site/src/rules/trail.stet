// The curve that the handler walks among the cones. The map draws it, and the handler's room from
// the fence is measured on it.
import ./exercise { Exercise }
import ./geometry { Point }
import ./route { Stop }
import ./team_way

const spacing = F64(route.cone_spacing)
const swing = F64(team_way.swing)

// A place on the map, which needn't be on a whole inch.
pub data Dot { x: F64, y: F64 }

pub fn Dot.at(point: Point) -> Dot { Dot { x: F64(point.x), y: F64(point.y) } }

// How far a place is beyond the sign's spot, and how far to the left.
type Offset = (F64, F64)

// The way from a sign's spot to where its exercise ends.
pub fn through(stop: Stop) -> List<Dot> {
  claim result.has(Dot.at(stop.sign.at)) and result.has(Dot.at(stop.exit()))

  spot = Dot.at(stop.sign.at)
  (dx, dy) = (F64(stop.arrival.dx) / 1000.0, F64(stop.arrival.dy) / 1000.0)
  curve = shape(stop.sign.exercise).map(((ahead, left)) => Dot {
    x: spot.x + ahead * dx + left * dy,
    y: spot.y + ahead * dy - left * dx,
  })

  [spot] + curve + [Dot.at(stop.exit())]
}

fn shape(exercise: Exercise) -> List<Offset> {
  match exercise {
    :weave_once => weave(4.5)
    :weave_twice => weave(4.0) + arc(4, 0.0, swing, swing) + flipped(weave(4.0)).reversed()
    :spiral_right => spiral()
    :spiral_left => flipped(spiral())
    else => []
  }
}

fn flipped(offsets: [Offset]) -> List<Offset> { offsets.map(((ahead, left)) => (ahead, -left)) }

// A weave is entered with the first cone on the left. `end` is counted in cones.
fn weave(end: F64) -> List<Offset> {
  List.filled_by(49, step => {
    cone = 0.5 + (end - 0.5) * F64(step) / 48.0
    (cone * spacing, swing * (cone * 180.0).to_radians().cos())
  })
}

// A spiral goes round three cones, then two, then one. Each lap is drawn inside the last.
fn spiral() -> List<Offset> {
  (middle, inner) = (swing * 0.75, swing * 0.5)
  laps = arc(3, 0.0, swing, swing)
    + arc(1, 180.0, swing, middle)
    + arc(2, 0.0, middle, middle)
    + arc(1, 180.0, middle, inner)
  way_out = List.filled_by(7, step => {
    angle = F64(15 * step).to_radians()
    (spacing + spacing / 2.0 * angle.sin(), inner * angle.cos())
  })

  [(spacing - swing, swing)] + laps + way_out
}

// Half a circle, clockwise round a cone. At 0 degrees the handler is on the left of it.
fn arc(cone: Int, from_degrees: F64, from_radius: F64, to_radius: F64) -> List<Offset> {
  List.filled_by(13, step => {
    share = F64(step) / 12.0
    angle = (from_degrees + 180.0 * share).to_radians()
    radius = from_radius + (to_radius - from_radius) * share
    (F64(cone) * spacing + radius * angle.sin(), radius * angle.cos())
  })
}
