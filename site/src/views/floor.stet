// The empty ring, with its grid, its fence and a ruler on two sides. One unit of SVG is an inch.
import ../rules/ring { Ring }
import ../rules/units { Units }

// The rulers go in this, and so does a sign that doesn't fit in the ring.
const margin = 46

pub fn view_box(ring: Ring) -> Text {
  "{-margin} {-margin} {ring.width + 2 * margin} {ring.length + 2 * margin}"
}

data GridLine { key number: Int, at: F64, is_numbered: Bool }

fn grid_lines(side: Int, units: Units) -> List<GridLine> {
  count = units.from_inches(side).floor().to_int_clamped() + 1
  List.filled_by(count, number => GridLine {
    number,
    at: F64(number) * units.inches,
    is_numbered: number % units.ruler_step == 0,
  })
}

pub view Floor(ring: Ring, units: Units) {
  <g aria-hidden="true">
    <rect class="floor" width={ring.width} height={ring.length}/>
    for line in grid_lines(ring.width, units) {
      <line class.numbered={line.is_numbered} x1={line.at} x2={line.at} y2={ring.length}/>
      if line.is_numbered {
        <text class="across" x={line.at} y="-14">"{line.number}"</text>
      }
    }
    for line in grid_lines(ring.length, units) {
      <line class.numbered={line.is_numbered} y1={line.at} y2={line.at} x2={ring.width}/>
      if line.is_numbered {
        <text class="down" x="-16" y={line.at}>"{line.number}"</text>
      }
    }
    <text x="-18" y="-16">{units.symbol}</text>
    <rect class="fence" width={ring.width} height={ring.length}/>
    <text class="compass" x={ring.width / 2} y="-33">"NORTH"</text>
    <text class="compass" x={ring.width / 2} y={ring.length + 18}>"SOUTH"</text>
    <text class="compass" transform="translate(-36 {ring.length / 2}) rotate(-90)">"WEST"</text>
    <text class="compass" transform="translate({ring.width + 18} {ring.length / 2}) rotate(90)">
      "EAST"
    </text>
  </g>
}
