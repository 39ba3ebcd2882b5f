// The empty ring, with its grid, its fence and a ruler on two sides. One unit of SVG is an inch.
import ../rules/labels
import ../rules/ring { Ring }
import ../rules/units { Units }

// The rulers go in this, and so does a sign that doesn't fit in the ring.
const usual_margin = 46.0

// From this scale up, a ruler's numbers would run together at the usual step.
const crowding_scale = 2.0

// The size of the whole map, which has a margin all round the ring.
pub data Extent { width: Int, length: Int, margin: Int }

pub fn extent(ring: Ring) -> Extent {
  margin = (usual_margin * labels.scale_for(ring)).to_int_clamped()
  Extent { width: ring.width + 2 * margin, length: ring.length + 2 * margin, margin }
}

pub fn view_box(ring: Ring) -> Text {
  Extent { width, length, margin } = extent(ring)
  "{-margin} {-margin} {width} {length}"
}

data GridLine { key number: Int, at: F64, is_numbered: Bool }

fn grid_lines(side: Int, units: Units, step: Int) -> List<GridLine> {
  count = units.from_inches(side).floor().to_int_clamped() + 1
  List.filled_by(count, number => GridLine {
    number,
    at: F64(number) * units.inches,
    is_numbered: number % step == 0,
  })
}

pub view Floor(ring: Ring, units: Units) {
  scale = labels.scale_for(ring)
  step = if scale < crowding_scale { units.ruler_step } else { units.wide_step }
  (width, length) = (F64(ring.width), F64(ring.length))

  <g font-size={labels.text_size(scale)} aria-hidden="true">
    <rect class="floor" width={ring.width} height={ring.length}/>
    for line in grid_lines(ring.width, units, step) {
      <line class.numbered={line.is_numbered} x1={line.at} x2={line.at} y2={ring.length}/>
      if line.is_numbered {
        <text class="across" x={line.at} y={-14.0 * scale}>"{line.number}"</text>
      }
    }
    for line in grid_lines(ring.length, units, step) {
      <line class.numbered={line.is_numbered} y1={line.at} y2={line.at} x2={ring.width}/>
      if line.is_numbered {
        <text class="down" x={-16.0 * scale} y={line.at}>"{line.number}"</text>
      }
    }
    <text x={-18.0 * scale} y={-16.0 * scale}>{units.symbol}</text>
    <rect class="fence" width={ring.width} height={ring.length}/>
    <text class="compass" x={width / 2.0} y={-33.0 * scale}>"NORTH"</text>
    <text class="compass" x={width / 2.0} y={length + 18.0 * scale}>"SOUTH"</text>
    <text class="compass" transform="translate({-36.0 * scale} {length / 2.0}) rotate(-90)">
      "WEST"
    </text>
    <text class="compass" transform="translate({width + 18.0 * scale} {length / 2.0}) rotate(90)">
      "EAST"
    </text>
  </g>
}
