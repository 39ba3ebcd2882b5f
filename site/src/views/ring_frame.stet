// The frame that fits the map to the window, and zooms and pans it.
import extra/zoomable { Zoom, Zoomable }
import ../rules/labels
import ../rules/ring { Ring }
import ./floor

const most_zoom = 4.0

// At the most zoom, the map's margin takes no more of the frame than this. So there's still floor
// in sight when the map is panned to its edge.
const most_margin_share = 0.8

// The layers are told how much to enlarge their writing.
pub view RingFrame(ring: Ring, layers: view(F64), ...svg) {
  var zoom = Zoom()

  // Zooming in shrinks a large ring's numbers again, which uncovers the signs beside them.
  live scale = max(1.0, labels.scale_for(ring) / @zoom.scale)

  // The frame centers and pans the map by its box, so that has to be just as wide as what's drawn.
  // These limit its width, in percent of the frame's height and of its shorter side.
  map = floor.extent(ring)
  to_fit = 100.0 * F64(map.width) / F64(map.length)
  to_keep_floor = 100.0 * F64(map.width) / F64(map.margin) * most_margin_share / most_zoom

  <Zoomable label="The ring" zoom={edit @zoom} fills={true} most={most_zoom} class="ring-frame">
    <svg
      viewBox={floor.view_box(ring)}
      style.width="min(100cqw, {to_fit}cqh, {to_keep_floor}cqmin)"
      ...
    >
      layers(@scale)
    </svg>
  </Zoomable>
}
