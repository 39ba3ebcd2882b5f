// The obstacles and their names, as both maps draw them.
import ../rules/course { Course }
import ../rules/geometry { Point }
import ../rules/labels
import ../rules/name_tags
import ../rules/obstacle { Obstacle }
import ../rules/verdict { Verdict }
import ../state/movable { Press }

// It's hatched, which needs no color, and lets the handler's line show through.
pub view Block(obstacle: Obstacle, scale: F64) {
  (width, length) = (obstacle.width, obstacle.length)
  live lines =
    hatching(obstacle.width, obstacle.length, (0.6 * labels.text_size(scale)).to_int_clamped())

  <g class="obstacle" transform="translate({obstacle.at.x} {obstacle.at.y})">
    <rect width={width} height={length}/>
    <path d={@lines}/>
  </g>
}

fn hatching(width: Int, length: Int, gap: Int) -> Text {
  lines = List.filled_by((width + length - 1) / gap, i => {
    reach = (i + 1) * gap
    (east, south) = (min(reach, width), min(reach, length))
    "M{east} {reach - east}L{reach - south} {south}"
  })

  lines.join("")
}

// These go over all the obstacles, so that none can hide another's name.
pub view NameTags(course: Course, verdicts: [Verdict], scale: F64, paws: [Point], on.press: Press) {
  stops = verdicts.map(verdict => verdict.stop)
  places = name_tags.places(course.ring, course.obstacles, stops, paws, scale)

  <g class="name-tags" font-size={labels.text_size(scale)} aria-hidden="true">
    for index, obstacle in course.obstacles {
      <text
        x={places[index].x}
        y={places[index].y}
        on.pointerdown={on.press(Press.on_obstacle(obstacle, event))}
      >
        {obstacle.name}
      </text>
    }
  </g>
}
