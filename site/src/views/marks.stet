// Shows each problem on the map, at the place where it happens.
import ../rules/dog_room { Pinch }
import ../rules/geometry { Point }
import ../rules/labels
import ../rules/ring { Ring }
import ../rules/route { Stop }
import ../rules/verdict { Verdict }

pub view Marks(ring: Ring, verdicts: [Verdict]) {
  <g class="marks" aria-hidden="true">
    for place, verdict in verdicts key verdict.stop.sign.id {
      for i, problem in verdict.problems key i {
        match problem {
          :off_course => <TrueHeading ring={ring} stop={verdicts[place - 1].stop}/>
          :decoy_ahead(decoy) => <Glance
            from={verdict.stop.exit()}
            to={verdicts[decoy].stop.stand()}
          />
          :hidden_by(_) => <Glance from={verdict.stop.from} to={verdict.stop.stand()}/>
          :dog_squeezed(pinch) => <Paw pinch={pinch}/>
          else => {}
        }
      }
    }
  </g>
}

// Where a sign really sends the handler, as far as the fence.
view TrueHeading(ring: Ring, stop: Stop) {
  (from, heading) = (stop.exit(), stop.departure())
  length = max(ring.distance_to_fence(from, heading), 24)

  <g class="true-heading" transform="translate({from.x} {from.y}) rotate({heading.degrees()})">
    <line y1="-13" y2={-length}/>
    <path d="M-6 {10 - length}l6-9l6 9"/>
  </g>
}

view Glance(from: Point, to: Point) {
  degrees = F64(to.y - from.y).atan2(F64(to.x - from.x)).to_degrees()

  <g class="glance">
    <line
      x1="13"
      x2={max(from.distance_to(to) - 29, 13)}
      transform="translate({from.x} {from.y}) rotate({degrees})"
    />
    <circle cx={to.x} cy={to.y} r="29"/>
  </g>
}

view Paw(pinch: Pinch) {
  at = labels.paw(pinch)

  <g class="paw" transform="translate({at.x} {at.y})">
    <circle class="disc" r={labels.paw_radius}/>
    <ellipse cy="3" rx="4" ry="3.2"/>
    <circle cx="-5.2" cy="-1.4" r="1.7"/>
    <circle cx="-2" cy="-4.6" r="1.7"/>
    <circle cx="2" cy="-4.6" r="1.7"/>
    <circle cx="5.2" cy="-1.4" r="1.7"/>
  </g>
}
