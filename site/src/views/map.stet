// The layers of a course map, which the editor and the printed sheet share.
import ../rules/course { Sign }
import ../rules/dog_room
import ../rules/geometry { Heading, Point }
import ../rules/labels
import ../rules/route { Stop }
import ../rules/team_way { Stretch }
import ../rules/trail
import ../rules/verdict { Verdict }
import ../state/movable { Press }
import ./card { Card }

pub view Route(verdicts: [Verdict], scale: F64) {
  arrows = labels.arrows(verdicts.map(verdict => verdict.stop), scale)

  <g aria-hidden="true">
    <g class="dog-lane">
      for verdict in verdicts key verdict.stop.sign.id { <DogLane stop={verdict.stop}/> }
    </g>
    for leg, verdict in verdicts[1..] key verdict.stop.sign.id {
      <Leg stop={verdict.stop} arrow={arrows[leg]} is_astray={verdict.problems.has(:off_course)}/>
    }
  </g>
}

fn points(corners: [Point]) -> Text { corners.map(at => "{at.x},{at.y}").join(" ") }

// This shades the very stretches that the check measures, with a wedge wherever two of them meet.
view DogLane(stop: Stop) {
  stretches = team_way.workings(stop)

  <polygon class="approach" points={strip(team_way.approach(stop))}/>
  for i, stretch in stretches key i {
    if stretch.from != stretch.to { <polygon points={strip(stretch)}/> }
    if stretches.get(i + 1) is some(next) and next.from == stretch.to {
      at = stretch.to
      <polygon points={points([at, beside(at, stretch.heading), beside(at, next.heading)])}/>
    }
  }
}

fn strip(stretch: Stretch) -> Text {
  (from, to, heading) = (stretch.from, stretch.to, stretch.heading)
  points([from, to, beside(to, heading), beside(from, heading)])
}

fn beside(at: Point, heading: Heading) -> Point { at.moved(heading.left(), dog_room.needed) }

// The walk to a sign, and through its cones.
view Leg(stop: Stop, arrow: Point, is_astray: Bool) {
  (from, to) = (stop.from, stop.sign.at)
  degrees = F64(to.y - from.y).atan2(F64(to.x - from.x)).to_degrees()

  <g class="leg" class.astray={is_astray}>
    <polyline points={points([from, to])}/>
    <path d="M-5-5L6 0L-5 5Z" transform="translate({arrow.x} {arrow.y}) rotate({degrees})"/>
  </g>
  if stop.sign.exercise.cones > 0 {
    curve = trail.through(stop).map(dot => "{dot.x.to_fixed(1)},{dot.y.to_fixed(1)}")
    <polyline class="weave" points={curve.join(" ")}/>
  }
}

// A sign, with its cones and its spot.
pub view Station(verdict: Verdict) {
  (sign, stand) = (verdict.stop.sign, verdict.stop.stand())

  <g
    class="station"
    class.flagged={not verdict.problems.is_empty()}
    class.faulty={verdict.has_fault()}
  >
    for i, cone in verdict.stop.cones() key i {
      <g class="cone" transform="translate({cone.x} {cone.y})">
        <circle r="6.5"/><circle class="tip" r="2.6"/>
      </g>
    }
    <line class="tether" x1={sign.at.x} y1={sign.at.y} x2={stand.x} y2={stand.y}/>
    <g class="stand" transform="translate({stand.x} {stand.y})">
      <circle class="glow" r="32"/>
      <Card exercise={sign.exercise} facing={sign.facing} shows_front={true}/>
    </g>
    <circle class="grip" cx={sign.at.x} cy={sign.at.y} r="12"/>
  </g>
}

// These go over all the stations, so that no card or cone can hide one, or take a press on it.
pub view Numbers(verdicts: [Verdict], scale: F64, on.press: Press, on.hover: Sign) {
  <g class="numbers" font-size={labels.number_size(scale)} aria-hidden="true">
    for place, verdict in verdicts key place {
      <Number
        place={place}
        verdict={verdict}
        at={verdict.stop.sign.at}
        scale={scale}
        on.press={on.press(value)}
        on.hover={on.hover(value)}
      />
    }
    <g class="spares">
      for spare in labels.spares(verdicts.map(verdict => verdict.stop), scale) {
        <Number
          place={spare.place}
          verdict={verdicts[spare.place]}
          at={spare.at}
          scale={scale}
          on.press={on.press(value)}
          on.hover={on.hover(value)}
        />
      }
    </g>
  </g>
}

view Number(place: Size, verdict: Verdict, at: Point, scale: F64, on.press: Press, on.hover: Sign) {
  is_numbered = verdict.stop.sign.exercise.family != :ends
  radius = labels.disc_radius(scale)

  <g class.flagged={not verdict.problems.is_empty()} class.faulty={verdict.has_fault()}>
    <g
      class="spot"
      transform="translate({at.x} {at.y})"
      on.pointerdown={on.press(Press.on_sign(verdict.stop.sign, event))}
      on.pointerover={on.hover(verdict.stop.sign)}
    >
      <circle r={if is_numbered { radius } else { 7 * radius / 11 }}/>
      if is_numbered { <text>"{place}"</text> }
    </g>
  </g>
}
