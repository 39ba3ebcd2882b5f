// The ring in which the course is laid out.
import ../rules/labels
import ../rules/verdict { Verdict }
import ../rules/wording
import ../state/editor
import ../state/hand
import ../state/movable { Press }
import ../state/pinching
import ../state/preferences
import ./floor { Floor }
import ./hall { Block, NameTags }
import ./map { Numbers, Route, Station }
import ./marks { Marks }
import ./ring_frame { RingFrame }
import ./team { Team }

const halo_radius = 32

pub view Plan() {
  // The id of the sign whose number is under the pointer.
  var pointed_id: Int? = none

  <RingFrame
    ring={editor.course.ring}
    class="plan"
    on.pointerdown={editor.deselect()}
    on.touchmove={if hand.drag.is_pressed { event.prevent_default() }}
  >
    view layers(scale) {
      <Floor ring={editor.course.ring} units={preferences.units}/>
      <Route verdicts={editor.listed} scale={scale}/>
      <Obstacles scale={scale}/>
      for place, verdict in editor.listed key verdict.stop.sign.id {
        <Piece place={place} verdict={verdict} is_pointed_at={@pointed_id == verdict.stop.sign.id}/>
      }
      <Marks ring={editor.course.ring} verdicts={editor.listed}/>
      // A press on a number puts the focus on its piece, and the browser mustn't move it on.
      <g on.mousedown={event.prevent_default()} on.pointerleave={@pointed_id = none}>
        <Numbers
          verdicts={editor.listed}
          scale={scale}
          on.hover={@pointed_id = value.id}
          on.press={grab_by_label(value)}
        />
      </g>
      <Team/>
    }
  </RingFrame>
}

// A station that can be chosen and dragged.
view Piece(place: Size, verdict: Verdict, is_pointed_at: Bool) {
  (sign, stand) = (verdict.stop.sign, verdict.stop.stand())
  is_chosen = editor.chosen_place == place

  // A halo can't be seen until it's pointed at, so it mustn't take a press from an obstacle.
  is_over_obstacle = editor.course.obstacles.any(
    it => stand.is_nearer_than(halo_radius, it.area().nearest_to(stand))
  )

  <g
    id="piece-{sign.id}"
    class="piece"
    class.pointed-at={is_pointed_at}
    role="button"
    tabindex="0"
    aria-label={wording.title(editor.listed, place)}
    aria-pressed={is_chosen}
    on.focus={editor.select(:sign(sign.id))}
    on.pointerdown={grab(Press.on_sign(sign, event))}
  >
    <circle
      class="halo"
      class.chosen={is_chosen}
      class.yielding={is_over_obstacle}
      cx={stand.x}
      cy={stand.y}
      r={halo_radius}
    />
    <Station verdict={verdict}/>
  </g>
}

// These can be chosen and dragged too, by themselves or by their names.
view Obstacles(scale: F64) {
  live chosen_id = editor.chosen_obstacle.map(index => editor.course.obstacles[index].id)

  // The smaller ones go on top, so that each can be reached.
  for obstacle in editor.course.obstacles.sorted_by(it => -it.width * it.length) {
    <g
      id="obstacle-{obstacle.id}"
      class="fixture"
      role="button"
      tabindex="0"
      aria-label="Obstacle, {obstacle.name}"
      aria-pressed={@chosen_id == obstacle.id}
      on.focus={editor.select(:obstacle(obstacle.id))}
      on.pointerdown={grab(Press.on_obstacle(obstacle, event))}
    >
      <Block obstacle={obstacle} scale={scale}/>
    </g>
  }

  // As with a number, the browser mustn't move the focus on from the obstacle.
  <g class="fixture" on.mousedown={event.prevent_default()}>
    <NameTags
      course={editor.course}
      verdicts={editor.listed}
      scale={scale}
      paws={labels.paws(editor.listed)}
      on.press={grab_by_label(value)}
    />
  </g>
}

// Returns false if the press is part of a pinch.
fn grab(press: Press) -> ignorable Bool {
  if not pinching.take_for_drag(press.pointer) { return false }
  hand.grab(press)
  true
}

// A number or a name can't take the focus, so the sign or the obstacle that it labels gets it.
fn grab_by_label(press: Press) {
  if not grab(press) { return }
  match press.thing {
    :sign(id) => Window.focus("piece-{id}")
    :obstacle(id) => Window.focus("obstacle-{id}")
  }
}
