// The ring in which the course is laid out.
import extra/zoomable { Zoomable }
import ../rules/checks { Verdict }
import ../rules/wording
import ../state/editor
import ../state/hand
import ../state/preferences
import ./floor { Floor }
import ./map { Numbers, Route, Station }
import ./marks { Marks }
import ./team { Team }

pub view Plan() {
  <Zoomable label="The ring" fills={true} most={4.0} class="ring-frame">
    <svg
      class="plan"
      viewBox={floor.view_box(editor.course.ring)}
      on.pointerdown={editor.deselect()}
      on.touchmove={if hand.drag.is_pressed { event.prevent_default() }}
    >
      <Floor ring={editor.course.ring} units={preferences.units}/>
      <Route verdicts={editor.verdicts}/>
      for place, verdict in editor.verdicts key verdict.stop.sign.id {
        <Piece place={place} verdict={verdict}/>
      }
      <Marks ring={editor.course.ring} verdicts={editor.verdicts}/>
      <Numbers verdicts={editor.verdicts}/>
      <Team/>
    </svg>
  </Zoomable>
}

// A station that can be chosen and dragged.
view Piece(place: Size, verdict: Verdict) {
  (sign, stand) = (verdict.stop.sign, verdict.stop.stand())
  is_chosen = editor.chosen_place == place

  <g
    class="piece"
    role="button"
    tabindex="0"
    aria-label={wording.title(editor.verdicts, place)}
    aria-pressed={is_chosen}
    on.focus={editor.select(sign.id)}
    on.pointerdown={
      // The frame would take this press for the start of a pan.
      event.stop_propagation()
      hand.grab_placed(sign.id, sign.at, event)
    }
  >
    <circle class="halo" class.chosen={is_chosen} cx={stand.x} cy={stand.y} r="32"/>
    <Station verdict={verdict}/>
  </g>
}
