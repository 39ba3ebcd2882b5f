// The ring in which the course is laid out.
import ../state/editor
import ./floor { Floor }
import ./map { Route, Station }
import ./marks { Marks }

pub view Plan() {
  <svg class="plan" viewBox={floor.view_box(editor.course.ring)} role="group" aria-label="The ring">
    <Floor ring={editor.course.ring} units={:feet}/>
    <Route verdicts={editor.verdicts}/>
    for place, verdict in editor.verdicts key verdict.stop.sign.id {
      <Station place={place} verdict={verdict}/>
    }
    <Marks ring={editor.course.ring} verdicts={editor.verdicts}/>
  </svg>
}
