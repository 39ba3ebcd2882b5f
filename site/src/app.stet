import ./rules/checks
import ./rules/samples
import ./views/floor { Floor }
import ./views/map { Route, Station }

var course = samples.saturday_novices()
live verdicts = checks.check(@course)

view Page() {
  <main>
    <svg class="plan" viewBox={floor.view_box(@course.ring)} role="img" aria-label="The ring">
      <Floor ring={@course.ring} units={:feet}/>
      <Route verdicts={@verdicts}/>
      for place, verdict in @verdicts key verdict.stop.sign.id {
        <Station place={place} verdict={verdict}/>
      }
    </svg>
  </main>
}
