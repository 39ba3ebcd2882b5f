// The two sheets that are printed: a map for the class, and a setup list for the instructor.
import extra/data_table
import ../rules/acceptance
import ../rules/course { Course, most_signs }
import ../rules/labels
import ../rules/layout { Layout }
import ../rules/obstacle { Obstacle }
import ../rules/setup_list { Step }
import ../rules/verdict { Verdict }
import ../rules/wording
import ../state/library
import ../state/preferences
import ./card { CardIcon }
import ./floor { Floor }
import ./hall { Block, NameTags }
import ./map { Numbers, Route, Station }

pub view Printout() {
  live review = acceptance.review(library.open_course)

  <MapSheet course={library.open_course} verdicts={@review.listed}/>
  <SetupSheet name={library.open_course.name} layout={@review.layout} verdicts={@review.listed}/>
}

view MapSheet(course: Course, verdicts: [Verdict]) {
  scale = labels.scale_for(course.ring)

  <article class="paper light">
    <header>
      <h2>{course.name}</h2>
      <p>
        "{preferences.units.show_ring(course.ring)} ring, {course.numbered_count().with_noun("sign", "signs")}"
      </p>
    </header>
    <svg class="map" viewBox={floor.view_box(course.ring)} role="img" aria-label="Course map">
      <Floor ring={course.ring} units={preferences.units}/>
      <Route verdicts={verdicts} scale={scale}/>
      for obstacle in course.obstacles { <Block obstacle={obstacle} scale={scale}/> }
      <NameTags course={course} verdicts={verdicts} scale={scale} paws={[]}/>
      for place, verdict in verdicts key place { <Station verdict={verdict}/> }
      <Numbers verdicts={verdicts} scale={scale}/>
    </svg>
    <p class="caption">
      "A number marks the handler's spot. A sign faces the way of its pointer. "
      "The shading is the dog's side."
    </p>
    <ul class="key">
      for number in 1..course.finish_place() {
        <li><b>"{number}"</b>" {course.signs[number].exercise.label}"</li>
      }
    </ul>
  </article>
}

// One page of the table holds the longest course.
const whole_list = data_table.Query { page_size: most_signs + 2 }

const columns: List<data_table.Column> = [
  data_table.column("number", "No.", sortable: false),
  data_table.column("exercise", "Sign", sortable: false),
  data_table.column("directions", "Pace to its spot", sortable: false),
  data_table.column("standing", "From there, stand it", sortable: false),
  data_table.column("from_west", "Spot from west", sortable: false, numeric: true),
  data_table.column("from_north", "Spot from north", sortable: false, numeric: true),
]

view SetupSheet(name: Str, layout: Layout, verdicts: [Verdict]) {
  live steps = setup_list.steps(layout, preferences.units, preferences.pace)
  live table = data_table.table(@steps, step => "{step.id}", columns, query: whole_list)
  live pace = preferences.units.show_short(preferences.pace)

  <article class="paper light setup">
    <header>
      <h2>"Setting up {name}"</h2>
      <p>"{setup_list.equipment(layout.stops)} One pace is {@pace}."</p>
    </header>
    <Unmended obstacles={layout.obstacles} verdicts={verdicts}/>
    <data_table.Table table={@table} label="Setup list" class="steps">
      view cell(step, field) {
        match field {
          "exercise" => <span class="sign">
            <CardIcon exercise={step.exercise}/><b>{step.exercise.label}</b>
          </span>
          else => "{@table.cell_text(step, field)}"
        }
      }
    </data_table.Table>
  </article>
}

// A course that has problems can be printed, but not without them, unless they're accepted.
view Unmended(obstacles: [Obstacle], verdicts: [Verdict]) {
  if verdicts.all(verdict => verdict.problems.is_empty()) { return }

  <div class="unmended">
    <strong>"Still to look at"</strong>
    <ul>
      for place, verdict in verdicts key place {
        for i, problem in verdict.problems key i {
          words = wording.explain(verdicts, obstacles, place, problem, preferences.units)
          <li>"{wording.title(verdicts, place)}: {words}"</li>
        }
      }
    </ul>
  </div>
}
