// The list of what's wrong with the course.
import icons { Icon }
import ../rules/checks { Problem }
import ../rules/remedies
import ../rules/wording
import ../state/editor
import ../state/preferences

pub view Findings() {
  <section class="findings" aria-label="Checks">
    <h2 class.sound={editor.problem_count == 0} aria-live="polite">
      if editor.problem_count == 0 {
        <Icon name={icons.circle_check}/>
        "Ready to walk"
      } else {
        <Icon name={icons.triangle_alert}/>
        "{editor.problem_count.with_noun("thing", "things")} to look at"
      }
    </h2>
    if editor.problem_count == 0 {
      <p class="muted">
        "Each sign faces the handler and leads to the next. "
        "The dog has room, and no wrong sign lies ahead."
      </p>
    }
    <ul tabindex="-1">
      for place, verdict in editor.verdicts key verdict.stop.sign.id {
        for i, problem in verdict.problems key i { <Finding place={place} problem={problem}/> }
      }
    </ul>
  </section>
}

view Finding(place: Size, problem: Problem) {
  live title = wording.title(editor.verdicts, place)
  live offers = remedies.offered(editor.course, place, problem)

  <li class.fault={problem.is_fault()}>
    <button
      class="plain title"
      aria-label="Choose {@title}"
      on.click={editor.select(editor.course.signs[place].id)}
    >
      {@title}
    </button>
    <p>
      {wording.explain(editor.verdicts, editor.course.obstacles, place, problem, preferences.units)}
    </p>
    if not @offers.is_empty() {
      <div class="remedies">
        for i, remedy in @offers key i {
          <button class="small" on.click={editor.mend(place, remedy)}>
            {wording.offer(editor.verdicts, place, remedy)}
          </button>
        }
      </div>
    }
  </li>
}
