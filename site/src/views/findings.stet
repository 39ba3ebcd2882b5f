// The list of what's wrong with the course.
import icons { Icon }
import ../rules/checks { Problem }
import ../rules/wording
import ../state/editor

pub view Findings() {
  <section class="findings" aria-label="Checks">
    <h2 class.sound={editor.problem_count == 0} aria-live="polite">
      if editor.problem_count == 0 {
        <Icon name={icons.circle_check}/>
        "Ready to walk"
      } else {
        <Icon name={icons.triangle_alert}/>
        "{editor.problem_count.with_noun("thing", "things")} to look at"
      }
    </h2>
    if editor.problem_count == 0 {
      <p class="muted">
        "Each sign faces the handler and leads to the next. The dog has room, and no wrong sign lies ahead."
      </p>
    }
    <ul tabindex="-1">
      for place, verdict in editor.verdicts key verdict.stop.sign.id {
        for i, problem in verdict.problems key i { <Finding place={place} problem={problem}/> }
      }
    </ul>
  </section>
}

view Finding(place: Size, problem: Problem) {
  <li class.fault={problem.is_fault()}>
    <strong>{wording.title(editor.verdicts, place)}</strong>
    <p>{wording.explain(editor.verdicts, place, problem, :feet)}</p>
  </li>
}
