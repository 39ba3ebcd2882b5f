// The list of what's wrong with the course, and of what's been accepted.
import icons { Icon }
import ../rules/acceptance
import ../rules/remedies
import ../rules/verdict { Problem }
import ../rules/wording
import ../state/editor
import ../state/preferences

pub view Findings() {
  <section class="findings" aria-label="Checks" tabindex="-1">
    <h2 class.sound={editor.problem_count == 0} aria-live="polite">
      if editor.problem_count == 0 {
        <Icon name={icons.circle_check}/>
        "Ready to walk"
      } else {
        <Icon name={icons.triangle_alert}/>
        "{editor.problem_count.with_noun("thing", "things")} to look at"
      }
    </h2>
    if editor.problem_count == 0 {
      <p class="muted">
        if editor.accepted_count > 0 {
          "The checks find nothing but what you accepted."
        } else {
          "Each sign faces the handler and leads to the next. "
          "The dog has room, and no wrong sign lies ahead."
        }
      </p>
    }
    <ul tabindex="-1">
      for place, verdict in editor.listed key verdict.stop.sign.id {
        for i, problem in verdict.problems key i { <Finding place={place} problem={problem}/> }
      }
    </ul>
    if editor.accepted_count > 0 { <Accepted/> }
  </section>
}

view Finding(place: Size, problem: Problem) {
  live offers = if editor.is_mendable(place, problem) {
    remedies.offered(editor.course, place, problem)
  } else {
    []
  }

  live bar = acceptance.bar_to(editor.layout, place, problem)

  <li class.fault={problem.is_fault()}>
    <Words place={place} problem={problem}/>
    <div class="answers">
      if not @offers.is_empty() {
        <div class="remedies">
          for i, remedy in @offers key i {
            <Answer on.press={editor.mend(place, remedy)}>
              {wording.offer(editor.listed, place, remedy)}
            </Answer>
          }
        </div>
      }
      if @bar is some(bar) {
        <small class="muted">
          {wording.refusal(editor.course.obstacles, bar, preferences.units)}
        </small>
      } else {
        <Answer on.press={editor.accept(place, problem)}>"Accept"</Answer>
      }
    </div>
  </li>
}

view Accepted() {
  <details class="accepted">
    <summary>"{editor.accepted_count} accepted"</summary>
    <ul tabindex="-1">
      for place, verdict in editor.accepted key verdict.stop.sign.id {
        for i, problem in verdict.problems key i {
          <li>
            <Words place={place} problem={problem}/>
            <div class="answers">
              <Answer on.press={editor.flag_again(place, problem)}>"Flag it again"</Answer>
            </div>
          </li>
        }
      }
    </ul>
  </details>
}

// A sign's next finding takes over the row of one that has gone, with its buttons and its focus. So
// the page, which drops the rest of a double click that lands on another control, can't tell here.
view Answer(children: view(), on.press) {
  <button class="small" on.click={if event.click_count <= 1 { on.press() }}>
    children()
  </button>
}

view Words(place: Size, problem: Problem) {
  live title = wording.title(editor.listed, place)

  <button
    class="plain title"
    aria-label="Choose {@title}"
    on.click={editor.select(:sign(editor.course.signs[place].id))}
  >
    {@title}
  </button>
  <p>
    {wording.explain(editor.listed, editor.course.obstacles, place, problem, preferences.units)}
  </p>
}
