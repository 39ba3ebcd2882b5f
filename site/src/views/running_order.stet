// The numbered signs in order. Dragging a row gives its sign another number.
import extra/sortable { Sortable }
import ../rules/course { Sign }
import ../state/commands
import ../state/editor
import ../state/preferences
import ./card { CardIcon }

pub view RunningOrder() {
  live signs: List<Sign> = editor.course.signs[1..editor.course.finish_place()]

  <section class="running-order" on.keydown={commands.keep_arrows(event)}>
    <h2>"Running order" <small class="muted">{@signs.size.with_noun("sign", "signs")}</small></h2>
    if @signs.is_empty() {
      <p class="muted">
        "There's nothing between Start and Finish yet. "
        "Drag a sign into the ring, or click one to add it straight ahead."
      </p>
    } else {
      <Sortable
        items={@signs}
        id={sign => sign.id}
        name={sign => sign.exercise.label}
        label="Running order"
        on.move={editor.renumber(value.id, value.to.index + 1)}
      >
        view row(sign) { <Row sign={sign}/> }
      </Sortable>
    }
  </section>
}

view Row(sign: Sign) {
  number = editor.course.place_of(sign.id) else return
  verdict = editor.listed[number]

  <button
    class="plain entry"
    aria-pressed={editor.chosen_place == number}
    on.click={editor.select(:sign(sign.id))}
  >
    <span
      class="count"
      class.flagged={not verdict.problems.is_empty()}
      class.faulty={verdict.has_fault()}
    >
      "{number}"
    </span>
    <CardIcon exercise={sign.exercise}/>
    <span class="name">{sign.exercise.label}</span>
    <span class="walk" title="The walk to this sign">
      {preferences.units.show(verdict.stop.walk_length())}
    </span>
  </button>
}
