// The box of signs, from which one is dragged into the ring or added by a click.
import ../rules/course { most_signs }
import ../rules/exercise { Exercise, Family }
import ../state/editor
import ../state/hand
import ./card { CardIcon }

pub view SignBox() {
  <section
    class="sign-box"
    aria-label="Signs"
    on.touchmove={if hand.drag.is_lifted { event.prevent_default() }}
  >
    if editor.is_full {
      <p class="full">"This course is full, at {most_signs} signs."</p>
    }
    for family in Family.all if family != :ends {
      <div class="family">
        <h2>{family.label}</h2>
        for exercise in Exercise.all if exercise.family == family {
          <button
            class="plain"
            aria-label="Add {exercise.label}"
            disabled={editor.is_full}
            on.pointerdown={hand.grab_new(exercise, event)}
            on.click={if not hand.is_end_of_drag(event) { editor.add_next(exercise) }}
          >
            <CardIcon exercise={exercise}/>
            {exercise.label}
          </button>
        }
      </div>
    }
  </section>
}

// A new sign follows the pointer until it's over the ring, which then shows it in place.
pub view CarriedSign() {
  exercise = hand.carried else return

  <div class="carried" style.left="{hand.drag.pointer.x}px" style.top="{hand.drag.pointer.y}px">
    <CardIcon exercise={exercise}/>
  </div>
}
