// The keyboard's commands. The same lists feed the keys and the help, so they can't disagree.
import widgets/shortcuts { Command }
import ../rules/geometry { Heading, Turn }
import ./editor
import ./hand
import ./library
import ./screen

pub type Deed =
  | cancel_drag
  | undo
  | redo
  | mirror
  | deselect
  | nudge(Heading)
  | turn(Turn)
  | face
  | change_obstacle
  | remove

pub const for_course: List<Command<Deed>> = [
  Command { id: :undo, label: "Undo", keys: "mod+z" },
  Command { id: :redo, label: "Redo", keys: "mod+shift+z" },
  Command { id: :mirror, label: "Mirror the course", keys: "m" },
]

const moves: List<Command<Deed>> = [
  Command { id: :nudge(:north), label: "Move it north", keys: "up" },
  Command { id: :nudge(:south), label: "Move it south", keys: "down" },
  Command { id: :nudge(:west), label: "Move it west", keys: "left" },
  Command { id: :nudge(:east), label: "Move it east", keys: "right" },
]

const endings: List<Command<Deed>> = [
  Command { id: :remove, label: "Remove it", keys: "delete" },
  Command { id: :deselect, label: "Let go of it", keys: "escape" },
]

const turns: List<Command<Deed>> = [
  Command { id: :turn(1), label: "Turn it clockwise", keys: "r" },
  Command { id: :turn(-1), label: "Turn it counterclockwise", keys: "shift+r" },
  Command { id: :face, label: "Turn it to the handler", keys: "f" },
]

const change = Command { id: Deed.change_obstacle, label: "Change it", keys: "c" }

pub const for_chosen_sign: List<Command<Deed>> = moves + turns + endings
pub const for_chosen_obstacle: List<Command<Deed>> = moves + [change] + endings

// A Mac's Delete key is called Backspace.
const mac_remove = Command { id: Deed.remove, label: "Remove it", keys: "backspace" }

var listener = shortcuts.Listener()

fn available() -> List<Command<Deed>> {
  if hand.drag.is_pressed {
    return [Command { id: :cancel_drag, label: "Cancel", keys: "escape" }]
  }

  if screen.showing != :ring { return for_course }
  if editor.chosen_obstacle is not none { return for_course + for_chosen_obstacle + [mac_remove] }
  if editor.chosen_place is none { return for_course }
  for_course + for_chosen_sign + [mac_remove]
}

pub fn press(key: KeyEvent) {
  // An open menu finds its items by their first letters.
  if not Window.find("[role=menu]", "role").is_empty() { return }

  match @listener.press(key, available()) else return {
    :cancel_drag => hand.cancel()
    :undo => library.undo_change()
    :redo => library.redo_change()
    :mirror => editor.mirror()
    :deselect => editor.deselect()
    :nudge(heading) => editor.nudge(heading)
    :turn(turn) => editor.turn(turn)
    :face => if editor.chosen_place is some(place) { editor.mend(place, :face_handler) }
    :change_obstacle => {
      // The letter would otherwise be typed into the form.
      key.prevent_default()
      editor.open_form(:changing)
    }
    :remove => if editor.chosen_obstacle is none {
      editor.remove()
    } else {
      editor.remove_obstacle()
    }
  }
}

// A control that uses the arrow keys itself calls this, so that they don't move a sign as well.
pub fn keep_arrows(key: KeyEvent) {
  if key.key.starts_with("Arrow") { key.stop_propagation() }
}
