// The Help button, and its dialog.
import icons { Icon }
import widgets/dialog
import widgets/shortcuts
import ../rules/checks
import ../rules/decoys
import ../rules/dog_room
import ../rules/obstacle { most_obstacles }
import ../rules/route
import ../state/commands
import ../state/preferences

pub view Help() {
  var is_open = false

  <button class="ghost icon" aria-label="Help" data-tip="Help" on.click={@is_open = true}>
    <Icon name={icons.circle_question_mark}/>
  </button>
  if @is_open {
    <dialog.Dialog class="help" aria-label="How it works" on.close={@is_open = false}>
      <header>
        <h2>"How it works"</h2>
        <button class="ghost icon" aria-label="Close" on.click={@is_open = false}>
          <Icon name={icons.x}/>
        </button>
      </header>
      <div class="parts">
        <Guide/>
        <div>
          <h3>"Keys"</h3>
          <shortcuts.Sheet commands={commands.for_course}/>
          <h3>"With a sign chosen"</h3>
          <shortcuts.Sheet commands={commands.for_chosen_sign}/>
          <h3>"With an obstacle chosen"</h3>
          <shortcuts.Sheet commands={commands.for_chosen_obstacle}/>
        </div>
      </div>
    </dialog.Dialog>
  }
}

view Guide() {
  units = preferences.units
  (drift, room) = (units.show(route.drift), units.show(dog_room.needed))
  (sight, gap) = (units.show(decoys.field_of_view), units.show(checks.shortest_walk))
  fence = units.show(checks.fence_room)

  <div>
    <h3>"Adding signs"</h3>
    <p>
      "Drop a sign on the handler's line to insert it there, or anywhere else to make it the last. "
      "Click one to add it straight after the chosen sign. On a touch screen, hold it to lift it."
    </p>
    <p>
      "The number marks the spot where the team does the exercise. The sign itself stands on the "
      "handler's right, or ahead of them at a turn."
    </p>
    <h3>"Obstacles"</h3>
    <p>
      "Add up to {most_obstacles} of your hall's pillars, stacked chairs and the like, under the "
      "checks. Drag one or its name to move it, or choose it to change or remove it."
    </p>
    <p>
      "They stay put when you mirror the course or resize the ring, and a new course can keep "
      "them. The setup list paces from a corner whose way to Start is clear of them. "
      "Where the paces to a spot would meet one, or leave the ring, it says to use the tape."
    </p>
    <h3>"What's checked"</h3>
    <ul>
      <li>"Each spot is within {drift} of the line that the last sign leads along."</li>
      <li>"Each sign faces the arriving handler."</li>
      <li>"The dog has {room} on the handler's left, in turns and weaves too."</li>
      <li>"The handler has {fence} from every fence, except at Start and Finish."</li>
      <li>"No wrong sign can be read first, within {sight} of the line."</li>
      <li>"The walk from each exercise to the next is at least {gap}."</li>
      <li>"Signs and cones are inside the ring, and not on top of each other."</li>
      <li>"Every part of an obstacle leaves the team as much room as a cone has to."</li>
      <li>"No sign or cone stands inside an obstacle, and no obstacle hides the next sign."</li>
    </ul>
    <h3>"Accepting a finding"</h3>
    <p>
      "If you meant it, press Accept under it. It leaves the list, the map and the printed sheets. "
      "Whatever it kept out of sight, such as a second squeeze, is then listed. "
      "To get it back, open the line below the list that counts them, and press Flag it again."
    </p>
    <p>
      "It stays accepted while it says the same thing about the same signs or obstacle. Once an "
      "edit changes or clears it, only Undo brings the acceptance back."
    </p>
    <p>
      "You can't accept a sign that faces away, a handler within {fence} of a fence, or an obstacle "
      "that's in the team's way or under a sign or a cone."
    </p>
  </div>
}
