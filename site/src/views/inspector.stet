// The strip under the ring, which has the controls of the chosen sign or obstacle, or else a key to
// the map.
import icons { Icon }
import ../rules/exercise { Exercise, Family }
import ../rules/obstacle { Obstacle }
import ../rules/route { Stop }
import ../rules/wording
import ../state/editor
import ../state/preferences
import ../state/walkthrough
import ./card { CardIcon }

pub view Inspector() {
  live walking_to = walkthrough.pose?.place

  <section
    class="inspector"
    aria-label={if editor.chosen_obstacle is none { "Chosen sign" } else { "Chosen obstacle" }}
    tabindex="-1"
  >
    if @walking_to is some(place) and editor.course.signs.get(place) is some(sign) {
      <div class="which caption">
        <CardIcon exercise={sign.exercise}/>
        <strong>{wording.title(editor.listed, place)}</strong>
      </div>
    } else if editor.chosen_place is some(place) {
      <Controls place={place} stop={editor.listed[place].stop}/>
    } else if editor.chosen_obstacle is some(index) {
      <ObstacleControls obstacle={editor.course.obstacles[index]}/>
    } else {
      <Legend/>
    }
  </section>
}

view Controls(place: Size, stop: Stop) {
  (sign, units) = (stop.sign, preferences.units)
  is_numbered = editor.course.is_numbered(place)

  <div class="which">
    <CardIcon exercise={sign.exercise}/>
    if is_numbered {
      <strong>"Sign {place}"</strong>
      <ExerciseChoice exercise={sign.exercise}/>
    } else {
      <strong>{sign.exercise.label}</strong>
    }
  </div>
  <p class="facts">
    <span>"{units.show(sign.at.x)} from west, {units.show(sign.at.y)} from north"</span>
    <span>
      "Faces {sign.facing.label}"
      if sign.exercise != :finish { ", sends them {stop.departure().label}" }
    </span>
  </p>
  <div class="buttons">
    <button
      class="icon"
      aria-label="Turn counterclockwise"
      data-tip="Turn the sign"
      data-tip-keys="Shift+R"
      on.click={editor.turn(-1)}
    >
      <Icon name={icons.rotate_ccw}/>
    </button>
    <button
      class="icon"
      aria-label="Turn clockwise"
      data-tip="Turn the sign"
      data-tip-keys="R"
      on.click={editor.turn(1)}
    >
      <Icon name={icons.rotate_cw}/>
    </button>
    <button
      class="icon"
      aria-label="Remove the sign"
      data-tip="Remove the sign"
      disabled={not is_numbered}
      on.click={editor.remove()}
    >
      <Icon name={icons.trash_2}/>
    </button>
  </div>
}

view ObstacleControls(obstacle: Obstacle) {
  (at, units) = (obstacle.at, preferences.units)

  <div class="which named"><strong>{obstacle.name}</strong></div>
  <p class="facts">
    <span>"{units.show(at.x)} from west, {units.show(at.y)} from north"</span>
    <span>"{units.number(obstacle.width)} × {units.show(obstacle.length)}"</span>
  </p>
  <div class="buttons">
    <button
      class="icon"
      aria-label="Change the obstacle"
      data-tip="Change its name, place or size"
      data-tip-keys="C"
      on.click={editor.open_form(:changing)}
    >
      <Icon name={icons.pencil}/>
    </button>
    <button
      class="icon"
      aria-label="Remove the obstacle"
      data-tip="Remove the obstacle"
      on.click={editor.remove_obstacle()}
    >
      <Icon name={icons.trash_2}/>
    </button>
  </div>
}

view ExerciseChoice(exercise: Exercise) {
  <select aria-label="Exercise" value={exercise} on.change={editor.set_exercise(value)}>
    for family in Family.all if family != :ends {
      <optgroup label={family.label}>
        for choice in Exercise.all if choice.family == family {
          <option value={choice.name}>{choice.label}</option>
        }
      </optgroup>
    }
  </select>
}

view Legend() {
  <div class="legend">
    <p>"Drag a sign into the ring, or move one that's there."</p>
    <ul>
      <li><span class="line"></span>"Handler's line"</li>
      <li><span class="lane"></span>"Dog's room"</li>
      <li><span class="pointer"></span>"The way a sign faces"</li>
    </ul>
  </div>
}
