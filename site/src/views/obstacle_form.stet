// The dialog that adds an obstacle, or changes the chosen one.
import widgets/dialog
import ../rules/geometry { foot }
import ../rules/obstacle { Obstacle }
import ../rules/obstacle_entry { Entry }
import ../state/editor
import ../state/library
import ../state/preferences

pub view ObstacleDialog() {
  form = editor.obstacle_form else return

  match form {
    :adding => <ObstacleForm
      title="New obstacle"
      accept="Add"
      first={first_guess()}
      on.save={editor.add_obstacle(value)}
    />
    :changing => if editor.chosen_obstacle is some(index) {
      <ObstacleForm
        title="Change the obstacle"
        accept="Save"
        first={Entry.of(editor.course.obstacles[index], preferences.units)}
        on.save={editor.change_obstacle(value)}
      />
    }
  }
}

// A pillar's size, in the middle of the ring.
fn first_guess() -> Entry {
  (ring, units) = (library.open_course.ring, preferences.units)
  side = units.from_inches(2 * foot)
  Entry {
    name: "",
    from_west: units.from_inches(units.snap(ring.width / 2 - foot)),
    from_north: units.from_inches(units.snap(ring.length / 2 - foot)),
    width: side,
    length: side,
  }
}

view ObstacleForm(title: Str, accept: Str, first: Entry, on.save: Obstacle) {
  var entry = first
  var mistake = ""

  // Another tab may switch the units, which mustn't change what these numbers mean.
  var units = preferences.units

  fn submit() {
    ring = library.open_course.ring
    obstacle = @entry.read(ring, @units) catch refusal {
      @mistake = refusal.explain(ring, @units)
      return
    }

    on.save(obstacle)
    editor.close_form()
  }

  <dialog.Dialog aria-label={title} on.close={editor.close_form()}>
    // Without `novalidate`, the browser would refuse what isn't a number in words of its own.
    <form novalidate on.submit={submit()}>
      <h2>{title}</h2>
      <label>"Name" <input autofocus value={edit @entry.name}/></label>
      <fieldset>
        <legend>"Its north-west corner"</legend>
        <Length label="From the west fence ({@units.symbol})" amount={edit @entry.from_west}/>
        <Length label="From the north fence ({@units.symbol})" amount={edit @entry.from_north}/>
      </fieldset>
      <fieldset>
        <legend>"Its sides"</legend>
        <Length label="West to east ({@units.symbol})" amount={edit @entry.width}/>
        <Length label="North to south ({@units.symbol})" amount={edit @entry.length}/>
      </fieldset>
      if not @mistake.is_empty() { <p class="alert danger" role="alert">{@mistake}</p> }
      <footer>
        <button type="button" on.click={editor.close_form()}>"Cancel"</button>
        <button class="primary">{accept}</button>
      </footer>
    </form>
  </dialog.Dialog>
}

view Length(label: Str, edit amount: F64?) {
  <label>{label} <input inputmode="decimal" value={edit @amount}/></label>
}
