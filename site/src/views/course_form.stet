// The dialog that names a course and measures its ring.
import widgets/dialog
import ../rules/obstacle { Obstacle, first_outside }
import ../rules/ring { Ring, Side, longest_side, shortest_side }
import ../rules/units { Units }
import ../state/preferences

pub data Details { name: Text, ring: Ring }

fn read_side(amount: F64?, units: Units) -> Side? { Side.of(try units.to_inches(try amount)) }

// The ring has to hold these obstacles. It's for the caller to close this after `on.save`, since
// saving may be declined.
pub view CourseForm(
  title: Str,
  accept: Str,
  first: Details,
  obstacles: [Obstacle],
  children: view(),
  on.save: Details,
  on.close,
) {
  var name = first.name
  var width: F64? = preferences.units.from_inches(first.ring.width)
  var length: F64? = preferences.units.from_inches(first.ring.length)
  var mistake = ""

  fn measured_ring() -> Ring? {
    Ring {
      width: try read_side(@width, preferences.units),
      length: try read_side(@length, preferences.units),
    }
  }

  fn submit() {
    units = preferences.units
    if @name.is_blank() {
      @mistake = "Give the course a name."
    } else if measured_ring() is some(ring) {
      if first_outside(obstacles, ring) is some(outside) {
        @mistake = "That size would leave part of {outside.name} outside the ring."
        return
      }

      @mistake = ""
      on.save(Details { name: @name.trim(), ring })
    } else {
      @mistake =
        "Each side has to be from {units.number(shortest_side)} to {units.show(longest_side)}."
    }
  }

  <dialog.Dialog aria-label={title} on.close={on.close()}>
    <form on.submit={submit()}>
      <h2>{title}</h2>
      <label>"Name" <input autofocus maxlength="60" value={edit @name}/></label>
      <div class="sides">
        <label>
          "West to east ({preferences.units.symbol})"
          <input inputmode="decimal" value={edit @width}/>
        </label>
        <label>
          "North to south ({preferences.units.symbol})"
          <input inputmode="decimal" value={edit @length}/>
        </label>
      </div>
      children()
      if not @mistake.is_empty() { <p class="alert danger" role="alert">{@mistake}</p> }
      <footer>
        <button type="button" on.click={on.close()}>"Cancel"</button>
        <button class="primary">{accept}</button>
      </footer>
    </form>
  </dialog.Dialog>
}
