// Shows the printed sheets, under the controls that only they need.
import icons { Icon }
import ../rules/pacing { longest_pace, shortest_pace }
import ../state/preferences
import ../state/screen
import ./printout { Printout }

// The sheets are always drawn, so that the browser's own Print works from the editor too.
pub view PrintPreview() {
  <div class="print-preview" class.put-away={screen.showing != :sheets}>
    <div class="controls">
      <label>
        <span>"My pace is " <strong>{preferences.units.show_short(preferences.pace)}</strong></span>
        <input
          type="range"
          aria-label="My pace"
          min={shortest_pace}
          max={longest_pace}
          value={preferences.pace}
          on.input={preferences.set_pace(value)}
        />
        <small>"Measure ten ordinary steps, and divide by ten."</small>
      </label>
      <button class="primary" on.click={Window.print()}>
        <Icon name={icons.printer}/>"Print the sheets"
      </button>
    </div>
    <Printout/>
  </div>
}
