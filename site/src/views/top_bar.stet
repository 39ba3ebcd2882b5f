// The bar along the top, which has what's done to a whole course.
import icons { Icon }
import widgets/tabs
import ../rules/units { Units }
import ../state/commands
import ../state/editor
import ../state/library
import ../state/preferences
import ../state/screen { Screen }
import ../state/walkthrough
import ./course_menu { CourseMenu }
import ./help { Help }

pub view TopBar() {
  <header>
    <h1><Icon name={icons.dog}/><span>"Dog Rally Course Builder"</span></h1>
    <CourseMenu/>
    <UnitSwitch/>
    <div class="tools">
      <Help/>
      <button
        class="ghost icon"
        aria-label="Undo"
        data-tip="Undo"
        disabled={not library.can_undo}
        on.click={library.undo_change()}
      >
        <Icon name={icons.undo_2}/>
      </button>
      <button
        class="ghost icon"
        aria-label="Redo"
        data-tip="Redo"
        disabled={not library.can_redo}
        on.click={library.redo_change()}
      >
        <Icon name={icons.redo_2}/>
      </button>
      <button
        class="ghost"
        aria-label="Mirror"
        data-tip="Flip the course, and swap its left and right turns"
        on.click={editor.mirror()}
      >
        <Icon name={icons.flip_horizontal_2}/>
        <span class="word">"Mirror"</span>
      </button>
      <WalkButton/>
    </div>
    <div class="screens" on.keydown={commands.keep_arrows(event)}>
      <tabs.Tabs
        id="screens"
        aria-label="Screens"
        items={Screen.all}
        selected={screen.showing}
        on.select={screen.show(value)}
      >
        view label(choice) { {choice.label} }
      </tabs.Tabs>
    </div>
  </header>
}

view UnitSwitch() {
  <div class="segmented" role="group" aria-label="Units">
    for units in Units.all {
      <button
        aria-label={units.label}
        aria-pressed={units == preferences.units}
        on.click={preferences.set_units(units)}
      >
        {units.symbol}
      </button>
    }
  </div>
}

view WalkButton() {
  live is_walking = walkthrough.pose is not none

  <button
    class="primary walk"
    on.click={if @is_walking { walkthrough.stop() } else { walkthrough.play() }}
  >
    <Icon name={if @is_walking { icons.square } else { icons.paw_print }}/>
    if @is_walking { "Stop" } else { "Walk it" }
  </button>
}
