// The obstacles by name. One can be chosen here however small or covered it is on the map.
import icons { Icon }
import ../rules/obstacle { most_obstacles }
import ../state/editor
import ./obstacle_form { ObstacleDialog }

pub view ObstacleList() {
  <section class="obstacle-list" aria-label="Obstacles" tabindex="-1">
    <header>
      <h2>"Obstacles"</h2>
      <button
        class="small"
        disabled={editor.course.has_most_obstacles()}
        on.click={editor.open_form(:adding)}
      >
        <Icon name={icons.plus}/>"Add an obstacle…"
      </button>
    </header>
    if not editor.course.obstacles.is_empty() {
      <ul>
        for index, obstacle in editor.course.obstacles {
          <li>
            <button
              class="small"
              aria-label="Choose {obstacle.name}"
              aria-pressed={editor.chosen_obstacle == index}
              on.click={editor.select(:obstacle(obstacle.id))}
            >
              {obstacle.name}
            </button>
          </li>
        }
      </ul>
    }
    if editor.course.has_most_obstacles() {
      <p class="muted">"A course can't have more than {most_obstacles} obstacles."</p>
    }
    <ObstacleDialog/>
  </section>
}
