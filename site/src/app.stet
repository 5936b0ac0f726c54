import browser
import ./art/map { draw_map }
import ./art/pen { pen_for }
import ./rules/planner { plan_ride }

view Page() {
  <main>
    <canvas
      class="paper"
      width="1200"
      height="900"
      role="img"
      aria-label="A crayon map of town"
      on.mount={draw_map(pen_for(element), plan_ride(:wedding, 1).town)}
    ></canvas>
  </main>
}
