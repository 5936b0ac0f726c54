import browser
import ./art/drawing { pen_for }
import ./art/map { draw_map }
import ./art/outlook { draw_outlook }
import ./rules/planner { plan_ride }

var ride = plan_ride(:film, 30)

view Page() {
  <main>
    <canvas
      width="1200"
      height="900"
      role="img"
      aria-label="The view from the back seat"
      on.mount={draw_outlook(pen_for(element), @ride, 3000, [true])}
    ></canvas>
    <canvas
      class="paper"
      width="1200"
      height="900"
      role="img"
      aria-label="A crayon map of town"
      on.mount={draw_map(pen_for(element), @ride.town)}
    ></canvas>
  </main>
}
