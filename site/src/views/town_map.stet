// Her map.
import browser
import ../art/drawing { pen_for }
import ../art/map { draw_map }
import ../game

pub view TownMap() {
  <div class="paper">
    <canvas
      key={(game.level, game.seed)}
      width="1200"
      height="900"
      role="img"
      aria-label="A crayon map of town"
      on.mount={draw_map(pen_for(element), game.night.ride.town)}
    ></canvas>
  </div>
}
