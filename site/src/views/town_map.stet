// Her map. The town is drawn once, and the marks go on a second canvas that lies over it.
import browser
import icons { Icon }
import ../art/drawing { Pen, height, pen_for, width }
import ../art/known_marks { ride_marks }
import ../art/map { draw_map }
import ../art/marks { Mark, draw_marks }
import ../art/point { Point }
import ../art/sheet { Sheet }
import ../art/true_marks { car_marks, ending_marks, replay_marks }
import ../game
import ../replay
import ../wipes
import ../words
import ./nights { EarnedStars }

pub view TownMap() {
  <div
    class="paper"
    role="presentation"
    class.drawable={game.is_under_way and game.night.can_draw()}
    key={(game.level, game.seed)}
    on.click={tap(Point(event.x, event.y) * (width / event.width))}
  >
    <canvas
      width="1200"
      height="900"
      role="img"
      aria-label="A crayon map of town"
      key={wipes.count}
      on.mount={draw_map(pen_for(element), game.night.ride.town)}
    ></canvas>
    <canvas
      class="marks"
      width="1200"
      height="900"
      aria-hidden="true"
      key={wipes.count}
      on.mount={await keep_marked(pen_for(element))}
    ></canvas>
  </div>
}

fn tap(point: Point) {
  town = game.night.ride.town
  if Sheet(town).lane_near(town, point) is some(lane) { game.place_guess(lane) }
}

fn keep_marked(pen: Pen) {
  sheet = Sheet(game.night.ride.town)
  var drawn = List<Mark>()
  loop {
    marks = current_marks()
    if marks != drawn {
      pen.clear_rect(0, 0, width, height)
      draw_marks(pen, sheet, marks)
      drawn = marks
    }

    _ = await Window.next_frame()
  }
}

fn current_marks() -> List<Mark> {
  night = game.night
  match game.phase {
    :waiting => game.practice.map(drive => car_marks(drive, game.practice_time(drive))) else []
    :riding | :paused => ride_marks(night, game.level.has_help())
    :home => ending_marks(night)
    :replaying => replay_marks(night, replay.lessons[replay.leg], replay.time)
  }
}

pub view MapNote() {
  <div class="note">
    match game.phase {
      :waiting => <p><b>"{game.level.title}. "</b>{words.forecast(game.level)}</p>
      :riding | :paused => {
        <p aria-live="polite">{words.crayon_note(game.night, game.leg_to_place)}</p>
        if game.guess is not none {
          <button class="ghost" disabled={not game.night.can_draw()} on.click={game.rub_out()}>
            <Icon name={icons.eraser}/>"Rub out"
          </button>
        }
      }
      :home => <EarnedStars/>
      :replaying => {
        <div class="moral">
          <p>{words.moral(replay.lessons[replay.leg], replay.leg)}</p>
          <small>{words.legend(replay.lessons[replay.leg], game.night)}</small>
        </div>
      }
    }
  </div>
}
