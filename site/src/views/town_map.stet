// Her map. The town is drawn once, and the marks go on a second canvas that lies over it.
import browser
import icons { Icon }
import ../art/drawing { Pen, height, pen_for, width }
import ../art/drive { time_in_leg }
import ../art/map { draw_map }
import ../art/marks { Mark, draw_mark }
import ../art/overlay { guess_marks, replay_marks }
import ../art/point { Point }
import ../art/sheet { Sheet }
import ../game
import ../replay
import ../words
import ./nights { EarnedStars }

pub view TownMap() {
  <div
    class="paper"
    role="presentation"
    class.drawable={game.is_under_way}
    key={(game.level, game.seed)}
    on.click={tap(Point(event.x, event.y) * (width / event.width))}
  >
    <canvas
      width="1200"
      height="900"
      role="img"
      aria-label="A crayon map of town"
      on.mount={draw_map(pen_for(element), game.night.ride.town)}
    ></canvas>
    <canvas
      class="marks"
      width="1200"
      height="900"
      aria-hidden="true"
      on.mount={await keep_marked(pen_for(element))}
    ></canvas>
  </div>
}

fn tap(point: Point) {
  town = game.night.ride.town
  if Sheet(town).lane_near(town, point) is some(lane) { game.place_guess(lane) }
}

fn keep_marked(pen: Pen) {
  sheet = Sheet(game.night.ride.town)
  var drawn = List<Mark>()
  loop {
    marks = current_marks()
    if marks != drawn {
      pen.clear_rect(0, 0, width, height)
      for mark in marks { draw_mark(pen, sheet, mark) }
      drawn = marks
    }

    _ = await Window.next_frame()
  }
}

fn current_marks() -> List<Mark> {
  night = game.night
  if game.phase == :replaying {
    return replay_marks(night, replay.lessons[replay.leg], replay.time)
  }

  guess = game.guess else return []
  guess_marks(night.ride.town, guess, game.clues, time_in_leg(night.ride, night.now))
}

pub view MapNote() {
  <div class="note">
    if game.phase == :replaying {
      <p>{words.moral(replay.lessons[replay.leg], replay.leg)}</p>
    } else if game.phase == :home {
      <EarnedStars/>
    } else if game.is_under_way {
      <p aria-live="polite">{words.crayon_note(game.night, game.line, game.leg_to_place)}</p>
      if game.guess is not none {
        <button class="ghost" on.click={game.rub_out()}>
          <Icon name={icons.eraser}/>"Rub out"
        </button>
      }
    }
  </div>
}
