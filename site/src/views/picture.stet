// The large picture: the child, what she sees when she peeks, and how the night ends.
import browser
import ../art/back_seat { Feeling, draw_back_seat, feeling_of }
import ../art/doorstep { draw_doorstep }
import ../art/drawing { Pen, pen_for }
import ../art/eyelids { are_eyes_open, through_eyelids }
import ../art/outlook { draw_outlook }
import ../frames { Ticker }
import ../game
import ../replay
import ../rules/ride { Ride }
import ../wipes
import ../words

// In milliseconds.
const opening_time = 350.0
const closing_time = 800.0

pub view Picture() {
  <figure class="picture">
    <canvas
      width="1200"
      height="900"
      role="img"
      aria-label="The back seat"
      key={wipes.count}
      on.mount={await animate(pen_for(element))}
    ></canvas>
    if game.phase == :paused { <p class="paused">"Paused"</p> }
    <figcaption
      role="status"
      class.outdoors={game.phase == :home and game.night.outcome() != :giggled}
    >
      if game.phase == :replaying {
        <p>{words.recollection(replay.lessons[replay.leg])}</p>
      } else if game.night.outcome() is some(outcome) {
        <h2>{words.headline(outcome)}</h2>
        <p>{words.explanation(game.night, outcome)}</p>
      } else if game.is_under_way {
        <p>{words.narration(game.night)}</p>
      } else if game.practice is not none {
        <p>{words.practice_caption(game.level)}</p>
      }
    </figcaption>
  </figure>
}

fn animate(pen: Pen) {
  var openness = 0.0, ticker = Ticker()
  loop {
    paint(pen, openness)
    painted_at = game.night.now
    gap = F64(await ticker.tick())

    // Her eyes go on closing through a skip, or they'd see where the car had got to in her sleep.
    passed = max(gap, F64(game.night.now - painted_at))
    change = if are_eyes_open(game.night) { gap / opening_time } else { -passed / closing_time }
    openness = if game.is_under_way { (openness + change).clamp(0.0, 1.0) } else { 0.0 }
  }
}

fn paint(pen: Pen, openness: F64) {
  night = game.night
  if game.phase == :waiting and game.practice is some(drive) {
    return draw_outlook(pen, drive, game.practice_time(drive), all_of(drive))
  }

  if game.phase == :replaying {
    return draw_outlook(pen, night.ride, replay.time, all_of(night.ride))
  }

  if night.outcome() is some(outcome) {
    seconds = F64(game.idle_time) / 1000.0
    if outcome == :giggled {
      return draw_back_seat(pen, Feeling { mood: :giggling, seconds, turn: none, since_turn: 0.0 })
    }

    return draw_doorstep(pen, outcome == :carried, night.ride.town.is_cloudy, seconds)
  }

  if openness < 1.0 { draw_back_seat(pen, feeling_of(night)) }
  through_eyelids(pen, openness, () => draw_outlook(pen, night.ride, night.now, night.peeked))
}

fn all_of(ride: Ride) -> List<Bool> { List.filled(ride.route.size, true) }
