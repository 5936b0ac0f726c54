// The child on the back seat, which is what shows while her eyes are shut. It's drawn from the
// time and the turns that she feels, so it can't give away where the car is.
import browser
import math { pi }
import ../rules/grid { Turn }
import ../rules/night { Night, settling_time, still_time }
import ./crayon { draw_line }
import ./drawing { Pen, disc, fill_path, glow, height, placed, stroke_path, width }
import ./dream { draw_dream }
import ./drive { time_in_leg }
import ./figures { Mood, draw_face, draw_teddy, skin }
import ./point { Point, ease, points }

// `turn` is the one at the latest corner, which began `since_turn` seconds ago, if she felt it.
pub data Feeling { mood: Mood, seconds: F64, turn: Turn?, since_turn: F64 }

pub fn feeling_of(night: Night) -> Feeling {
  Feeling {
    mood: mood_of(night),
    seconds: F64(night.now) / 1000.0,
    turn: night.ride.felt_turn(night.leg()),
    since_turn: F64(time_in_leg(night.ride, night.now)) / 1000.0,
  }
}

fn mood_of(night: Night) -> Mood {
  if night.is_asleep() { return :dreaming }
  still_for = night.now - (night.settled_at else return :listening)
  if still_for < settling_time { return :listening }
  if still_for < still_time - 2000 { :pretending } else { :bursting }
}

pub proof fn feeling_gives_nothing_away(a: Night, b: Night) {
  require a.seems_like(b)
  claim identical(feeling_of(a), feeling_of(b))
}

table pull_of(turn: Turn?) -> F64 {
  :left  => 1.0
  :right => -1.0
  else   => 0.0
}

pub fn draw_back_seat(pen: Pen, feeling: Feeling) {
  sway = pull_of(feeling.turn) * (pi * ease(feeling.since_turn, 0, 2.4)).sin()
  breath = (feeling.seconds * if feeling.mood is :pretending | :dreaming { 1.5 } else { 2.6 }).sin()
  shiver = if feeling.mood is :bursting | :giggling {
    0.02 * (feeling.seconds * 24.0).sin()
  } else {
    0.0
  }

  // When she really sleeps, her head lolls toward Teddy.
  tilt = if feeling.mood == :dreaming { 0.3 } else { -0.2 }

  draw_seat(pen)
  placed(
    pen,
    Point(345.0 + 22.0 * sway, 322),
    tilt + 0.14 * sway + shiver,
    1.0,
    () => draw_face(pen, feeling.mood),
  )
  placed(
    pen,
    Point(572.0 + 36.0 * sway, 372.0 + 2.0 * breath),
    0.12 + 0.36 * sway,
    1.0,
    () => draw_teddy(pen),
  )
  placed(pen, Point(10.0 * sway, 4.0 * breath), 0.0, 1.0, () => draw_blanket(pen))
  draw_passing_light(pen, feeling.seconds)
  if feeling.mood == :pretending { draw_snores(pen, feeling.seconds) }
  if feeling.mood == :dreaming { draw_dream(pen, feeling.seconds) }
  if feeling.turn is some(turn) { draw_turn(pen, turn, feeling.since_turn) }
}

fn draw_seat(pen: Pen) {
  pen.fill_style = "#3b2f55"
  pen.fill_rect(0, 0, width, height)
  for seam in 0..9 {
    x = 100.0 * F64(seam)
    stroke_path(pen, "#443763", 54, "M {x + 50.0} -20 q -12 300 0 640")
    stroke_path(pen, "#2a2140", 4, "M {x} -20 q -12 300 0 640")
  }

  pillow = "M 96 214 Q 300 120 548 138 Q 600 290 590 470 L 140 540 Q 90 380 96 214"
  stroke_path(pen, "#2a214080", 40, pillow)
  stroke_path(pen, "#a9a7d4", 22, pillow)
  fill_path(pen, "#b9b8e0", pillow)
  stroke_path(pen, "#9896c6", 4, "M 108 224 l 44 28 M 536 150 l -30 34 M 124 400 q 24 -4 50 6")
}

fn draw_blanket(pen: Pen) {
  hem = "M -40 520 C 120 470 220 428 360 436 S 600 490 840 440"
  fill_path(pen, "#2f7d8c", "{hem} V 640 H -40 Z")
  for i in 0..16 {
    at = Point(20.0 + 52.0 * F64(i), if i % 2 == 0 { 572.0 } else { 526.0 })
    placed(
      pen,
      at,
      F64(i),
      1.0,
      () => fill_path(
        pen,
        "#f3d98a",
        "M 0 -13 L 4 -4 L 13 -4 L 6 3 L 8 12 L 0 7 L -8 12 L -6 3 L -13 -4 L -4 -4 Z",
      ),
    )
  }

  stroke_path(pen, "#e8dfd0", 30, hem)
  for finger in 0..4 {
    stroke_path(pen, skin, 15, "M {440.0 + 15.0 * F64(finger)} {430.0 + 2.5 * F64(finger)} l -3 22")
  }
}

// Every street has lamps, and through her eyelids they all look alike.
fn draw_passing_light(pen: Pen, seconds: F64) {
  dark = pen.create_radial_gradient(380, 330, 120, 380, 330, 520)
  dark.add_color_stop(0, "#0c0d3058")
  dark.add_color_stop(1, "#07071ee0")
  pen.fill_style = dark
  pen.fill_rect(0, 0, width, height)

  share = (seconds / 3.5).floor_mod(1.0)
  pen.save()
  pen.global_composite_operation = :overlay
  glow(pen, "#fff0dc", Point(1000.0 - 1200.0 * share, 300), 520, (pi * share).sin())
  pen.restore()
}

fn draw_snores(pen: Pen, seconds: F64) {
  for i in 0..3 {
    rise = (seconds / 3.6 + F64(i) / 3.0).floor_mod(1.0)
    placed(pen, Point(500.0 + 110.0 * rise, 230.0 - 130.0 * rise), 0.2, 0.7 + rise, () => {
      pen.global_alpha = (pi * rise).sin()
      stroke_path(pen, "#f4efff", 3.5, "M -9 -10 h 18 l -18 20 h 18")
    })
  }
}

// She pictures each turn as an arrow.
fn draw_turn(pen: Pen, turn: Turn, since_turn: F64) {
  placed(pen, Point(400.0 - 290.0 * pull_of(turn), 84), 0.0, 1.0, () => {
    pen.global_alpha = ease(since_turn, 0, 0.3) * ease(since_turn, 4, 3)
    disc(pen, "#f7efdc", Point(0, 0), 54)
    for line in arrow_for(turn) { draw_line(pen, "#7a3cae", 8, line) }
  })
}

fn arrow_for(turn: Turn) -> List<List<Point>> {
  if turn == :straight {
    return [points([0, 32, 0, -30]), points([-18, -12, 0, -32, 18, -12])]
  }

  rightward: List<List<Point>> = [
    points([-18, 30, -18, 0, -8, -10, 28, -10]),
    points([12, -27, 30, -10, 12, 7]),
  ]
  rightward.map(line => line.map(point => Point(point.x * -pull_of(turn), point.y)))
}
