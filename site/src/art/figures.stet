// The child's face, and her teddy bear. Each is drawn round the origin.
import browser
import ./drawing { Pen, disc, fill, fill_path, glow, stroke_path }
import ./point { Point, oval }

pub const skin = "#d9a07c"
const hair = "#3a2226"
const ink = "#43252a"

// She's `pretending` to be asleep once she has settled, and `dreaming` in a real nap.
pub type Mood = listening | pretending | dreaming | bursting | giggling | awake

table eyes_for(mood: Mood) -> Str {
  :listening               => "M -62 14 q 20 12 40 0 M 22 14 q 20 12 40 0"
  :pretending or :dreaming => "M -62 14 q 20 22 40 2 M 22 16 q 20 20 40 -2"
  :bursting or :giggling   => "M -62 20 q 20 -18 40 0 M 22 20 q 20 -18 40 0"
  :awake                   => ""
}

table brows_for(mood: Mood) -> Str {
  :listening                       => "M -60 -10 q 16 -6 32 0 M 28 -18 q 16 -12 32 -2"
  :pretending or :dreaming         => "M -62 -6 q 16 -9 32 -7 M 30 -13 q 16 -2 32 7"
  :bursting or :giggling or :awake => "M -62 -12 q 14 -12 32 -10 M 30 -22 q 18 -2 32 10"
}

table mouth_for(mood: Mood) -> Str {
  :listening  => "M -12 64 q 16 6 30 -5"
  :pretending => "M -7 64 a 7 8 0 1 0 14 0 a 7 8 0 1 0 -14 0"
  :dreaming   => "M -20 58 q 20 20 40 0"
  :bursting   => "M -28 58 q 7 12 14 6 t 14 2 t 14 -2 t 14 -6"
  :giggling   => "M -30 56 q 30 8 60 0 c -6 38 -54 38 -60 0"
  :awake      => "M -16 68 q 16 -8 32 0"
}

pub fn draw_face(pen: Pen, mood: Mood) {
  for side in [-1.0, 1.0] { draw_bunch(pen, side) }
  fill(pen, hair, oval(Point(0, -14), 240, 216))
  for side in [-1.0, 1.0] { disc(pen, "#c98c68", Point(side * 104.0, 24), 18) }
  fill_path(pen, skin, "M -104 0 C -104 -120 104 -120 104 0 C 104 130 -104 130 -104 0")
  fill_path(
    pen,
    hair,
    "M -110 10 C -124 -140 124 -140 110 10 Q 96 -36 62 -56 Q 56 -40 44 -36 Q 36 -52 20 -64 Q -14 -30 -56 -44 Q -92 -30 -110 10",
  )
  for side in [-1.0, 1.0] {
    glow(
      pen,
      "#f0556a",
      Point(side * 62.0, 46),
      50,
      if mood is :bursting | :giggling { 1.0 } else { 0.5 },
    )
    if mood == :awake { draw_open_eye(pen, Point(side * 42.0, 14)) }
  }

  stroke_path(pen, ink, 5, eyes_for(mood))
  stroke_path(pen, hair, 4, brows_for(mood))
  stroke_path(pen, "#b4765a", 4, "M -7 40 q 7 7 14 0")
  if mood == :giggling { fill_path(pen, ink, mouth_for(mood)) }
  stroke_path(pen, "#8e3f44", 4.5, mouth_for(mood))
}

fn draw_bunch(pen: Pen, side: F64) {
  center = Point(side * 116.0, -86)
  for curl in 0..9 {
    disc(pen, hair, center + Point.at_angle(F64(curl) * 0.7) * 26.0, 22)
  }

  disc(pen, hair, center, 28)
  disc(pen, "#f2bf1b", Point(side * 84.0, -98), 10)
}

fn draw_open_eye(pen: Pen, center: Point) {
  disc(pen, "#fff", center, 18)
  disc(pen, ink, center, 11)
  disc(pen, "#fff", center + Point(4, -4), 3.5)
}

pub fn draw_teddy(pen: Pen) {
  fill(pen, "#96622f", oval(Point(0, 112), 124, 150))
  for side in [-1.0, 1.0] {
    disc(pen, "#a8713a", Point(side * 46.0, -42), 23)
    disc(pen, "#e0b57e", Point(side * 46.0, -42), 12)
  }

  disc(pen, "#b57c41", Point(0, 0), 58)
  fill(pen, "#ebc795", oval(Point(0, 20), 54, 42))
  for side in [-1.0, 1.0] { disc(pen, "#24161a", Point(side * 23.0, -9), 6) }
  fill(pen, "#24161a", oval(Point(0, 11), 19, 13))
  stroke_path(pen, "#24161a", 2.5, "M 0 15 v 10 q -6 8 -13 2 M 0 25 q 6 8 13 2")
  fill_path(pen, "#c9403f", "M 0 62 l -30 -14 v 30 z l 30 -14 v 30 z")
}
