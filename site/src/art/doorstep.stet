// Once the car has stopped: up the garden path, in Dad's arms or on her own two feet.
import browser
import ./drawing { Pen, disc, fill, fill_path, glow, placed, stroke_path }
import ./drive { Pose }
import ./figures { draw_face, draw_teddy, skin }
import ./point { Point, ease }
import ./shapes { shape_of }
import ./sky { draw_sky }

pub fn draw_doorstep(pen: Pen, is_carried: Bool, is_cloudy: Bool, seconds: F64) {
  draw_sky(pen, Pose { at: Point(0, 0), forward: Point.at_angle(0.5) }, is_cloudy, seconds)
  fill_path(pen, "#13202f", "M 0 470 Q 300 440 800 462 V 600 H 0 Z")
  draw_house(pen)
  fill_path(pen, "#ffd98a30", "M 586 472 H 654 L 560 600 H 130 Z")
  draw_car(pen)

  way = ease(seconds, -1.5, 7)
  stride = (seconds * 5.0).sin() * ease(seconds, 6.5, 5.5)
  feet = Point(250, 560).toward(Point(500, 520), way)
  placed(pen, feet - Point(0, 3.0 * stride.abs()), 0.0, 1.15 - 0.2 * way, () => {
    if is_carried { draw_carried(pen, stride) } else { draw_walking(pen, stride) }
  })
}

fn draw_house(pen: Pen) {
  for part in shape_of(:home) {
    outline = part.outline.map(point => Point(620.0 + 4.1 * point.x, 472.0 - 4.1 * point.y))

    // The door is open, and the hall light is on.
    fill(pen, if part.crayon == :teal { "#ffd98a" } else { part.crayon.at_night }, outline)
  }

  stroke_path(pen, "#41253f", 4, "M 540 270 v 72 M 504 306 h 72 M 700 270 v 72 M 664 306 h 72")
  stroke_path(pen, "#3a1a2c", 4, "M 620 145 v 64 M 588 177 h 64")
  glow(pen, "#ffc56b", Point(620, 420), 260, 0.55)
}

fn draw_car(pen: Pen) {
  fill_path(
    pen,
    "#1f4658",
    "M -20 380 H 96 Q 120 380 134 404 L 156 444 Q 214 450 218 480 V 516 H -20 Z",
  )
  fill_path(
    pen,
    "#f5d79299",
    "M -20 394 H 34 V 442 H -20 Z M 46 394 H 96 Q 110 394 118 408 L 136 442 H 46 Z",
  )
  disc(pen, "#090a16", Point(150, 516), 32)
  disc(pen, "#57507a", Point(150, 516), 13)
}

// These two stand on the origin, and face the house.
fn draw_carried(pen: Pen, stride: F64) {
  stroke_path(pen, "#232848", 24, "M {22.0 * stride} -8 L 0 -104 L {-22.0 * stride} -8")
  stroke_path(pen, "#8a4a38", 58, "M 0 -112 L -4 -178")
  disc(pen, "#c98c68", Point(4, -230), 26)
  fill_path(pen, "#2b1a20", "M -23 -220 C -36 -266 30 -270 30 -240 Q 8 -246 -4 -238 L -10 -218 Z")
  stroke_path(pen, "#43252a", 2, "M 12 -232 q 4 3 8 0 M 14 -217 q 5 2 10 -2")
  stroke_path(pen, skin, 11, "M 34 -120 l {4.0 + 3.0 * stride} 34")
  stroke_path(pen, "#2f7d8c", 42, "M 4 -176 Q 34 -166 32 -130")
  placed(pen, Point(-44, -142), 0.12 * stride, 0.2, () => draw_teddy(pen))
  stroke_path(pen, skin, 9, "M -22 -182 Q -42 -176 -42 -156")
  placed(pen, Point(-20, -198), -0.5, 0.2, () => draw_face(pen, :pretending))
  stroke_path(pen, "#9c5641", 19, "M -10 -164 Q -6 -120 40 -126")
}

fn draw_walking(pen: Pen, stride: F64) {
  stroke_path(pen, "#d98fb0", 13, "M {11.0 * stride} -5 L 0 -52 L {-11.0 * stride} -5")
  fill_path(
    pen,
    "#2f7d8c",
    "M -12 -100 H 14 L 22 -40 Q -10 -30 -26 -12 Q -50 2 -74 0 Q -28 -36 -12 -100",
  )
  placed(pen, Point(36, -44), 0.15 * stride, 0.2, () => draw_teddy(pen))
  stroke_path(pen, skin, 8, "M 10 -84 Q 26 -76 32 -56")
  placed(pen, Point(4, -114), 0.16, 0.22, () => draw_face(pen, :awake))
}
