// What she dreams of during a nap. It's the same on every ride, and has nothing from the map in it.
import browser
import math { pi, tau }
import ./drawing { Pen, disc, fill, height, placed, stroke_path, width }
import ./point { Point, oval }

const cloud = "#bfe3fa"
const wool = "#fffdf6"
const ink = "#43384f"

pub fn draw_dream(pen: Pen, seconds: F64) {
  pen.fill_style = "#1b2f8a48"
  pen.fill_rect(0, 0, width, height)
  disc(pen, cloud, Point(478, 258), 9)
  disc(pen, cloud, Point(500, 228), 15)
  placed(pen, Point(612, 122.0 + 4.0 * seconds.sin()), 0.0, 1.0, () => {
    draw_puffs(pen, cloud, Point(130, 62), 44, 12)
    stroke_path(pen, "#7cc47a", 12, "M -112 68 Q 0 58 112 68")
    stroke_path(pen, "#9a6a3c", 6, "M -16 62 v -40 M 16 62 v -40 M -28 34 h 56 M -28 50 h 56")

    // One sheep after another jumps the fence.
    share = (seconds / 2.5).floor_mod(1.0)
    at = Point(-100.0 + 200.0 * share, 30.0 - 66.0 * (pi * share).sin())
    placed(pen, at, share - 0.5, 1.0, () => draw_sheep(pen))
  })
}

// An oval round the origin, with a ring of puffs along its edge.
fn draw_puffs(pen: Pen, color: Str, reach: Point, radius: F64, count: Int) {
  fill(pen, color, oval(Point(0, 0), 2.0 * reach.x, 2.0 * reach.y))
  for puff in 0..count {
    direction = Point.at_angle(tau * F64(puff) / F64(count))
    disc(pen, color, Point(direction.x * reach.x, direction.y * reach.y), radius)
  }
}

fn draw_sheep(pen: Pen) {
  stroke_path(pen, ink, 5, "M -18 14 l -12 18 M -8 16 l -8 18 M 10 16 l 8 18 M 20 14 l 12 16")
  draw_puffs(pen, wool, Point(24, 12), 12, 9)
  fill(pen, ink, oval(Point(38, -10), 28, 22))
  stroke_path(pen, ink, 6, "M 30 -17 l -9 -6")
  disc(pen, wool, Point(41, -13), 2.5)
}
