// The inside of the car, which hides everything but the sky.
import browser
import ./drawing { Pen, disc, fill, glow, height, stroke, trace, width }
import ./lens { Spot, project_line }
import ./point { Point, closed, oval, points, rounded, subdivided }

const right_windows: List<List<Spot>> = [
  [Spot(0.8, -0.75, 0.26), Spot(0.8, 0.85, 0.2), Spot(0.57, 0.78, 0.74), Spot(0.57, -0.5, 0.74)],
  [Spot(0.8, 0.93, 0.2), Spot(0.8, 1.95, 0.22), Spot(0.57, 1.15, 0.74), Spot(0.57, 0.85, 0.74)],
]

const left_windows: List<List<Spot>> = right_windows.map(it => mirrored(it))

const sunroof: List<Spot> = [
  Spot(-0.49, -0.52, 0.76), Spot(0.49, -0.52, 0.76), Spot(0.49, 0.95, 0.76),
  Spot(-0.49, 0.95, 0.76),
]

const windshield: List<Spot> = [
  Spot(-0.5, 1.18, 0.74), Spot(0.5, 1.18, 0.74), Spot(0.7, 2.0, 0.24), Spot(-0.7, 2.0, 0.24),
]

const windows: List<List<Spot>> = left_windows + right_windows + [sunroof, windshield]

// Every corner is higher than her eyes, so no window can show her the road.
expect windows.all(corners => corners.all(corner => corner.up > 0.0))

const panes: List<List<Point>> = windows.map(corners => pane_through(corners))

fn mirrored(spots: [Spot]) -> List<Spot> { spots.map(spot => Spot { ..spot, right: -spot.right }) }

fn pane_through(corners: [Spot]) -> List<Point> {
  edge = project_line(corners + corners[..1], 4)
  rounded(edge[1..])
}

// A streetlamp's light on the upholstery.
pub data Spill { color: Str, from: Point, strength: F64 }

pub fn draw_cabin(pen: Pen, spills: [Spill]) {
  pen.save()
  pen.begin_path()
  pen.rect(0, 0, width, height)
  for pane in panes { trace(pen, pane) }
  pen.clip(:evenodd)
  pen.fill_style = "#171325"
  pen.fill_rect(0, 0, width, height)
  for pane in panes { stroke(pen, "#2c2644", 7, closed(pane)) }
  for side in [-0.8, 0.8] { draw_door(pen, side) }
  for spill in spills {
    glow(pen, spill.color, spill.from, 560, 0.45 * spill.strength)
  }

  pen.restore()
  draw_parents(pen)
}

fn draw_door(pen: Pen, side: F64) {
  stroke(pen, "#251f3a", 16, project_line([Spot(side, -0.3, 0.06), Spot(side, 1.9, 0.06)], 14))
  stroke(pen, "#0d0b17", 3, project_line([Spot(side, 0.89, 0.17), Spot(side, 0.89, -0.5)], 6))
  stroke(pen, "#57507a", 8, project_line([Spot(side, 0.42, -0.04), Spot(side, 0.62, -0.04)], 4))
}

// Dad is driving, and Mom has her hair in a bun.
fn draw_parents(pen: Pen) {
  glow(pen, "#4fe0c0", Point(400, 580), 130, 0.45)
  disc(pen, "#0d0b17", Point(500, 503), 12)
  for x in [312.0, 488.0] {
    fill(pen, "#0d0b17", oval(Point(x, 534), 50, 58))
    draw_cushion(pen, points([-36, 536, 36, 536, 42, 584, -42, 584]), x)
    draw_cushion(pen, points([-76, 572, 76, 572, 100, 690, -100, 690]), x)
  }
}

fn draw_cushion(pen: Pen, corners: [Point], x: F64) {
  outline = rounded(subdivided(closed(corners), 50)[1..].map(corner => corner + Point(x, 0)))
  stroke(pen, "#3f375e", 3, closed(outline))
  fill(pen, "#211c37", outline)
}
