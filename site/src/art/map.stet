// Her crayon map of town.
import browser
import math { pi }
import ../rules/grid { Lane }
import ../rules/town { Lamps, Sight, Town }
import ./crayon { color_in, draw_line, draw_shape, make_grain, rub_in }
import ./drawing { Pen }
import ./point { Point, closed, oval, points }
import ./shapes { Crayon, shape_of }
import ./sheet { Sheet }

pub table crayon_for(lamps: Lamps) -> Crayon {
  :orange => :orange
  :blue   => :blue
}

pub fn draw_map(pen: Pen, town: Town) {
  sheet = Sheet(town)
  for lane, street in town.streets {
    if lane.heading is :east | :south { draw_street(pen, sheet, lane, street.lamps) }

    // The street's other side is on the right of its other lane.
    draw_sight(pen, street.right, sheet.beside(lane), sheet.icon_size())
    if street.right == :home { mark_home(pen, sheet, lane) }
  }

  draw_weather(pen, town.is_cloudy)
  rub_in(pen, make_grain(pen))
}

fn draw_street(pen: Pen, sheet: Sheet, lane: Lane, lamps: Lamps) {
  draw_line(pen, crayon_for(lamps).color, 10.0, [sheet.along(lane, 0.02), sheet.along(lane, 0.98)])
}

pub fn draw_sight(pen: Pen, sight: Sight, center: Point, size: F64) {
  match sight {
    :oaks | :pines | :poplars => draw_pair(pen, sight, center, size * 0.78, size * 0.2)
    :wires => draw_wires(pen, center, size * 0.72)
    else => draw_shape(pen, shape_of(sight), center, size)
  }
}

fn draw_pair(pen: Pen, sight: Sight, center: Point, size: F64, gap: F64) {
  for side in [-1.0, 1.0] {
    draw_shape(pen, shape_of(sight), center + Point(side * gap, 0), size)
  }
}

fn draw_wires(pen: Pen, center: Point, size: F64) {
  draw_pair(pen, :wires, center, size, size * 0.45)
  for drop in [-0.4, -0.26] {
    sag = points([-0.45, drop, -0.2, drop + 0.13, 0.2, drop + 0.13, 0.45, drop])
    draw_line(pen, Crayon.black.color, 1.4, sag.map(point => center + point * size))
  }
}

// She has drawn a ring round our house.
fn mark_home(pen: Pen, sheet: Sheet, lane: Lane) {
  (center, size) = (sheet.beside(lane), sheet.icon_size())
  draw_line(pen, Crayon.red.color, 2.5, closed(oval(center, size * 1.45, size * 1.3)))
}

fn draw_weather(pen: Pen, is_cloudy: Bool) {
  center = Point(766, 300)
  if not is_cloudy { return draw_moon(pen, center, 24) }
  for puff in points([-12, 4, 12, 5, 0, -6]) {
    color_in(pen, "#a9a9b8", oval(center + puff, 30, 22))
  }
}

pub fn draw_moon(pen: Pen, center: Point, radius: F64) {
  arc = List.filled_by(13, i => Point.at_angle(pi * (F64(i) / 12.0 - 0.5)))
  crescent = arc + arc.reversed().map(point => Point(point.x * 0.25, point.y))
  color_in(
    pen,
    "#e8b100",
    crescent.map(point => center + (point - Point(0.4, 0)).rotated(0.35) * radius),
  )
}
