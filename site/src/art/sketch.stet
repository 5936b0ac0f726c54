// A small drawing of one glimpse, in the map's own pictures, with the car going up the page.
import browser
import ../rules/town { Bearing, Glimpse }
import ./crayon { draw_line }
import ./drawing { Pen }
import ./map { crayon_for, draw_moon, draw_sight }
import ./point { Point, points }

table moon_place(bearing: Bearing) -> Point {
  :ahead  => Point(80, 11)
  :right  => Point(148, 50)
  :behind => Point(80, 90)
  :left   => Point(12, 50)
}

// It's 160 units wide, and 100 high.
pub fn draw_sketch(pen: Pen, glimpse: Glimpse) {
  color = crayon_for(glimpse.street.lamps).color
  draw_line(pen, color, 9, points([80, 75, 80, 30]))
  draw_line(pen, color, 5, points([71, 36, 80, 25, 89, 36]))
  draw_sight(pen, glimpse.street.left, Point(47, 52), 48)
  draw_sight(pen, glimpse.street.right, Point(113, 52), 48)
  if glimpse.moon is some(bearing) { draw_moon(pen, moon_place(bearing), 9) }
}
