// What gets added on top of the map as the ride goes on. Places are in meters.
import browser
import ../rules/grid { Lane }
import ./crayon { draw_line }
import ./drawing { Pen, disc, fill_path, placed, stroke, stroke_path }
import ./drive { Pose }
import ./point { Point, closed, oval }
import ./sheet { Sheet }

// Her guess is in one color, and what really happened is in another.
pub table Author | color: Str {
  child          | "#6a24a8"
  truth          | "#c2202b"
}

pub type Mark =
  | trail(Author, List<Point>)
  | dashes(Lane)
  | car(Author, Pose)
  | badge(Text, Point)
  | arrow(Pose)
  | ring(Pose)
  | cross(Point)

const paper = "#fffaf0"
const green = "#0a7a3c"

table layer_of(mark: Mark) -> Int {
  :trail(_, _) or :dashes(_)            => 0
  :ring(_) or :cross(_) or :badge(_, _) => 1
  :arrow(_)                             => 2
  :car(_, _)                            => 3
}

pub fn draw_marks(pen: Pen, sheet: Sheet, marks: [Mark]) {
  for mark in marks.sorted_by(layer_of) { draw_mark(pen, sheet, mark) }
}

fn draw_mark(pen: Pen, sheet: Sheet, mark: Mark) {
  match mark {
    :trail(author, trail) => {
      line = trail.map(point => sheet.place(point))
      stroke(pen, paper, 8, line)
      draw_line(pen, author.color, 5, line)
    }
    :dashes(lane) => draw_dashes(pen, sheet, lane)
    :car(author, pose) =>
      placed(pen, sheet.place(pose.at), pose.forward.angle(), 1, () => draw_car(pen, author))
    :badge(label, at) => draw_badge(pen, label, sheet.place(at))
    :arrow(pose) =>
      placed(pen, sheet.place(pose.at), pose.forward.angle(), 1, () => draw_arrow(pen))
    :ring(pose) => draw_ring(pen, sheet.place(pose.at))
    :cross(at) => placed(pen, sheet.place(at), 0, 1, () => draw_cross(pen))
  }
}

fn draw_dashes(pen: Pen, sheet: Sheet, lane: Lane) {
  for middle in [0.125, 0.375, 0.625, 0.875] {
    dash = [sheet.along(lane, middle - 0.05), sheet.along(lane, middle + 0.05)]
    stroke(pen, paper, 8, dash)
    draw_line(pen, Author.child.color, 5, dash)
  }
}

fn draw_car(pen: Pen, author: Author) {
  fill_path(pen, "#ffe14dc0", "M 16 -5 L 44 -15 Q 50 0 44 15 L 16 5 Z")
  body = "M -13 -10 H 11 Q 19 -10 19 0 T 11 10 H -13 Q -18 10 -18 0 T -13 -10"
  stroke_path(pen, paper, 5, body)
  stroke_path(pen, "#35303f", 4, "M -12 -11 h 5 M 7 -11 h 5 M -12 11 h 5 M 7 11 h 5")
  fill_path(pen, author.color, body)
  fill_path(pen, "#dff1ff", "M 3 -6 L 9 -7 Q 12 0 9 7 L 3 6 Z M -10 -6 L -13 -6 V 6 L -10 6 Z")
}

fn draw_badge(pen: Pen, label: Str, center: Point) {
  disc(pen, Author.child.color, center, 13)
  pen.fill_style = paper
  pen.font = "bold 17px Georgia, serif"
  pen.text_align = :center
  pen.text_baseline = :middle
  pen.fill_text(label, center.x, center.y + 1.0)
}

fn draw_arrow(pen: Pen) {
  dart = "M 14 0 L -10 -11 L -4 0 L -10 11 Z"
  stroke_path(pen, paper, 5, dart)
  fill_path(pen, green, dart)
}

// It's wide enough to go round a car.
fn draw_ring(pen: Pen, center: Point) {
  ring = closed(oval(center, 48, 48))
  stroke(pen, paper, 8, ring)
  stroke(pen, green, 4, ring)
}

fn draw_cross(pen: Pen) {
  for (color, thickness) in [(paper, 8.0), ("#4a4556", 3.5)] {
    stroke_path(pen, color, thickness, "M -7 -7 L 7 7 M 7 -7 L -7 7")
  }
}
