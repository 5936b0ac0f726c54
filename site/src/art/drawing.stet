// Short ways to say the things that every drawing asks of a canvas.
import browser
import math { tau }
import ./point { Point }

pub type Pen = CanvasRenderingContext2D

// The pictures are drawn at this size, on canvases that have more pixels so as to look sharp.
pub const width = 800.0
pub const height = 600.0
pub const sharpness = 1.5

pub fn pen_for(canvas: HTMLCanvasElement) -> Pen {
  pen = canvas.get_context("2d") else panic("a new canvas has a 2D context")
  pen.scale(sharpness, sharpness)
  pen.line_cap = :round
  pen.line_join = :round
  pen
}

// Adds a line to the pen's current path.
pub fn trace(pen: Pen, line: [Point]) {
  for i, point in line {
    if i == 0 { pen.move_to(point.x, point.y) } else { pen.line_to(point.x, point.y) }
  }
}

pub fn fill(pen: Pen, color: Str, outline: [Point]) {
  pen.fill_style = color
  pen.begin_path()
  trace(pen, outline)
  pen.fill()
}

pub fn stroke(pen: Pen, color: Str, thickness: F64, line: [Point]) {
  pen.stroke_style = color
  pen.line_width = thickness
  pen.begin_path()
  trace(pen, line)
  pen.stroke()
}

pub fn disc(pen: Pen, color: Str, center: Point, radius: F64) {
  pen.fill_style = color
  pen.begin_path()
  pen.arc(center.x, center.y, radius, 0, tau)
  pen.fill()
}

// A soft light, in a color such as "#ffab45", whose strength goes from 0 to 1.
pub fn glow(pen: Pen, color: Str, center: Point, radius: F64, strength: F64) {
  light = pen.create_radial_gradient(center.x, center.y, 0, center.x, center.y, radius)
  for (stop, opacity) in [(0.0, "ff"), (0.15, "99"), (0.4, "38"), (0.7, "0e"), (1.0, "00")] {
    light.add_color_stop(stop, color + opacity)
  }

  pen.save()
  pen.global_alpha = pen.global_alpha * strength.clamp(0.0, 1.0)
  pen.fill_style = light
  pen.fill_rect(center.x - radius, center.y - radius, 2.0 * radius, 2.0 * radius)
  pen.restore()
}

// These two take a path that's written as in SVG.
pub fn fill_path(pen: Pen, color: Str, path: Str) {
  pen.fill_style = color
  pen.fill(Path2D(path), :nonzero)
}

pub fn stroke_path(pen: Pen, color: Str, thickness: F64, path: Str) {
  pen.stroke_style = color
  pen.line_width = thickness
  pen.stroke(Path2D(path))
}

// Draws something round the origin, and puts it in its place.
pub fn placed(pen: Pen, at: Point, angle: F64, size: F64, draw: fn()) {
  pen.save()
  pen.translate(at.x, at.y)
  pen.rotate(angle)
  pen.scale(size, size)
  draw()
  pen.restore()
}
