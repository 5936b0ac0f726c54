// Drawing the way a child does, in wobbly lines and scribbles that the paper shows through.
import browser
import random
import ./drawing { Pen, fill, height, stroke, trace, width }
import ./point { Point, closed, subdivided }
import ./shapes { Part }

// The wobble depends only on the place, so a line that's drawn again comes out the same.
fn wobbled(line: [Point], amount: F64, pass: F64) -> List<Point> {
  subdivided(line, 7.0).map(point => {
    slow = point.x * 0.045 + point.y * 0.051 + pass * 2.1
    quick = point.x * 0.19 - point.y * 0.17 + pass * 4.3
    point + Point(slow.sin() + 0.4 * quick.cos(), (slow * 1.2).cos() + 0.4 * quick.sin()) * amount
  })
}

// She goes over each line twice.
pub fn draw_line(pen: Pen, color: Str, thickness: F64, line: [Point]) {
  pen.save()
  pen.global_alpha = pen.global_alpha * 0.8
  stroke(pen, color, thickness, wobbled(line, thickness * 0.2, 0))
  stroke(pen, color, thickness * 0.6, wobbled(line, thickness * 0.34, 1))
  pen.restore()
}

pub fn color_in(pen: Pen, color: Str, outline: [Point]) {
  pen.save()
  pen.global_alpha = 0.5
  fill(pen, color, outline)
  pen.clip()
  stroke(pen, color, 2.2, scribble_over(outline))
  pen.restore()
  draw_line(pen, color, 2.0, closed(outline))
}

// A slanting zigzag that covers the outline.
fn scribble_over(outline: [Point]) -> List<Point> {
  (xs, ys) = (outline.map(it => it.x), outline.map(it => it.y))
  (left, right) = (xs.min() else 0.0, xs.max() else 0.0)
  slant = (right - left) * 0.5
  var zigzag = List<Point>(), y = ys.min() else 0.0
  while y < (ys.max() else 0.0) + slant {
    zigzag.extend([Point(left, y), Point(right, y - slant)])
    y += 5.0
  }

  zigzag
}

// Draws a shape that's `size` tall, round the given center.
pub fn draw_shape(pen: Pen, parts: [Part], center: Point, size: F64) {
  for part in parts {
    outline = part.outline.map(point => center + Point(point.x, 50.0 - point.y) * (size / 100.0))
    if part.style == :line {
      draw_line(pen, part.crayon.color, 2.0, outline)
      continue
    }

    if part.style == :lit { fill(pen, "#fff6d8", outline) }
    color_in(pen, part.crayon.color, outline)
  }
}

// The paper's tooth, which the wax doesn't reach.
pub fn make_grain(pen: Pen) -> CanvasPattern {
  tile = OffscreenCanvas(128, 128)
  specks = tile.get_context("2d") else panic("a new canvas has a 2D context")
  var rng = random.new(1)
  for _ in 0..2600 {
    specks.global_alpha = 0.25 + 0.6 * rng.float()
    specks.fill_rect(128.0 * rng.float(), 128.0 * rng.float(), 0.6 + rng.float(), 0.9)
  }

  pen.create_pattern(tile, "repeat") else panic("a canvas can always be a pattern")
}

pub fn rub_in(pen: Pen, grain: CanvasPattern) {
  pen.save()
  pen.global_composite_operation = :destination_out
  pen.fill_style = grain
  pen.fill_rect(0, 0, width, height)
  pen.restore()
}
