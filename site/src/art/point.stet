// Points in a plane, and the curves that the drawings are made of.
import math { tau }

pub data Point { x: F64, y: F64 }
pub Point is vector

pub fn Point.new(x: F64, y: F64) -> Point { Point { x, y } }

// The point at distance 1 in this direction.
pub fn Point.at_angle(angle: F64) -> Point { Point(angle.cos(), angle.sin()) }

pub fn Point.length(self) -> F64 { @x.hypot(@y) }

pub fn Point.angle(self) -> F64 { @y.atan2(@x) }

pub fn Point.dot(self, other: Point) -> F64 { @x * other.x + @y * other.y }

// A quarter turn clockwise, where y points down.
pub fn Point.to_right(self) -> Point { Point(-@y, @x) }

pub fn Point.rotated(self, angle: F64) -> Point { self * angle.cos() + @to_right() * angle.sin() }

pub fn Point.toward(self, other: Point, share: F64) -> Point { self + (other - self) * share }

// Reads a list of coordinates as x, y, x, y and so on.
pub fn points(coordinates: [F64]) -> List<Point> {
  List.filled_by(coordinates.size / 2, i => Point(coordinates[2 * i], coordinates[2 * i + 1]))
}

pub fn oval(center: Point, width: F64, height: F64) -> List<Point> {
  List.filled_by(24, i => {
    direction = Point.at_angle(F64(i) * tau / 24.0)
    center + Point(direction.x * width, direction.y * height) / 2.0
  })
}

// Adds points along a line, until none is farther than `gap` from the next.
pub fn subdivided(line: [Point], gap: F64) -> List<Point> {
  var result = List<Point>()
  for i in 1..line.size {
    pieces = ((line[i] - line[i - 1]).length() / gap).ceil().to_int_clamped(1, 200)
    for piece in 0..pieces {
      result.push(line[i - 1].toward(line[i], F64(piece) / F64(pieces)))
    }
  }

  if line.last() is some(end) { result.push(end) }
  result
}

// An outline, with its first point repeated at the end.
pub fn closed(outline: [Point]) -> List<Point> { outline + outline[..min(1, outline.size)] }

// Goes smoothly from 0 to 1 as the value goes from `from` to `to`.
pub fn ease(value: F64, from: F64, to: F64) -> F64 {
  share = ((value - from) / (to - from)).clamp(0.0, 1.0)
  share * share * (3.0 - 2.0 * share)
}

// Rounds off the corners of an outline, by cutting each of them a few times.
pub fn rounded(outline: [Point], times: Int = 3) -> List<Point> {
  if times == 0 { return outline }
  var cut = List<Point>()
  for i, point in outline {
    next = outline[(i + 1) % outline.size]
    cut.extend([point.toward(next, 0.25), point.toward(next, 0.75)])
  }

  rounded(cut, times: times - 1)
}

pub fn middle_of(outline: [Point]) -> Point {
  Point(outline.sum(it => it.x), outline.sum(it => it.y)) / F64(outline.size)
}
