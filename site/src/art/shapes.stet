// The shape of each sight. The map draws these in crayon, and the sky draws the same ones at night.
// A shape stands on (0, 0), and is about 100 units tall, with y pointing up.
import math { pi, tau }
import ../rules/town { Sight }
import ./point { Point, oval, points }

pub table Crayon | color: Str | at_night: Str {
  green          | "#4f9d3a"  | "#10302b"
  pine           | "#17694f"  | "#0a2429"
  lime           | "#93b321"  | "#213a26"
  brown          | "#8a5630"  | "#1c1620"
  gray           | "#6f6f80"  | "#191a30"
  black          | "#35303f"  | "#090a16"
  red            | "#d6372f"  | "#3a1a2c"
  teal           | "#1b95a3"  | "#17394d"
  purple         | "#8a4bb8"  | "#241740"
  pink           | "#e5609b"  | "#41253f"
  yellow         | "#f2bf1b"  | "#ffe3a1"
  orange         | "#f08a1d"  | "#ffab45"
  blue           | "#4f8fe0"  | "#b5dcff"
}

// A part that's lit or a beacon shines at night.
pub type Style = solid | line | lit | beacon

pub data Part { style: Style, crayon: Crayon, outline: List<Point> }

fn solid(crayon: Crayon, take outline: List<Point>) -> Part {
  Part { style: :solid, crayon, outline }
}

fn line(crayon: Crayon, coordinates: [F64]) -> Part {
  Part { style: :line, crayon, outline: points(coordinates) }
}

fn lit(take outline: List<Point>) -> Part { Part { style: :lit, crayon: :yellow, outline } }

// An outline that's the same on both sides, from the coordinates of its right half.
fn symmetric(right_half: [F64]) -> List<Point> {
  half = points(right_half)
  half + half.reversed().map(point => Point(-point.x, point.y))
}

// An oval with a scalloped edge.
fn foliage(center: Point, width: F64, height: F64, lobes: Int) -> List<Point> {
  List.filled_by(lobes * 6, i => {
    angle = F64(i) * tau / F64(lobes * 6)
    reach = 0.42 + 0.08 * (F64(i) * pi / 6.0).sin().abs() + 0.015 * (angle * 3.0).sin()
    center + Point(angle.cos() * width, angle.sin() * height) * reach
  })
}

// `seconds` turns the windmill's sails.
pub fn shape_of(sight: Sight, seconds: F64 = 0.0) -> List<Part> {
  match sight {
    :sky => []
    :oaks => oak()
    :pines => pine()
    :poplars => poplar()
    :wires => telegraph_pole()
    :steeple => steeple()
    :water_tower => water_tower()
    :clock_tower => clock_tower()
    :windmill => windmill(seconds * 0.5)
    :mast => mast()
    :home => house()
  }
}

fn oak() -> List<Part> {
  [
    solid(:brown, symmetric([8, 0, 5, 14, 5, 30, 10, 42])),
    solid(:green, foliage(Point(0, 66), 80, 68, 11)),
  ]
}

fn pine() -> List<Part> {
  [
    solid(:brown, symmetric([4, 0, 4, 18])),
    solid(:pine, symmetric([32, 16, 13, 40, 25, 39, 9, 62, 18, 61, 5, 82, 10, 81, 0, 100])),
  ]
}

// A poplar is a tall flame, with an edge of twigs that all point up.
fn poplar() -> List<Part> {
  var edge = List<F64>()
  for twig in 0..14 {
    share = F64(twig) / 14.0
    reach = 11.0 * (pi * (0.04 + 0.96 * share).pow(0.7)).sin()
    edge.extend([reach - 1.5, 14.0 + 84.0 * share, reach + 1.0, 21.5 + 84.0 * share])
  }

  [solid(:brown, symmetric([2, 0, 1.5, 18])), solid(:lime, symmetric(edge + [0.0, 103.0]))]
}

fn telegraph_pole() -> List<Part> {
  [
    solid(:brown, symmetric([1.8, 0, 1.4, 100])),
    solid(:brown, symmetric([16, 90, 16, 93])),
    solid(:brown, symmetric([13, 78, 13, 81])),
  ]
}

// Where the wires are tied to a telegraph pole.
pub const wire_anchors = points([-15, 93, 15, 93, -12, 81, 12, 81])

fn steeple() -> List<Part> {
  [
    solid(:gray, symmetric([26, 0, 26, 16, 11, 28, 11, 50])),
    solid(:purple, symmetric([14, 50, 7, 58, 0, 90])),
    lit(symmetric([4, 31, 4, 40, 0, 46])),
    line(:black, [0, 88, 0, 102]),
    line(:black, [-5, 97, 5, 97]),
  ]
}

fn water_tower() -> List<Part> {
  [
    line(:black, [-24, 0, -16, 58]),
    line(:black, [24, 0, 16, 58]),
    line(:black, [-24, 0, 20, 30, -16, 56]),
    line(:black, [24, 0, -20, 30, 16, 56]),
    solid(:teal, symmetric([10, 52, 22, 56, 27, 62, 27, 84])),
    solid(:gray, symmetric([31, 84, 0, 100])),
  ]
}

fn clock_tower() -> List<Part> {
  [
    solid(:red, symmetric([13, 0, 13, 48, 19, 52, 19, 86])),
    solid(:gray, symmetric([21, 86, 14, 90, 10, 96, 0, 101])),
    lit(oval(Point(0, 69), 28, 28)),
    line(:black, [0, 80, 0, 69, -8, 69]),
  ]
}

fn windmill(spin: F64) -> List<Part> {
  hub = Point(0, 62)
  sail = points([0, -1, 40, -1, 40, 11, 11, 9, 11, 1, 0, 1])
  sails = List.filled_by(4, i => {
    solid(:pink, sail.map(point => hub + point.rotated(spin + pi / 4.0 + F64(i) * pi / 2.0)))
  })

  [solid(:brown, symmetric([19, 0, 11, 58, 8, 66, 0, 70])), lit(symmetric([3, 24, 3, 32, 0, 35]))]
    + sails
}

fn mast() -> List<Part> {
  [
    line(:black, [-18, 0, 0, 90, 18, 0]),
    line(:black, [-18, 0, 14, 20, -10, 40, 7, 56, -4, 70]),
    line(:black, [18, 0, -14, 20, 10, 40, -7, 56, 4, 70]),
    Part { style: :beacon, crayon: :red, outline: oval(Point(0, 94), 11, 11) },
  ]
}

fn house() -> List<Part> {
  [
    solid(:gray, points([20, 70, 20, 96, 31, 96, 31, 62])),
    solid(:pink, symmetric([38, 0, 38, 58])),
    solid(:red, symmetric([48, 56, 0, 98])),
    lit(oval(Point(0, 72), 15, 15)),
    lit(points([-28, 32, -28, 49, -11, 49, -11, 32])),
    lit(points([28, 32, 28, 49, 11, 49, 11, 32])),
    solid(:teal, symmetric([8, 0, 8, 22, 0, 26])),
  ]
}
