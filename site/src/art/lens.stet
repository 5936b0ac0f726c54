// What she sees, lying back and looking up over the front seats. It's a fisheye view, so that the
// windows on both sides fit in, and everything tall leans in toward the top of the sky.
import ./drive { Pose }
import ./point { Point }

// A place, in meters from her eyes.
pub data Spot { right: F64, ahead: F64, up: F64 }
pub Spot is vector

pub fn Spot.new(right: F64, ahead: F64, up: F64) -> Spot { Spot { right, ahead, up } }

pub fn Spot.distance(self) -> F64 { (@right * @right + @ahead * @ahead + @up * @up).sqrt() }

// A direction that's fixed to the town, as it's seen from the car.
pub fn seen_from(pose: Pose, offset: Point, up: F64) -> Spot {
  Spot(offset.dot(pose.forward.to_right()), offset.dot(pose.forward), up)
}

// She's looking 54 degrees above the road ahead.
const gaze = Point.at_angle(54.0.to_radians())
const center = Point(400, 328)
const zoom = 465.0

// The stereographic projection, which keeps small shapes true.
pub fn project(spot: Spot) -> Point {
  depth = spot.ahead * gaze.x + spot.up * gaze.y
  rise = spot.up * gaze.x - spot.ahead * gaze.y
  center + Point(spot.right, -rise) * (zoom / (spot.distance() + depth))
}

// How many units of the picture a meter covers, at this spot.
pub fn scale_at(spot: Spot) -> F64 {
  zoom / (spot.distance() + spot.ahead * gaze.x + spot.up * gaze.y)
}

// A straight line bends in this view, so it's drawn in pieces.
pub fn project_line(line: [Spot], pieces: Int) -> List<Point> {
  var result = List<Point>()
  for i in 1..line.size {
    step = (line[i] - line[i - 1]) / F64(pieces)
    for piece in 0..pieces { result.push(project(line[i - 1] + step * F64(piece))) }
  }

  if line.last() is some(end) { result.push(project(end)) }
  result
}
