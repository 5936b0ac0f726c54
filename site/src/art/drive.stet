// Where a car is at each moment, in meters east and south of the northwest junction.
import ../rules/grid { Lane, Turn }
import ../rules/night { leg_at, leg_time }
import ../rules/ride { Ride }
import ../rules/route { turn_into }
import ../rules/scenery { Prop, street_length }
import ./point { Point }
import ./sheet { direction_of }

// Each leg begins with the corner that leads into it.
pub const corner_time = 2000

const length = F64(street_length)
const corner_radius = 10.0

// `forward` has a length of 1.
pub data Pose { at: Point, forward: Point }

fn point_along(lane: Lane, meters: F64) -> Point {
  Point(F64(lane.from.x), F64(lane.from.y)) * length + direction_of(lane.heading) * meters
}

pub fn place_of(prop: Prop) -> Point {
  point_along(prop.lane, F64(prop.along))
    + direction_of(prop.lane.heading).to_right() * F64(prop.aside)
}

// A car that's `time` into a leg, and isn't going to stop. The first leg has no turn.
pub fn cruising(lane: Lane, turn: Turn?, time: Int) -> Pose {
  forward = direction_of(lane.heading)
  share = F64(time) / F64(leg_time)
  if turn is not some(taken) {
    return Pose { at: point_along(lane, share * (length - corner_radius)), forward }
  }

  if time < corner_time { return cornering(lane, taken, F64(time) / F64(corner_time)) }
  Pose { at: point_along(lane, share * length - corner_radius), forward }
}

fn cornering(lane: Lane, turn: Turn, share: F64) -> Pose {
  junction = point_along(lane, 0)
  way_in = point_along(lane.before(turn), length - corner_radius).toward(junction, share)
  way_out = junction.toward(point_along(lane, corner_radius), share)
  Pose {
    at: way_in.toward(way_out, share),
    forward: (way_out - way_in) / (way_out - way_in).length(),
  }
}

// The track of a car from the start of leg `first`, until it's `time` into leg `last`. `pose_on`
// says where it is at a time within a leg.
pub fn trail_of(first: Int, last: Int, time: Int, pose_on: fn(Int, Int) -> Pose) -> List<Point> {
  var trail = List<Point>()
  for leg in first..=last {
    end = if leg == last { time } else { leg_time }
    for moment in 0..end by 500 { trail.push(pose_on(leg, moment).at) }
  }

  trail + [pose_on(last, time).at]
}

// How far into its leg the car is, and the turn that began that leg.
pub fn time_in_leg(ride: Ride, now: Int) -> Int { now - leg_at(ride, now) * leg_time }

pub fn turn_at(ride: Ride, now: Int) -> Turn? {
  leg = leg_at(ride, now)
  if leg == 0 { none } else { turn_into(ride.route, leg) }
}

// Our car, which slows down along our street and stops halfway, at our house.
pub fn pose_at(ride: Ride, now: Int) -> Pose {
  cruising(ride.route[leg_at(ride, now)], turn_at(ride, now), braked_time(ride, now))
}

// How far into the leg a cruising car would be, when it was where ours is.
pub fn braked_time(ride: Ride, now: Int) -> Int {
  time = time_in_leg(ride, now)
  if leg_at(ride, now) < ride.route.size - 1 or time <= corner_time { return time }
  braking = time - corner_time
  time - braking * braking / (2 * (leg_time - corner_time))
}
