// The whole of what she sees when her eyes are open.
import browser
import ../rules/night { leg_at }
import ../rules/ride { Ride }
import ../rules/scenery { Prop, overhead }
import ./cabin { Spill, draw_cabin }
import ./drive { Pose, corner_time, pose_at, time_in_leg }
import ./lens { project }
import ./map { crayon_for }
import ./drawing { Pen }
import ./point { Point, ease }
import ./sheet { direction_of }
import ./sky { draw_sky }
import ./street { bulb_of, draw_street }

// A leg that's in view, and how clearly, from 0 to 1.
data Showing { leg: Int, clearness: F64 }

// One street gives way to the next at the corner. Only those that she has peeked at are drawn, so
// that eyes which are still closing get nothing for free.
fn legs_in_view(ride: Ride, now: Int, peeked: [Bool]) -> List<Showing> {
  claim every showing in result {
    leg_at(ride, now) - 1 <= showing.leg <= leg_at(ride, now) and peeked.get(showing.leg) == true
  }

  leg = leg_at(ride, now)
  change = if leg == 0 { 1.0 } else { ease(F64(time_in_leg(ride, now)), 0, F64(corner_time)) }
  [Showing { leg: leg - 1, clearness: 1.0 - change }, Showing { leg, clearness: change }].filter(
    it => it.clearness > 0.0 and peeked[it.leg]
  )
}

pub fn draw_outlook(pen: Pen, ride: Ride, now: Int, peeked: [Bool]) {
  (pose, seconds) = (pose_at(ride, now), F64(now) / 1000.0)
  draw_sky(pen, pose_under_sky(ride, pose), ride.town.is_cloudy, seconds)
  var spills = List<Spill>()
  for showing in legs_in_view(ride, now, peeked) {
    props = overhead(ride, showing.leg)
    pen.save()
    pen.global_alpha = showing.clearness
    draw_street(pen, pose, props, seconds)
    pen.restore()
    spills.append(props.filter_map(prop => spill_from(pose, prop, showing.clearness)))
  }

  draw_cabin(pen, spills)
}

// Every town has the same clouds, so if they were fixed to the map she could steer by them. They're
// fixed to the way that the car set off, and show only the turns that she has felt.
fn pose_under_sky(ride: Ride, pose: Pose) -> Pose {
  if not ride.town.is_cloudy { return pose }
  first = direction_of(ride.route[0].heading)
  Pose { ..pose, forward: Point(pose.forward.dot(first), pose.forward.dot(first.to_right())) }
}

fn spill_from(pose: Pose, prop: Prop, clearness: F64) -> Spill? {
  :lamp(lamps) = prop.thing else return none
  bulb = bulb_of(pose, prop)
  strength = clearness * ease(bulb.distance(), 17, 8)
  if strength == 0.0 { return none }
  Spill { color: crayon_for(lamps).at_night, from: project(bulb), strength }
}
