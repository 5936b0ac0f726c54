// The whole of what she sees when her eyes are open.
import browser
import ../rules/grid { Lane }
import ../rules/night { Night, leg_at }
import ../rules/ride { Ride }
import ../rules/scenery { Prop, overhead }
import ./cabin { Spill, draw_cabin }
import ./drive { Pose, corner_time, cruising, pose_at, time_in_leg }
import ./lens { project }
import ./map { crayon_for }
import ./drawing { Pen }
import ./point { Point, ease }
import ./sky { draw_sky }
import ./street { bulb_of, draw_street }

// A leg that's in view, and how clearly, from 0 to 1.
data Showing { leg: Int, clearness: F64 }

// One street gives way to the next at the corner. Only those that she has peeked at are drawn, so
// that eyes which are still closing get nothing for free.
fn legs_in_view(ride: Ride, now: Int, peeked: [Bool]) -> List<Showing> {
  claim every showing in result {
    leg_at(ride, now) - 1 <= showing.leg <= leg_at(ride, now) and peeked.get(showing.leg) == true
  }

  leg = leg_at(ride, now)
  change = if leg == 0 { 1.0 } else { ease(F64(time_in_leg(ride, now)), 0, F64(corner_time)) }
  [Showing { leg: leg - 1, clearness: 1.0 - change }, Showing { leg, clearness: change }].filter(
    it => it.clearness > 0.0 and peeked[it.leg]
  )
}

pub fn draw_outlook(pen: Pen, ride: Ride, now: Int, peeked: [Bool]) {
  (pose, seconds) = (pose_at(ride, now), F64(now) / 1000.0)
  draw_sky(pen, pose_under_sky(ride, now), ride.town.is_cloudy, seconds)
  var spills = List<Spill>()
  for showing in legs_in_view(ride, now, peeked) {
    props = overhead(ride, showing.leg)
    pen.save()
    pen.global_alpha = showing.clearness
    draw_street(pen, pose, props, seconds)
    pen.restore()
    spills.append(props.filter_map(prop => spill_from(pose, prop, showing.clearness)))
  }

  draw_cabin(pen, spills)
}

// Every town has the same clouds, so if they were fixed to the map she could steer by them. They're
// seen from a car that always sets off the same way, and takes only the turns that she has felt.
fn pose_under_sky(ride: Ride, now: Int) -> Pose {
  if not ride.town.is_cloudy { return pose_at(ride, now) }
  var lane = Lane(0, 0, :east)
  for leg in 0..=leg_at(ride, now) {
    if ride.felt_turn(leg) is some(turn) { lane = lane.after(turn) }
  }

  cruising(lane, ride.felt_turn(leg_at(ride, now)), time_in_leg(ride, now))
}

pub proof fn clouds_give_nothing_away(a: Night, b: Night) {
  require a.seems_like(b) and a.ride.town.is_cloudy
  claim identical(pose_under_sky(a.ride, a.now), pose_under_sky(b.ride, b.now))
}

fn spill_from(pose: Pose, prop: Prop, clearness: F64) -> Spill? {
  :lamp(lamps) = prop.thing else return none
  bulb = bulb_of(pose, prop)
  strength = clearness * ease(bulb.distance(), 17, 8)
  if strength == 0.0 { return none }
  Spill { color: crayon_for(lamps).at_night, from: project(bulb), strength }
}
