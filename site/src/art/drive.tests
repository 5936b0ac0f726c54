import ../rules/level { Level }
import ../rules/night { arrival_time }
import ../rules/planner { plan_ride }
import ../rules/sample { small_ride }
import ../rules/scenery { overhead }

test "the car starts at its first junction, and stops level with our house" {
  expect pose_at(small_ride(), 0) == Pose { at: Point(0, 0), forward: Point(1, 0) }
  expect (pose_at(small_ride(), 35_000).at - Point(35, 70)).length() < 0.01
}

test "the car never jumps, spins or backs up" (level: Level, seed: u8) {
  ride = plan_ride(level, seed)
  for now in 0..arrival_time(ride) by 100 {
    (from, to) = (pose_at(ride, now), pose_at(ride, now + 100))
    expect (to.at - from.at).length() < 1.01 and (to.at - from.at).dot(from.forward) >= 0.0
    expect from.forward.dot(to.forward) > 0.99
  }
}

// Which side of the car something is on, at the moment when the car draws level with it.
fn side_passed_on(ride: Ride, leg: Int, prop: Prop) -> F64? {
  for now in leg * leg_time..=(leg + 1) * leg_time by 50 {
    pose = pose_at(ride, now)
    offset = place_of(prop) - pose.at
    if offset.dot(pose.forward) < 0.01 { return offset.dot(pose.forward.to_right()).sign() }
  }

  none
}

test "each landmark is passed during its own leg, on the side that a glimpse gives" (
  level: Level,
  seed: u8,
) {
  ride = plan_ride(level, seed)
  for leg, lane in ride.route {
    street = ride.town.glimpse(lane)?.street else panic("a route keeps to the streets")
    for prop in overhead(ride, leg) {
      :sight(sight) = prop.thing else continue
      if not sight.is_landmark { continue }
      side = side_passed_on(ride, leg, prop)
      expect (side == 1.0 and street.right == sight) or (side == -1.0 and street.left == sight)
    }
  }
}
