import ../rules/level { Level }
import ../rules/planner { plan_ride }
import ../rules/sample { parting_rides, small_ride }
import ../rules/town { Lamps }

fn legs(now: Int, peeked: [Bool]) -> List<Int> {
  legs_in_view(small_ride(), now, peeked).map(it => it.leg)
}

test "streets come into view in the order that they're driven" {
  everything = [true; 5]
  expect legs(0, everything) == [0] and legs(6999, everything) == [0]
  expect legs(8000, everything) == [0, 1]
  expect legs(9000, everything) == [1] and legs(35_000, everything) == [4]
}

test "eyes that are still closing don't see the next street" {
  expect legs(8000, [true, false]) == [0]
  expect legs(9000, [true, false]).is_empty()
}

test "the clouds start the same whichever way the car is going, and the moon doesn't" (
  level: Level,
  seed: u8,
) {
  ride = plan_ride(level, seed)
  pose = pose_at(ride, 0)
  expect pose_under_sky(ride, 0).forward == if level.is_cloudy { Point(1, 0) } else { pose.forward }
}

test "the clouds wheel round with the turns" {
  // The small ride is cloudy, and turns right into its third street.
  expect pose_under_sky(small_ride(), 17_000).forward
    == pose_under_sky(small_ride(), 13_000).forward.to_right()
}

test "the clouds say nothing of which way the car turned while she slept" {
  (one, other) = parting_rides()
  expect one.route[3].heading != other.route[3].heading
  for now in 0..=47_000 by 250 {
    expect pose_under_sky(one, now) == pose_under_sky(other, now)
  }
}

test "a lamp lights the cabin in its own color" (lamps: Lamps) {
  prop = Prop { thing: :lamp(lamps), lane: Lane(0, 0, :east), along: 2, aside: 5 }
  expect spill_from(pose_at(small_ride(), 0), prop, 1.0)?.color == crayon_for(lamps).at_night
}
