import ../level { Level }
import ../planner { plan_ride }
import ../sample { played_until, sleepy_night }

fn skipped_to(level: Level, town: Int, now: u32) -> Int? {
  night = played_until(plan_ride(level, town), now, [])
  if night.can_skip() { night.now + night.time_to_skip() } else { none }
}

// On the first ride, our street begins at 28 seconds. On the second, she sleeps from 20 until 30.
test skipped_to {
  :grandma, 2, 0         => 7000
  :grandma, 2, 1000      => 7000
  :grandma, 2, 6999      => 7000
  :grandma, 2, 7000      => 14_000
  :grandma, 2, 27_999    => 28_000
  :grandma, 2, 28_000    => 33_001
  :grandma, 2, 33_000    => 33_001
  :grandma, 2, 33_001    => none
  :grandma, 2, 35_000    => none
  :fireworks, 11, 13_999 => 14_000
  :fireworks, 11, 17_000 => 20_000
  :fireworks, 11, 19_999 => 20_000
  :fireworks, 11, 20_000 => 30_000
  :fireworks, 11, 21_000 => 30_000
  :fireworks, 11, 29_999 => 30_000
  :fireworks, 11, 30_000 => 35_000
}

test "she can't skip once she has settled, even in her sleep" {
  var night = sleepy_night(15_000)
  night.settle()
  night.advance(each(0, 6000))
  expect not night.can_skip()
}

// She has felt a turn, nodded off, woken or heard the gravel.
fn has_news(before: Night, after: Night) -> Bool {
  (after.leg() != before.leg() and not after.is_asleep())
    or after.is_asleep() != before.is_asleep()
    or after.is_on_gravel()
}

test "each skip is the same as waiting, a frame at a time, until she notices something" (
  level: Level,
  seed: u16,
  wishes: [Bool; 11],
) {
  var night = Night(plan_ride(level, seed))
  while night.can_skip() {
    if wishes[night.leg()] {
      night.peek()
      night.draw(night.last_leg_awake(), night.ride.route[night.leg()])
    }

    // The gravel begins a millisecond after a whole second.
    var waited = copy night
    while not has_news(night, waited) {
      waited.advance(if waited.now % 1000 == 0 { 1 } else { 333 })
    }

    night.advance(night.time_to_skip())
    expect night == waited and not night.is_over()
  }
}
