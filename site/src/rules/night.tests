import ./clues { possible_lanes }
import ./level { Level }
import ./planner { plan_ride }
import ./sample { played_until, sleepy_night, small_ride }

// The small ride has five legs, so the car stops after 35 seconds.
fn settled_after(time: u32) -> Night {
  var night = Night(small_ride())
  night.advance(time)
  night.settle()
  night.advance(60_000)
  night
}

test "she has to settle between eight seconds and two seconds before the car stops" {
  expect settled_after(26_999).outcome() == :giggled
  expect settled_after(27_000).outcome() == :carried
  expect settled_after(33_000).outcome() == :carried
  expect settled_after(33_001).outcome() == :too_late
  expect settled_after(35_000).outcome() == :wide_awake
}

fn first_night_ending(town: Int, peek_at: u32?, settle_at: u32) -> (Outcome?, Int) {
  var night = Night(plan_ride(:grandma, town))
  if peek_at is some(time) {
    night.advance(time)
    night.peek()
  }

  night.advance(settle_at - u32(night.now))
  night.settle()
  night.advance(60_000)
  (night.outcome(), night.now)
}

// In town 2, our street begins at 28 seconds and the car stops at 35. In town 0 it stops at 42.
test first_night_ending {
  2, none, 26_500   => (:giggled, 34_500)
  2, none, 27_000   => (:carried, 35_000)
  2, none, 32_500   => (:carried, 35_000)
  2, none, 33_000   => (:carried, 35_000)
  0, none, 32_500   => (:giggled, 40_500)
  2, 27_999, 29_000 => (:carried, 35_000)
  2, 28_000, 28_000 => (:caught, 35_000)
  2, 29_000, 34_000 => (:caught, 35_000)
  2, 34_999, 35_000 => (:caught, 35_000)
}

test "a giggle ends the night where it happens" {
  night = settled_after(1000)
  expect night.now == 9000 and night.leg() == 1
}

test "a peek lasts until the corner, and asking twice costs one" {
  var night = Night(small_ride())
  night.peek()
  night.peek()
  night.advance(6999)
  expect night.is_peeking() and night.peeks_left() == 1
  night.advance(1)
  expect not night.is_peeking() and night.peeked == [true, false]
}

test "she can't peek once the peeks have run out" {
  var night = Night(small_ride())
  for _ in 0..3 {
    night.peek()
    night.advance(7000)
  }

  expect night.peeked == [true, true, false, false]
}

test "settling shuts her eyes for good, and can't be done again" {
  var night = Night(small_ride())
  night.peek()
  night.settle()
  expect not night.is_peeking()
  night.advance(7000)
  night.peek()
  night.settle()
  expect night.peeked == [true, false] and night.settled_at == 0
}

test "a peek ends when she nods off, and she can have another when she wakes" {
  var night = sleepy_night(19_999, peeks: [19_500])
  expect night.is_peeking() and night.can_settle()
  night.advance(1)
  expect night.is_asleep() and not night.is_peeking()
  night.advance(10_000)
  night.peek()
  expect night.is_peeking() and night.peeked == [false, false, true, false, true]
}

test "in her sleep, a peek and settling down do nothing and cost nothing" {
  asleep = sleepy_night(each(20_000, 20_999, 21_000, 27_999, 28_000, 29_999))
  var night = copy asleep
  night.peek()
  night.settle()
  expect night == asleep and night.can_draw()
}

test "if she had settled before she nodded off, the giggles come on time" {
  var night = sleepy_night(15_000)
  night.settle()
  night.advance(60_000)
  expect night.outcome() == :giggled and night.now == 23_000
}

test "drawing or rubbing out one part leaves the other as it was" {
  var night = sleepy_night(36_000)
  night.draw(1, Lane(0, 2, :east))
  night.draw(5, Lane(0, 0, :east))
  drawn = List.filled_by(6, leg => night.drawn_lane(leg))
  expect drawn == List.filled_by(6, leg => if leg == 3 { none } else { night.ride.route[leg] })

  rubbed = each(0, 4)
  night.draw(rubbed, none)
  expect night.drawn_lane(rubbed) is none and night.drawn_lane(4 - rubbed) == drawn[4 - rubbed]
}

fn legs_to_place(now: u32) -> List<Int> {
  night = sleepy_night(now)
  List.filled_by(9, leg => leg).filter(leg => night.can_place(leg))
}

test legs_to_place {
  20_000 => [0, 1, 2]
  29_999 => [0, 1, 2]
  30_000 => [0, 1, 2, 4]
}

// She knows the map and her clues, and nothing else about the ride.
fn is_sure_of_our_street(night: Night) -> Bool {
  town = night.ride.town
  possible_lanes(town, night.clues()).all(lane => town.is_home(lane))
}

type Delay = u32 where it <= 5000

test "a child who spends her peeks anywhere safe, and settles once she's sure, is carried in" (
  level: Level,
  seed: u16,
  wishes: [Bool; 11],
  delay: Delay,
) {
  var night = Night(plan_ride(level, seed))
  while not night.is_over() {
    // She's asleep for the first two seconds of the street where she wakes from a nap.
    lateness = if night.ride.nap == night.leg() - 1 { max(delay, 2000) } else { delay }
    night.advance(lateness)
    is_nap_ahead = level.has_nap and not night.has_woken()
    chances = night.ride.route.size - night.leg() - if is_nap_ahead { 2 } else { 1 }
    is_keeping_one = is_nap_ahead and night.peeks_left() == 1
    if (wishes[night.leg()] and not is_keeping_one) or night.peeks_left() >= chances {
      night.peek()
    }

    if is_sure_of_our_street(night) { night.settle() }
    night.advance(7000 - lateness)
  }

  expect night.outcome() == :carried
}

fn skipped_to(level: Level, town: Int, now: u32) -> Int? {
  night = played_until(plan_ride(level, town), now, [])
  if night.can_skip() { night.now + night.time_to_skip() } else { none }
}

// On the first ride, our street begins at 28 seconds. On the second, she sleeps from 20 until 30.
test skipped_to {
  :grandma, 2, 0         => 7000
  :grandma, 2, 1000      => 7000
  :grandma, 2, 6999      => 7000
  :grandma, 2, 7000      => 14_000
  :grandma, 2, 27_999    => 28_000
  :grandma, 2, 28_000    => 33_001
  :grandma, 2, 33_000    => 33_001
  :grandma, 2, 33_001    => none
  :grandma, 2, 35_000    => none
  :fireworks, 11, 13_999 => 14_000
  :fireworks, 11, 17_000 => 20_000
  :fireworks, 11, 19_999 => 20_000
  :fireworks, 11, 20_000 => 30_000
  :fireworks, 11, 21_000 => 30_000
  :fireworks, 11, 29_999 => 30_000
  :fireworks, 11, 30_000 => 35_000
}

test "she can't skip once she has settled, even in her sleep" {
  var night = sleepy_night(15_000)
  night.settle()
  night.advance(each(0, 6000))
  expect not night.can_skip()
}

// She has felt a turn, nodded off, woken or heard the gravel.
fn has_news(before: Night, after: Night) -> Bool {
  (after.leg() != before.leg() and not after.is_asleep())
    or after.is_asleep() != before.is_asleep()
    or after.is_on_gravel()
}

test "each skip is the same as waiting, a frame at a time, until she notices something" (
  level: Level,
  seed: u16,
  wishes: [Bool; 11],
) {
  var night = Night(plan_ride(level, seed))
  while night.can_skip() {
    if wishes[night.leg()] {
      night.peek()
      night.draw(night.last_leg_awake(), night.ride.route[night.leg()])
    }

    // The gravel begins a millisecond after a whole second.
    var waited = copy night
    while not has_news(night, waited) {
      waited.advance(if waited.now % 1000 == 0 { 1 } else { 333 })
    }

    night.advance(night.time_to_skip())
    expect night == waited and not night.is_over()
  }
}
