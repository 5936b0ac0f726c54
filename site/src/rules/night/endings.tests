import ../clues { possible_lanes }
import ../level { Level }
import ../planner { plan_ride }
import ../sample { small_ride }

// The small ride has five legs, so the car stops after 35 seconds.
fn settled_after(time: u32) -> Night {
  var night = Night(small_ride())
  night.advance(time)
  night.settle()
  night.advance(60_000)
  night
}

test "she has to settle between eight seconds and two seconds before the car stops" {
  expect settled_after(26_999).outcome() == :giggled
  expect settled_after(27_000).outcome() == :carried
  expect settled_after(33_000).outcome() == :carried
  expect settled_after(33_001).outcome() == :too_late
  expect settled_after(35_000).outcome() == :wide_awake
}

fn first_night_ending(town: Int, peek_at: u32?, settle_at: u32) -> (Outcome?, Int) {
  var night = Night(plan_ride(:grandma, town))
  if peek_at is some(time) {
    night.advance(time)
    night.peek()
  }

  night.advance(settle_at - u32(night.now))
  night.settle()
  night.advance(60_000)
  (night.outcome(), night.now)
}

// In town 2, our street begins at 28 seconds and the car stops at 35. In town 0 it stops at 42.
test first_night_ending {
  2, none, 26_500   => (:giggled, 34_500)
  2, none, 27_000   => (:carried, 35_000)
  2, none, 32_500   => (:carried, 35_000)
  2, none, 33_000   => (:carried, 35_000)
  0, none, 32_500   => (:giggled, 40_500)
  2, 27_999, 29_000 => (:carried, 35_000)
  2, 28_000, 28_000 => (:caught, 35_000)
  2, 29_000, 34_000 => (:caught, 35_000)
  2, 34_999, 35_000 => (:caught, 35_000)
}

test "a giggle ends the night where it happens" {
  night = settled_after(1000)
  expect night.now == 9000 and night.leg() == 1
}

test "settling shuts her eyes for good, and can't be done again" {
  var night = Night(small_ride())
  night.peek()
  night.settle()
  expect not night.is_peeking()
  night.advance(7000)
  night.peek()
  night.settle()
  expect night.peeked == [true, false] and night.settled_at == 0
}

// She knows the map and her clues, and nothing else about the ride.
fn is_sure_of_our_street(night: Night) -> Bool {
  town = night.ride.town
  possible_lanes(town, night.clues()).all(lane => town.is_home(lane))
}

type Delay = u32 where it <= 5000

test "a child who spends her peeks anywhere safe, and settles once she's sure, is carried in" (
  level: Level,
  seed: u16,
  wishes: [Bool; 11],
  delay: Delay,
) {
  var night = Night(plan_ride(level, seed))
  while not night.is_over() {
    // She's asleep for the first two seconds of the street where she wakes from a nap.
    lateness = if night.ride.nap == night.leg() - 1 { max(delay, 2000) } else { delay }
    night.advance(lateness)
    is_nap_ahead = level.has_nap() and not night.has_woken()
    chances = night.ride.route.size - night.leg() - if is_nap_ahead { 2 } else { 1 }
    is_keeping_one = is_nap_ahead and night.peeks_left() == 1
    if (wishes[night.leg()] and not is_keeping_one) or night.peeks_left() >= chances {
      night.peek()
    }

    if is_sure_of_our_street(night) { night.settle() }
    night.advance(7000 - lateness)
  }

  expect night.outcome() == :carried
}
