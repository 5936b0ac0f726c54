import ./level { Level }
import ./planner { plan_ride }
import ./sample { sleepy_night, small_ride }

test "one peek at the second street of pines" {
  var night = Night(small_ride())
  night.advance(7000)
  night.peek()
  lessons = lessons_of(night)
  expect lessons.map(it => it.did_peek) == [false, true, false, false, false]
  expect lessons.map(it => (it.before.size, it.with_peek.size))
    == [(14, 2), (4, 1), (1, 1), (1, 1), (1, 1)]
  expect lessons[0].crossed_out().is_empty()
  expect lessons[1].crossed_out() == [Lane(1, 0, :west), Lane(1, 1, :east), Lane(1, 1, :west)]
}

test "no cross goes on a street that still fits in the other direction" {
  var night = Night(small_ride())
  night.peek()

  // Two of the seven streets have pines, and each of the other five gets a cross for each lane.
  expect lessons_of(night)[0].crossed_out().size == 10
}

fn doze_on_waking(now: u32, peeks: List<u32>) -> Doze {
  lessons_of(sleepy_night(now, peeks: peeks))[4].doze
}

test "the replay has the true turns, and knows whether she woke with a peek" {
  lessons = lessons_of(sleepy_night(63_000, peeks: [0, 7000, 14_000]))
  expect lessons.map(it => it.kept().size) == [2, 1, 1, 3, 6, 2, 2, 2, 2]
  expect lessons[2..6].map(it => (it.turn, it.doze))
    == [(Turn.left, Doze.awake), (:left, :slept), (:right, :woke(true)), (:right, :awake)]

  // She spends her last peek on waking, or the night ends before that.
  expect doze_on_waking(63_000, [0, 7000, 30_000]) == :woke(false)
  expect doze_on_waking(23_000, [0, 7000, 14_000]) == :woke(false)
}

// A plain version, which follows every car that she could be in. Two may be in one place.
fn moved_on(ride: Ride, cars: [Lane], leg: Int, did_peek: Bool) -> List<Lane> {
  is_missed = ride.nap == leg or ride.nap == leg - 1
  cars
    .flat_map(car => {
      if leg == 0 { return [car] }
      Turn.all
        .filter(turn => is_missed or ride.route[leg - 1].after(turn) == ride.route[leg])
        .map(turn => car.after(turn))
    })
    .filter(car => ride.town.has(car))
    .filter(car => not did_peek or ride.town.glimpse(car) == ride.town.glimpse(ride.route[leg]))
}

test "the replay agrees with the plain version, however she peeks" (
  level: Level,
  seed: u8,
  wishes: [Bool; 11],
) {
  var night = Night(plan_ride(level, seed))
  for wants_peek in wishes {
    night.advance(2000)
    if wants_peek { night.peek() }
    night.advance(5000)
  }

  var cars = night.ride.town.streets.keys()
  for leg, lesson in lessons_of(night) {
    cars = moved_on(night.ride, cars, leg, night.peeked[leg])
    expect lesson.kept() == Map.of(cars, car => (car, true)).keys()
  }
}
