import ./level { Level }
import ./planner { plan_ride }
import ./ride { Ride }
import ./sample { peeks_on, sleepy_ride }

test "the sleepy sample goes the way that its tests suppose" {
  expect sleepy_ride().route == [
    Lane(0, 1, :south), Lane(0, 2, :east), Lane(1, 2, :north), Lane(1, 1, :west),
    Lane(0, 1, :north), Lane(0, 0, :east), Lane(1, 0, :south), Lane(1, 1, :east),
    Lane(2, 1, :south),
  ]
}

test "she misses the turns into and out of the slept street" {
  clues = sleepy_ride().clues([false; 6])
  expect clues.map(it => it.turn) == [none, Turn.left, :left, none, none, :right]
  expect clues.map(it => it.is_slept) == [false, false, false, true, false, false]
}

fn counts_after_peeks(streets: List<Int>) -> List<Int> {
  ride = sleepy_ride()
  List.filled_by(9, leg => ride.possible_lanes(peeks_on(streets, leg + 1)).size)
}

test "the places that fit spread during the nap" {
  expect counts_after_peeks([1, 2, 3]) == [2, 1, 1, 3, 6, 2, 2, 2, 2]
  expect counts_after_peeks([]) == [54, 32, 26, 36, 45, 26, 22, 11, 8]
  expect counts_after_peeks([1])[4] == 8 and counts_after_peeks([1, 5])[4] == 1

  last = sleepy_ride().possible_lanes(peeks_on([1, 2, 3], 9))
  expect last.has(Lane(2, 1, :south)) and last.has(Lane(2, 3, :west))
}

test "a nap is refused if the turns alone would make up for it" {
  (ride, nap) = (sleepy_ride(), each(2, 4))
  expect is_well_placed(ride.route, nap) and not nap_matters(ride.town, ride.route, nap)
  expect Ride.of(ride.town, ride.route, 3, nap: nap) is none
}

test "a nap is refused if three peeks, with one after it, could leave two places" {
  ride = plan_ride(:film, 46)
  expect places_on(ride, 2, [0, 1, 3], 3).sorted_by(it => it.from.x)
    == [Lane(1, 2, :east), Lane(2, 3, :east)]
  expect not is_telling_after(ride.town, ride.route, 2, 3)
  expect Ride.of(ride.town, ride.route, 3, nap: 2) is none
}

// A plain version, which drives every path that could be the car's, and lists where they end. It
// begins on leg `first`, in any of the `starts`.
fn ends_of(
  ride: Ride,
  nap: Int,
  peeks: [Int],
  starts: [Lane],
  first: Int,
  last: Int,
) -> List<Lane> {
  var cars = starts.map(it => it)
  for leg in first..=last {
    if leg > first {
      turns = Turn.all.filter(turn => {
        leg == nap or leg == nap + 1 or ride.route[leg - 1].after(turn) == ride.route[leg]
      })

      cars = cars.flat_map(car => turns.map(turn => car.after(turn)))
    }

    cars.retain(car => ride.town.has(car))
    if peeks.has(leg) {
      cars.retain(car => ride.town.glimpse(car) == ride.town.glimpse(ride.route[leg]))
    }
  }

  cars
}

fn distinct(lanes: [Lane]) -> List<Lane> { Map.of(lanes, lane => (lane, true)).keys() }

fn places_on(ride: Ride, nap: Int, peeks: [Int], leg: Int) -> List<Lane> {
  distinct(ends_of(ride, nap, peeks, ride.town.streets.keys(), 0, leg))
}

// The rules for a sleepy ride, tried for every way of spending three peeks.
fn is_plainly_fair(ride: Ride, nap: Int) -> Bool {
  ours = ride.route.size - 1
  if not (2 <= nap <= 4 and 2 <= ours - nap - 1 <= 5) { return false }
  if distinct(ends_of(ride, nap, [], [ride.route[nap - 1]], nap - 1, ours)).size < 2 {
    return false
  }

  for last in nap + 1..=ours {
    for second in 0..last {
      for first in 0..second {
        if first == nap or second == nap { continue }
        if places_on(ride, nap, [first, second, last], last) != [ride.route[last]] { return false }
      }
    }
  }

  true
}

test "97 paths lead to the 45 places where she could wake" {
  ride = sleepy_ride()
  expect ends_of(ride, 3, [], ride.town.streets.keys(), 0, 4).size == 97
}

test "a nap is used just when the plain version finds it fair" (seed: u16) {
  ride = plan_ride(each(Level.film, Level.wedding), seed)
  for nap in -1..=ride.route.size {
    expect (Ride.of(ride.town, ride.route, 3, nap: nap) is not none) == is_plainly_fair(ride, nap)
  }
}

const sleepy_levels = [Level.fireworks, Level.auntie, Level.ferry]

test "in towns 0 to 199 of each sleepy night, the plain version finds every ride fair" {
  set_time_limit(120s)
  level = each(sleepy_levels)
  for seed in 0..200 {
    ride = plan_ride(level, seed)
    expect ride.nap is some(nap) and is_plainly_fair(ride, nap)
  }
}

test "no number of streets between the nap and ours is a safe guess" {
  level = each(sleepy_levels)
  rides = List.filled_by(200, seed => plan_ride(level, seed))
  for between in 2..=5 {
    expect 30 <= rides.count(ride => ride.nap == ride.route.size - 2 - between) <= 70
  }
}
