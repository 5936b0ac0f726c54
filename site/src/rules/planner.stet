// Finds a ride for the night. This only proposes routes, and `Ride.of` decides which are fair.
import random { Rng }
import ./builder { build_town }
import ./grid { Lane, Turn }
import ./level { Level }
import ./nap { counts_before, counts_between }
import ./ride { Ride }
import ./route { turn_into }
import ./town { Town }

const tries_per_town = 40
const practice_length = 7

// Links depend on which of a seed's streams of random numbers each drive is drawn from.
const practice_stream = 5

fn stream_for(level: Level) -> Int {
  claim result != practice_stream

  if Int(level) < practice_stream { Int(level) } else { Int(level) + 1 }
}

// The same level and seed always give the same ride.
pub fn plan_ride(level: Level, seed: Int) -> Ride {
  var rng = random.stream(seed, stream_for(level))

  // The length is chosen first, or the ones that are easiest to find would become a safe guess.
  (length, nap) = choose_length_and_nap(level, edit rng)
  loop {
    town = build_town(level, edit rng)
    for _ in 0..tries_per_town {
      route = wander_home(town, length, edit rng) else continue
      ride = Ride.of(town, route, level.peeks, nap: nap) else continue
      if is_interesting(ride) { return ride }
    }
  }
}

// When she nods off says nothing about how far there is to go afterward.
fn choose_length_and_nap(level: Level, edit rng: Rng) -> (Int, Int?) {
  if level.length is :streets(shortest, longest) {
    return (shortest + rng.below(longest - shortest + 1), none)
  }

  before = counts_before[rng.below(counts_before.size)]
  between = counts_between[rng.below(counts_between.size)]

  // The other two are the slept street and ours.
  (before + between + 2, before)
}

// Works backward from our house, and gives up rather than use a street twice.
fn wander_home(town: Town, length: Int, edit rng: Rng) -> List<Lane>? {
  var route: List<Lane> = [try rng.choice(town.streets.keys().filter(lane => town.is_home(lane)))]
  while route.size < length {
    ways_in = Turn.all
      .map(turn => route[0].before(turn))
      .filter(lane => town.has(lane) and not route.any(used => used.shares_street_with(lane)))
    route.insert(0, try rng.choice(ways_in))
  }

  route
}

// A good ride passes a landmark and takes some turns, and its first street doesn't give it away.
fn is_interesting(ride: Ride) -> Bool {
  on_the_way = ride.route[..ride.route.size - 1]
  turns = List.filled_by(on_the_way.size, leg => turn_into(on_the_way, leg))
  on_the_way.any(lane => ride.town.streets.get(lane)?.has_landmark() else false)
    and turns.count(turn => turn != :straight) >= 2
    and ride.possible_lanes([true]).size >= 2
}

// Another way home through the same town, to watch before the ride. It's drawn from other random
// numbers and always has the same length, so it's no hint about the real one.
pub fn plan_practice(town: Town, seed: Int) -> Ride? {
  var rng = random.stream(seed, practice_stream)
  for _ in 0..10 * tries_per_town {
    route = wander_home(town, practice_length, edit rng) else continue
    if Ride.of(town, route, practice_length - 2) is some(ride) { return ride }
  }

  none
}
