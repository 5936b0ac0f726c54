// The way home. A Ride can only be made from a route that she has a fair chance of working out.
import ./clues { Clue, leads_to, possible_lanes }
import ./grid { Lane, Turn }
import ./route { is_telling, leads_home, turn_into }
import ./town { Town }

pub type Ride { pub readonly town: Town, pub readonly route: List<Lane>, pub readonly peeks: Int }
  // There's time to spend every peek, and a whole street more, before the turn into ours.
  claim 1 <= @peeks and @peeks + 2 <= @route.size
  claim leads_home(@town, @route)
  claim is_telling(@town, @route, @peeks)

pub fn Ride.of(town: Town, take route: List<Lane>, peeks: Int) -> Ride? {
  // A fair route is never refused, and the ride is the one that was asked for.
  claim (result is not none)
    == (1 <= peeks <= (old route).size - 2
      and leads_home(town, old route)
      and is_telling(town, old route, peeks))
  claim if result is some(ride) {
    identical(ride.town, town) and ride.route == old route and ride.peeks == peeks
  }

  if not (1 <= peeks <= route.size - 2) { return none }
  if not leads_home(town, route) or not is_telling(town, route, peeks) { return none }
  Ride { town, route, peeks }
}

// The turn into this leg, unless she missed it.
pub fn Ride.felt_turn(self, leg: Int) -> Turn? {
  require 0 <= leg < @route.size

  if leg == 0 { none } else { turn_into(@route, leg) }
}

// Whether these are the clues that she gets from the ride, if she peeks on those legs.
pub spec fn Ride.gives(self, peeked: [Bool], clues: [Clue]) -> Bool {
  clues.size == peeked.size <= @route.size and every leg in 0..clues.size {
    clues[leg].turn == @felt_turn(leg)
      and clues[leg].glimpse == if peeked[leg] { @town.glimpse(@route[leg]) } else { none }
  }
}

// What she knows so far. `peeked` has an item for each leg that has begun, which says if she
// peeked.
pub fn Ride.clues(self, peeked: [Bool]) -> List<Clue> {
  require peeked.size <= @route.size
  claim @gives(peeked, result)

  List.filled_by(peeked.size, leg => Clue {
    turn: @felt_turn(leg),
    glimpse: if peeked[leg] { @town.glimpse(@route[leg]) } else { none },
  })
}

// Whether a car that drove these lanes would have stayed on the streets, taken the turns that she
// felt, and shown her the same wherever she peeked.
spec fn Ride.is_mistakable_for(self, path: [Lane], peeked: [Bool]) -> Bool {
  path.size == peeked.size <= @route.size and every leg in 0..peeked.size {
    @town.has(path[leg])
      and (leg == 0 or leads_to(path[leg - 1], path[leg], @felt_turn(leg)))
      and (not peeked[leg] or @town.glimpse(path[leg]) == @town.glimpse(@route[leg]))
  }
}

// Whether these lanes are where all such cars have got to, with each listed once.
pub spec fn Ride.leaves_just(self, lanes: [Lane], peeked: [Bool]) -> Bool {
  1 <= peeked.size <= @route.size and lanes.all_distinct(it => it) and every lane: Lane {
    lanes.has(lane) == any path: List<Lane> {
      @is_mistakable_for(path, peeked) and lane == path[peeked.size - 1]
    }
  }
}

// Every lane that the car could be in, for all that she knows.
pub fn Ride.possible_lanes(self, peeked: [Bool]) -> List<Lane> {
  require 1 <= peeked.size <= @route.size
  spec actual = @route[peeked.size - 1]

  claim @leaves_just(result, peeked)

  // The car's actual position is never ruled out.
  claim result.has(actual)

  // Once she has spent her peeks, on any legs at all, no other position is left.
  claim if peeked.count(it => it) >= @peeks {
    every lane in result { lane == actual }
  }

  possible_lanes(@town, @clues(peeked))
}
