// The way home. A Ride can only be made from a route that she has a fair chance of working out.
import ./clues { Clue, explains, lane_on, possible_lanes }
import ./grid { Lane }
import ./route { is_telling, leads_home, lookalikes, rival_on, turn_into }
import ./town { Town }

pub type Ride { pub readonly town: Town, pub readonly route: List<Lane>, pub readonly peeks: Int }
  // There's time to spend every peek, and a whole street more, before the turn into ours.
  claim 1 <= @peeks and @peeks + 2 <= @route.size
  claim leads_home(@town, @route)
  claim is_telling(@town, @route, @peeks)

pub fn Ride.of(town: Town, take route: List<Lane>, peeks: Int) -> Ride? {
  // A fair route is never refused, and the ride is the one that was asked for.
  claim (result is not none)
    == (1 <= peeks <= (old route).size - 2
      and leads_home(town, old route)
      and is_telling(town, old route, peeks))
  claim if result is some(ride) {
    identical(ride.town, town) and ride.route == old route and ride.peeks == peeks
  }

  if not (1 <= peeks <= route.size - 2) { return none }
  if not leads_home(town, route) or not is_telling(town, route, peeks) { return none }
  Ride { town, route, peeks }
}

// Whether these are the clues that she gets from the ride, if she peeks on those legs.
pub spec fn Ride.gives(self, peeked: [Bool], clues: [Clue]) -> Bool {
  clues.size == peeked.size <= @route.size and every leg in 0..clues.size {
    clues[leg].turn == turn_into(@route, leg)
      and clues[leg].glimpse == if peeked[leg] { @town.glimpse(@route[leg]) } else { none }
  }
}

// What she knows so far. `peeked` has an item for each leg that has begun, which says if she
// peeked.
pub fn Ride.clues(self, peeked: [Bool]) -> List<Clue> {
  require peeked.size <= @route.size
  claim @gives(peeked, result)

  List.filled_by(peeked.size, leg => Clue {
    turn: turn_into(@route, leg),
    glimpse: if peeked[leg] { @town.glimpse(@route[leg]) } else { none },
  })
}

// Whether a car that began in `start` and took our turns would have stayed on the streets, and
// shown her the same wherever she peeked.
spec fn Ride.is_mistakable_for(self, start: Lane, peeked: [Bool]) -> Bool {
  peeked.size <= @route.size and every leg in 0..peeked.size {
    @town.has(rival_on(leg, start, @route))
      and (not peeked[leg]
        or @town.glimpse(rival_on(leg, start, @route)) == @town.glimpse(@route[leg]))
  }
}

// Whether these lanes are where all such cars have got to, with each listed once.
pub spec fn Ride.leaves_just(self, lanes: [Lane], peeked: [Bool]) -> Bool {
  1 <= peeked.size <= @route.size and lanes.all_distinct(it => it) and every lane: Lane {
    lanes.has(lane) == any start: Lane {
      @is_mistakable_for(start, peeked) and lane == rival_on(peeked.size - 1, start, @route)
    }
  }
}

// Every lane that the car could be in, for all that she knows.
pub fn Ride.possible_lanes(self, peeked: [Bool]) -> List<Lane> {
  require 1 <= peeked.size <= @route.size
  spec actual = @route[peeked.size - 1]

  claim @leaves_just(result, peeked)

  // The car's actual position is never ruled out.
  claim result.has(actual)

  // Once she has spent her peeks, on any legs at all, no other position is left.
  claim if peeked.count(it => it) >= @peeks {
    every lane in result { lane == actual }
  }

  clues = @clues(peeked)
  proof true_start_explains(self, peeked, clues)
  prove every start: Lane {
    if peeked.count(it => it) >= @peeks and explains(@town, start, clues) { start == @route[0] }
  } by {
    rival_is_caught(self, peeked, clues, start)
  }

  prove every start: Lane {
    explains(@town, start, clues) == @is_mistakable_for(start, peeked)
      and lane_on(clues.size - 1, start, clues) == rival_on(clues.size - 1, start, @route)
      and (if explains(@town, start, clues) { @town.has(start) })
  } by {
    clues_follow_rival(self, peeked, clues, start)
  }

  possible_lanes(@town, clues)
}

proof fn true_start_explains(ride: Ride, peeked: [Bool], clues: [Clue]) {
  require ride.gives(peeked, clues)
  claim every leg in 0..clues.size { lane_on(leg, ride.route[0], clues) == ride.route[leg] }
  claim explains(ride.town, ride.route[0], clues)
}

proof fn clues_follow_rival(ride: Ride, peeked: [Bool], clues: [Clue], start: Lane) {
  require ride.gives(peeked, clues)
  claim every leg in 0..clues.size {
    lane_on(leg, start, clues) == rival_on(leg, start, ride.route)
  }
}

// A start that explains the clues looks right on every leg where she peeked. That's more legs than
// a rival is allowed.
proof fn rival_is_caught(ride: Ride, peeked: [Bool], clues: [Clue], start: Lane) {
  require ride.gives(peeked, clues) and explains(ride.town, start, clues)
  require peeked.count(it => it) >= ride.peeks
  claim start == ride.route[0]

  clues_follow_rival(ride, peeked, clues, start)
  prove every legs in 0..=peeked.size {
    peeked[..legs].count(it => it) <= lookalikes(legs, ride.town, start, ride.route)
  }

  prove every legs in peeked.size..=ride.route.size {
    ride.peeks <= lookalikes(legs, ride.town, start, ride.route)
  }
}
