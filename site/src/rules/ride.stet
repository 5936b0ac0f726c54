// The way home. A Ride can only be made from a route that she has a fair chance of working out.
import ./clues { Clue, explains, leads_to, possible_lanes }
import ./grid { Lane, Turn }
import ./nap {
  feels_alike, has_stray, is_stray, is_telling_after, is_telling_on, is_well_placed, nap_matters,
  peeks_fooled,
}
import ./route { felt_turn, is_telling, leads_home, lookalikes, rival_on }
import ./town { Town }

// `nap` is the leg that she sleeps through, if there is one.
pub type Ride {
  pub readonly town: Town,
  pub readonly route: List<Lane>,
  pub readonly peeks: Int,
  pub readonly nap: Int?,
}
  // There's time to spend every peek, and a whole street more, before the turn into ours.
  claim 1 <= @peeks and @peeks + (if @nap is none { 2 } else { 3 }) <= @route.size
  claim leads_home(@town, @route)
  claim if @nap is none { is_telling(@town, @route, @peeks) }
  claim if @nap is some(leg) { is_fair_nap(@town, @route, @peeks, leg) }

fn is_fair_nap(town: Town, route: [Lane], peeks: Int, nap: Int) -> Bool {
  is_well_placed(route, nap)
    and nap_matters(town, route, nap)
    and is_telling_after(town, route, nap, peeks)
}

pub fn Ride.of(town: Town, take route: List<Lane>, peeks: Int, nap: Int? = none) -> Ride? {
  // A fair route is never refused, and the ride is the one that was asked for.
  claim (result is not none)
    == (leads_home(town, old route) and match nap {
      none => 1 <= peeks <= (old route).size - 2 and is_telling(town, old route, peeks)
      some(leg) => 1 <= peeks <= (old route).size - 3 and is_fair_nap(town, old route, peeks, leg)
    })

  claim if result is some(ride) {
    identical(ride.town, town)
      and ride.route == old route
      and (ride.peeks, ride.nap) == (peeks, nap)
  }

  streets_awake = if nap is none { route.size } else { route.size - 1 }
  if not (1 <= peeks <= streets_awake - 2) or not leads_home(town, route) { return none }
  is_fair = match nap {
    none => is_telling(town, route, peeks)
    some(leg) => is_fair_nap(town, route, peeks, leg)
  }

  if is_fair { Ride { town, route, peeks, nap } } else { none }
}

pub fn Ride.felt_turn(self, leg: Int) -> Turn? {
  require 0 <= leg < @route.size

  felt_turn(@route, @nap, leg)
}

pub fn Ride.is_after_nap(self, leg: Int) -> Bool { @nap is some(slept) and leg > slept }

// Whether these are the clues that she gets from the ride, if she peeks on those legs.
pub spec fn Ride.gives(self, peeked: [Bool], clues: [Clue]) -> Bool {
  clues.size == peeked.size <= @route.size and every leg in 0..clues.size {
    clues[leg].turn == @felt_turn(leg)
      and clues[leg].is_slept == (@nap == leg)
      and clues[leg].glimpse == if peeked[leg] { @town.glimpse(@route[leg]) } else { none }
  }
}

// What she knows so far. `peeked` has an item for each leg that has begun, which says if she
// peeked.
pub fn Ride.clues(self, peeked: [Bool]) -> List<Clue> {
  require peeked.size <= @route.size
  claim @gives(peeked, result)

  List.filled_by(peeked.size, leg => Clue {
    turn: @felt_turn(leg),
    glimpse: if peeked[leg] { @town.glimpse(@route[leg]) } else { none },
    is_slept: @nap == leg,
  })
}

// Whether a car that drove these lanes would have stayed on the streets, taken the turns that she
// felt, and shown her the same wherever she peeked.
spec fn Ride.is_mistakable_for(self, path: [Lane], peeked: [Bool]) -> Bool {
  path.size == peeked.size <= @route.size and every leg in 0..peeked.size {
    @town.has(path[leg])
      and (leg == 0 or leads_to(path[leg - 1], path[leg], @felt_turn(leg)))
      and (not peeked[leg] or @town.glimpse(path[leg]) == @town.glimpse(@route[leg]))
  }
}

// Whether these lanes are where all such cars have got to, with each listed once.
pub spec fn Ride.leaves_just(self, lanes: [Lane], peeked: [Bool]) -> Bool {
  1 <= peeked.size <= @route.size and lanes.all_distinct(it => it) and every lane: Lane {
    lanes.has(lane) == any path: List<Lane> {
      @is_mistakable_for(path, peeked) and lane == path[peeked.size - 1]
    }
  }
}

// Every lane that the car could be in, for all that she knows.
pub fn Ride.possible_lanes(self, peeked: [Bool]) -> List<Lane> {
  require 1 <= peeked.size <= @route.size
  spec actual = @route[peeked.size - 1]

  claim @leaves_just(result, peeked)

  // The car's actual position is never ruled out.
  claim result.has(actual)

  // Once she has spent her peeks, on any legs at all, no other position is left. If there's a nap,
  // one of them has to come after it, and none can be on the street that she sleeps through.
  spec has_peeked_since = any leg, did_peek in peeked { did_peek and @is_after_nap(leg) }
  spec are_well_spent = if @nap is some(slept) { has_peeked_since and peeked.get(slept) != true }
  claim if peeked.count(it => it) >= @peeks and are_well_spent {
    every lane in result { lane == actual }
  }

  // A nap always matters: until she peeks again, she can't be sure where she is.
  claim if @is_after_nap(peeked.size - 1) and not has_peeked_since and @nap is some(slept) {
    peeked[slept] or any lane in result { lane != actual }
  }

  clues = @clues(peeked)
  prove every path: List<Lane> {
    explains(@town, path, clues) == @is_mistakable_for(path, peeked)
  }

  proof true_route_fits(self, peeked)
  prove every path: List<Lane> {
    if @is_mistakable_for(path, peeked) and peeked.count(it => it) >= @peeks and are_well_spent {
      path[peeked.size - 1] == actual
    }
  } by {
    if @nap is some(slept) {
      rival_is_caught_after_nap(self, peeked, path, slept, peeked.size - 1)
    } else {
      rival_is_caught(self, peeked, path)
    }
  }

  prove if @nap is some(slept)
      and slept < peeked.size - 1
      and not has_peeked_since
      and not peeked[slept] {
    @is_in_doubt(peeked)
  } by {
    nap_leaves_doubt(self, peeked, @nap else 0)
  }

  possible_lanes(@town, clues)
}

proof fn true_route_fits(ride: Ride, peeked: [Bool]) {
  require 1 <= peeked.size <= ride.route.size
  claim any path: List<Lane> {
    ride.is_mistakable_for(path, peeked) and path[peeked.size - 1] == ride.route[peeked.size - 1]
  }

  prove ride.is_mistakable_for(ride.route[..peeked.size], peeked)
}

// A car that explains the clues looks right on every leg where she peeked. That's more legs than a
// rival is allowed.
proof fn rival_is_caught(ride: Ride, peeked: [Bool], path: [Lane]) {
  require ride.nap is none and ride.is_mistakable_for(path, peeked)
  require peeked.count(it => it) >= ride.peeks
  claim every leg in 0..path.size { path[leg] == ride.route[leg] }

  start = path[0]
  prove every leg in 0..path.size { path[leg] == rival_on(leg, start, ride.route) }
  prove every legs in 0..=peeked.size {
    peeked[..legs].count(it => it) <= lookalikes(legs, ride.town, start, ride.route)
  }

  prove every legs in peeked.size..=ride.route.size {
    ride.peeks <= lookalikes(legs, ride.town, start, ride.route)
  }
}

// It's caught at her last peek, and from then on takes the same turns as ours.
proof fn rival_is_caught_after_nap(ride: Ride, peeked: [Bool], path: [Lane], slept: Int, leg: Int) {
  require ride.nap == slept and ride.is_mistakable_for(path, peeked)
  require slept < leg < peeked.size and not peeked[slept]
  require peeked[..leg + 1].count(it => it) >= ride.peeks
  require any later in slept + 1..=leg { peeked[later] }
  claim path[leg] == ride.route[leg]
  decreases leg

  if peeked[leg] {
    // It has fooled every one of her peeks, which only our car can do.
    prove every legs in 0..=peeked.size {
      peeked[..legs].count(it => it) <= peeks_fooled(legs, path, ride.town, ride.route, slept)
    }

    prove feels_alike(path, ride.town, ride.route, slept)
    prove is_telling_on(leg, ride.town, ride.route, slept, ride.peeks)
  } else {
    rival_is_caught_after_nap(ride, peeked, path, slept, leg - 1)
  }
}

spec fn Ride.is_in_doubt(self, peeked: [Bool]) -> Bool {
  peeked.size > 0 and any path: List<Lane> {
    @is_mistakable_for(path, peeked) and path[peeked.size - 1] != @route[peeked.size - 1]
  }
}

// A car that strays during the nap looks right wherever she peeked before it.
proof fn nap_leaves_doubt(ride: Ride, peeked: [Bool], slept: Int) {
  require ride.nap == slept and slept + 1 < peeked.size <= ride.route.size
  require every leg in slept..peeked.size { not peeked[leg] }
  claim ride.is_in_doubt(peeked)

  prove feels_alike(ride.route, ride.town, ride.route, slept)

  // There is such a car, since the nap matters.
  prove has_stray(ride.town, ride.route, slept)
  prove every path: List<Lane> {
    if is_stray(path, ride.town, ride.route, slept) { ride.is_in_doubt(peeked) }
  } by {
    last = peeked.size - 1
    prove every leg in last..path.size {
      path[last] != ride.route[last] or path[leg] == ride.route[leg]
    }

    prove ride.is_mistakable_for(path[..peeked.size], peeked)
  }
}

// The instructions tell her to peek on every street from the first until she's sure. On a sleepy
// night, that's the first street and then every one from waking. If she does, she's sure before the
// turn into our street, and stays sure.
pub proof fn instructions_leave_no_doubt(ride: Ride, peeked: [Bool]) {
  spec from = if ride.nap is some(slept) { slept + 1 } else { 0 }
  spec to = from + if ride.nap is none { ride.peeks } else { 2 }

  require ride.route.size - 1 <= peeked.size <= ride.route.size
  require if ride.nap is some(slept) { ride.peeks == 3 and peeked[0] and not peeked[slept] }
  require every leg in from..to { peeked[leg] or not ride.is_in_doubt(peeked[..leg + 1]) }

  claim to < ride.route.size
  claim every lane in ride.possible_lanes(peeked) { lane == ride.route[peeked.size - 1] }

  prove every leg in from..to { peeked[leg] or not ride.is_in_doubt(peeked) } by {
    if not peeked[leg] { sure_stays_sure(ride, peeked, leg) }
  }

  if every leg in from..to { peeked[leg] } {
    prove every end in from..=to {
      peeked[..end].count(it => it) >= end - from + peeked[..from].count(it => it)
    }

    prove peeked.count(it => it) >= ride.peeks
  }
}

// With no nap to come, she feels every turn.
proof fn sure_stays_sure(ride: Ride, peeked: [Bool], sure: Int) {
  require 0 <= sure < peeked.size <= ride.route.size
    and (ride.nap is none or ride.is_after_nap(sure))
  require not ride.is_in_doubt(peeked[..sure + 1])
  claim not ride.is_in_doubt(peeked)

  prove every path: List<Lane> {
    if ride.is_mistakable_for(path, peeked) { path[peeked.size - 1] == ride.route[peeked.size - 1] }
  } by {
    prove ride.is_mistakable_for(path[..sure + 1], peeked[..sure + 1])
    prove every leg in sure..peeked.size { path[leg] == ride.route[leg] }
  }
}
