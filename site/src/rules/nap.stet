// What makes a sleepy ride fit to be used. `nap` is the leg that she sleeps through.
import ./clues { Clue, explains, lanes_from, leads_to, turns_like }
import ./grid { Lane, Turn }
import ./route { felt_turn }
import ./town { Town }

// How many streets come before the slept one, and how many between it and ours.
pub const counts_before: List<Int> = [2, 3, 4]
pub const counts_between: List<Int> = [2, 3, 4, 5]

pub fn is_well_placed(route: [Lane], nap: Int) -> Bool {
  claim result == (2 <= nap <= 4 and 2 <= route.size - nap - 2 <= 5)

  counts_before.has(nap) and counts_between.has(route.size - nap - 2)
}

// Whether a car that drove these lanes would have stayed on the streets, and taken the turns that
// she felt.
pub spec fn feels_alike(path: [Lane], town: Town, route: [Lane], nap: Int?) -> Bool {
  path.size <= route.size and every leg in 0..path.size {
    town.has(path[leg])
      and (leg == 0 or leads_to(path[leg - 1], path[leg], felt_turn(route, nap, leg)))
  }
}

// On how many of the first `legs` legs a peek would look the same from that car as from ours.
pub spec fn peeks_fooled(legs: Int, path: [Lane], town: Town, route: [Lane], nap: Int) -> Int {
  require 0 <= legs <= path.size <= route.size
  claim result >= 0
  decreases legs

  if legs == 0 { return 0 }
  is_alike = legs - 1 != nap and town.glimpse(path[legs - 1]) == town.glimpse(route[legs - 1])
  peeks_fooled(legs - 1, path, town, route, nap) + if is_alike { 1 } else { 0 }
}

// Whether the turns alone would leave two places or more on our street, even if she knew where she
// nodded off.
pub fn nap_matters(town: Town, route: [Lane], nap: Int) -> Bool {
  require 0 < nap < route.size
  claim if result and feels_alike(route, town, route, nap) { has_stray(town, route, nap) }

  turns = List.filled_by(route.size - nap + 1, i => {
    Clue { turn: felt_turn(route, nap, nap - 1 + i), glimpse: none }
  })

  ends = lanes_from(town, [route[nap - 1]], turns)
  prove if ends.size >= 2 {
    ends[0] != ends[1] and ends.has(ends[0]) and ends.has(ends[1])
  }

  prove every detour: List<Lane> {
    if explains(town, detour, turns)
        and detour[0] == route[nap - 1]
        and detour[turns.size - 1] != route[route.size - 1]
        and feels_alike(route, town, route, nap) {
      has_stray(town, route, nap)
    }
  } by {
    stray_is_found(route[..nap - 1] + detour, town, route, nap)
  }

  ends.size >= 2
}

// Whether a car could be ours until she nods off, feel like it all the way, and end somewhere else.
pub spec fn has_stray(town: Town, route: [Lane], nap: Int) -> Bool {
  any path: List<Lane> { is_stray(path, town, route, nap) }
}

pub spec fn is_stray(path: [Lane], town: Town, route: [Lane], nap: Int) -> Bool {
  0 < nap < route.size == path.size
    and feels_alike(path, town, route, nap)
    and (every leg in 0..nap { path[leg] == route[leg] })
    and path[path.size - 1] != route[path.size - 1]
}

proof fn stray_is_found(path: [Lane], town: Town, route: [Lane], nap: Int) {
  require is_stray(path, town, route, nap)
  claim has_stray(town, route, nap)
}

// Whether a car could have got to this lane on this leg by the turns that she felt, and have looked
// the same as ours on as many streets as she has peeks. The slept street doesn't count.
fn could_fool(town: Town, route: [Lane], nap: Int, leg: Int, lane: Lane, peeks: Int) -> Bool {
  require 0 <= leg < route.size
  claim every path: List<Lane> {
    if feels_alike(path, town, route, nap) and path.get(leg) == lane {
      result or peeks_fooled(leg + 1, path, town, route, nap) < peeks
    }
  }

  decreases leg

  if not town.has(lane) { return false }
  is_alike = leg != nap and town.glimpse(lane) == town.glimpse(route[leg])
  unfooled = if is_alike and peeks > 0 { peeks - 1 } else { peeks }
  if leg == 0 { return unfooled <= 0 }
  turns_like(felt_turn(route, nap, leg)).any(turn => {
    could_fool(town, route, nap, leg - 1, lane.before(turn), unfooled)
  })
}

// Whether her last peek leaves just the car's own place, on any street after the nap, wherever she
// spent the others.
pub fn is_telling_after(town: Town, route: [Lane], nap: Int, peeks: Int) -> Bool {
  require 0 <= nap < route.size
  claim if result {
    every leg in nap + 1..route.size { is_telling_on(leg, town, route, nap, peeks) }
  }

  for leg in nap + 1..route.size {
    if has_rival_on(leg, town, route, nap, peeks) { return false }
  }

  true
}

// Whether a last peek on this leg rules out every car that's somewhere else.
pub spec fn is_telling_on(leg: Int, town: Town, route: [Lane], nap: Int, peeks: Int) -> Bool {
  every path: List<Lane> {
    if feels_alike(path, town, route, nap) and 0 <= leg < path.size and path[leg] != route[leg] {
      town.glimpse(path[leg]) != town.glimpse(route[leg])
        or peeks_fooled(leg + 1, path, town, route, nap) < peeks
    }
  }
}

fn has_rival_on(leg: Int, town: Town, route: [Lane], nap: Int, peeks: Int) -> Bool {
  require 0 <= leg < route.size
  claim result or is_telling_on(leg, town, route, nap, peeks)

  glimpse = town.glimpse(route[leg])
  town.streets.any((lane, _) => {
    lane != route[leg]
      and town.glimpse(lane) == glimpse
      and could_fool(town, route, nap, leg, lane, peeks)
  })
}
