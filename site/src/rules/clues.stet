// Working out where the car could be. Nothing here is told where it really is.
import ./grid { Lane, Turn }
import ./town { Glimpse, Town }

// What she knows about one leg of the ride: the turn that led into it, and what she saw if she
// peeked. She wakes up during the first leg, so its turn means nothing.
pub data Clue { turn: Turn, glimpse: Glimpse? }

// The lane that a car would be in on this leg, if it had been in `start` on the first.
pub spec fn lane_on(leg: Int, start: Lane, clues: [Clue]) -> Lane {
  require 0 <= leg < clues.size
  decreases leg

  if leg == 0 { start } else { lane_on(leg - 1, start, clues).after(clues[leg].turn) }
}

// Whether a car that began in `start` would have stayed on the streets, and shown her the same.
pub spec fn explains(town: Town, start: Lane, clues: [Clue]) -> Bool {
  every leg in 0..clues.size { fits(town, lane_on(leg, start, clues), clues[leg]) }
}

pub fn fits(town: Town, lane: Lane, clue: Clue) -> Bool {
  town.has(lane) and (clue.glimpse is none or clue.glimpse == town.glimpse(lane))
}

// Drives from `start`, and returns the last lane, or none if a clue doesn't fit on the way.
fn follow(town: Town, start: Lane, clues: [Clue]) -> Lane? {
  require clues.size > 0
  claim (result is not none) == explains(town, start, clues)
  claim result is none or result == lane_on(clues.size - 1, start, clues)

  var lane = start
  for leg, clue in clues {
    invariant lane == lane_on(max(leg - 1, 0), start, clues)

    if leg > 0 { lane = lane.after(clue.turn) }
    if not fits(town, lane, clue) { return none }
  }

  lane
}

// Every lane that the car could be in, on the leg of the last clue.
pub fn possible_lanes(town: Town, clues: [Clue]) -> List<Lane> {
  require clues.size > 0

  // It leaves out no place that the clues allow.
  claim every start, _ in town.streets {
    if explains(town, start, clues) { result.has(lane_on(clues.size - 1, start, clues)) }
  }

  // It keeps none that they rule out.
  claim every lane in result {
    any start: Lane {
      explains(town, start, clues) and lane == lane_on(clues.size - 1, start, clues)
    }
  }

  // No place is counted twice.
  claim result.all_distinct(it => it)

  var lanes = List<Lane>()
  for start, _ in town.streets {
    invariant every other: Lane {
      if _rest.has(other) { not lanes.has(lane_on(clues.size - 1, other, clues)) }
    }

    proof cars_never_merge(clues.size - 1, start, clues)
    if follow(town, start, clues) is some(lane) { lanes.push(lane) }
  }

  lanes
}

// Cars that start in different lanes and take the same turns are never in the same lane.
proof fn cars_never_merge(leg: Int, start: Lane, clues: [Clue]) {
  require 0 <= leg < clues.size
  claim every other: Lane {
    other == start or lane_on(leg, other, clues) != lane_on(leg, start, clues)
  }

  if leg > 0 { cars_never_merge(leg - 1, start, clues) }
}
