// Working out where the car could be. Nothing here is told where it really is.
import ./grid { Lane, Turn }
import ./town { Glimpse, Town }

// What she knows about one leg of the ride: the turn that led into it if she felt that, and what
// she saw if she peeked. She wakes up during the first leg, so she has missed its turn.
pub data Clue { turn: Turn?, glimpse: Glimpse?, is_slept: Bool = false }

// Whether a car could go from one lane into the other, for all that she felt.
pub spec fn leads_to(from: Lane, to: Lane, felt: Turn?) -> Bool {
  match felt {
    some(turn) => to == from.after(turn)
    none => to == from.after(:left) or to == from.after(:straight) or to == from.after(:right)
  }
}

// The turns that the car may have taken. One that she missed could have been any.
pub fn turns_like(felt: Turn?) -> List<Turn> {
  claim every turn: Turn { result.has(turn) == (felt is none or felt == turn) }

  if felt is some(turn) { [turn] } else { [:left, :straight, :right] }
}

// Whether a car that drove these lanes would have stayed on the streets, and felt and looked the
// same to her.
pub spec fn explains(town: Town, path: [Lane], clues: [Clue]) -> Bool {
  path.size == clues.size and every leg in 0..clues.size {
    fits(town, path[leg], clues[leg])
      and (leg == 0 or leads_to(path[leg - 1], path[leg], clues[leg].turn))
  }
}

pub fn fits(town: Town, lane: Lane, clue: Clue) -> Bool {
  town.has(lane) and (clue.glimpse is none or clue.glimpse == town.glimpse(lane))
}

fn ways_on(from: Lane, felt: Turn?) -> List<Lane> {
  claim every to: Lane { result.has(to) == leads_to(from, to, felt) }
  claim result.all_distinct(it => it)

  turns_like(felt).map(turn => from.after(turn))
}

// Where cars in these lanes could be on the next leg, which gave this clue.
fn lanes_after(town: Town, lanes: [Lane], clue: Clue) -> List<Lane> {
  claim every lane: Lane {
    result.has(lane)
      == (fits(town, lane, clue) and any from in lanes { leads_to(from, lane, clue.turn) })
  }

  // A place that's reached in two ways counts once.
  claim result.all_distinct(it => it)

  var reached = List<Lane>()
  for from in lanes {
    reached += ways_on(from, clue.turn)
      .filter(lane => fits(town, lane, clue) and not reached.has(lane))
  }

  reached
}

// Where a car could be on the leg of the last clue, if it was in one of these lanes on the first.
pub fn lanes_from(town: Town, starts: [Lane], clues: [Clue]) -> List<Lane> {
  require clues.size > 0
  claim every path: List<Lane> {
    if explains(town, path, clues) and starts.has(path[0]) { result.has(path[clues.size - 1]) }
  }

  claim every lane in result { is_reached(lane, town, starts, clues) }
  claim if starts.all_distinct(it => it) { result.all_distinct(it => it) }

  var lanes = starts.filter(lane => fits(town, lane, clues[0]))
  for leg in 1..clues.size {
    invariant every path: List<Lane> {
      if explains(town, path, clues) and starts.has(path[0]) { lanes.has(path[leg - 1]) }
    }

    invariant every lane in lanes { is_reached(lane, town, starts, clues[..leg]) }

    next = lanes_after(town, lanes, clues[leg])
    prove every lane in next { is_reached(lane, town, starts, clues[..leg + 1]) } by {
      if lanes.first_where(it => leads_to(it, lane, clues[leg].turn)) is some(from) {
        path_goes_on(from, lane, town, starts, clues, leg)
      }
    }

    lanes = next
  }

  lanes
}

pub spec fn is_reached(lane: Lane, town: Town, starts: [Lane], clues: [Clue]) -> Bool {
  clues.size > 0 and any path: List<Lane> {
    explains(town, path, clues) and starts.has(path[0]) and path[clues.size - 1] == lane
  }
}

proof fn path_reaches(path: [Lane], town: Town, starts: [Lane], clues: [Clue]) {
  require 0 < clues.size <= Size.max_items() and explains(town, path, clues) and starts.has(path[0])
  claim is_reached(path[clues.size - 1], town, starts, clues)
}

proof fn path_goes_on(from: Lane, lane: Lane, town: Town, starts: [Lane], clues: [Clue], leg: Int) {
  require 0 < leg < clues.size <= Size.max_items() and is_reached(from, town, starts, clues[..leg])
  require leads_to(from, lane, clues[leg].turn) and fits(town, lane, clues[leg])
  claim is_reached(lane, town, starts, clues[..leg + 1])

  prove every path: List<Lane> {
    if explains(town, path, clues[..leg]) and starts.has(path[0]) and path[leg - 1] == from {
      is_reached(lane, town, starts, clues[..leg + 1])
    }
  } by {
    path_reaches(path + [lane], town, starts, clues[..leg + 1])
  }
}

// Every lane that the car could be in, on the leg of the last clue.
pub fn possible_lanes(town: Town, clues: [Clue]) -> List<Lane> {
  require clues.size > 0

  // It leaves out no place that the clues allow.
  claim every path: List<Lane> {
    if explains(town, path, clues) { result.has(path[clues.size - 1]) }
  }

  // It keeps none that they rule out.
  claim every lane in result {
    any path: List<Lane> { explains(town, path, clues) and lane == path[clues.size - 1] }
  }

  // No place is counted twice.
  claim result.all_distinct(it => it)

  lanes_from(town, town.streets.keys(), clues)
}
