// What makes a sleepy ride fit to be used. `nap` is the leg that she sleeps through.
import ./clues { Clue, lanes_after, turns_like }
import ./grid { Lane, Turn }
import ./route { felt_turn }
import ./town { Town }

// How many streets come before the slept one, and how many between it and ours.
pub const counts_before: List<Int> = [2, 3, 4]
pub const counts_between: List<Int> = [2, 3, 4, 5]

pub fn is_well_placed(route: [Lane], nap: Int) -> Bool {
  claim result == (2 <= nap <= 4 and 2 <= route.size - nap - 2 <= 5)

  counts_before.has(nap) and counts_between.has(route.size - nap - 2)
}

// Whether the turns alone would leave two places or more on our street, even if she knew where she
// nodded off.
pub fn nap_matters(town: Town, route: [Lane], nap: Int) -> Bool {
  require 0 < nap < route.size

  var lanes: List<Lane> = [route[nap - 1]]
  for leg in nap..route.size {
    lanes = lanes_after(town, lanes, Clue { turn: felt_turn(route, nap, leg), glimpse: none })
  }

  lanes.size >= 2
}

// Whether a car could have got to this lane on this leg by the turns that she felt, and have looked
// the same as ours on as many streets as she has peeks. The slept street doesn't count.
fn could_fool(town: Town, route: [Lane], nap: Int, leg: Int, lane: Lane, peeks: Int) -> Bool {
  require 0 <= leg < route.size
  decreases leg

  if not town.has(lane) { return false }
  is_alike = leg != nap and town.glimpse(lane) == town.glimpse(route[leg])
  unfooled = if is_alike and peeks > 0 { peeks - 1 } else { peeks }
  if leg == 0 { return unfooled <= 0 }
  turns_like(felt_turn(route, nap, leg)).any(turn => {
    could_fool(town, route, nap, leg - 1, lane.before(turn), unfooled)
  })
}

// Whether her last peek leaves just the car's own place, on any street after the nap, wherever she
// spent the others.
pub fn is_telling_after(town: Town, route: [Lane], nap: Int, peeks: Int) -> Bool {
  require 0 <= nap < route.size

  for leg in nap + 1..route.size {
    glimpse = town.glimpse(route[leg])
    for lane, _ in town.streets {
      is_rival = lane != route[leg] and town.glimpse(lane) == glimpse
      if is_rival and could_fool(town, route, nap, leg, lane, peeks) { return false }
    }
  }

  true
}
