// What makes a route fit to be used. A route lists the lane that the car drives on each leg.
import ./grid { Lane, Turn }
import ./town { Town }

// The turn that leads into this leg. There's none before the first, which counts as straight on.
pub fn turn_into(route: [Lane], leg: Int) -> Turn {
  require 0 <= leg < route.size

  if leg == 0 { return :straight }
  if route[leg] == route[leg - 1].after(:left) { return :left }
  if route[leg] == route[leg - 1].after(:right) { :right } else { :straight }
}

// The turn into this leg, unless she missed it. She misses the one before she first wakes, and
// those into and out of the leg that she sleeps through.
pub fn felt_turn(route: [Lane], nap: Int?, leg: Int) -> Turn? {
  require 0 <= leg < route.size

  if leg == 0 or nap == leg or nap == leg - 1 { none } else { turn_into(route, leg) }
}

// Whether the route keeps to the streets, never jumps, and ends the first time that it's on ours.
pub fn leads_home(town: Town, route: [Lane]) -> Bool {
  claim result == every leg in 0..route.size {
    town.has(route[leg])
      and town.is_home(route[leg]) == (leg == route.size - 1)
      and (leg == 0 or route[leg] == route[leg - 1].after(turn_into(route, leg)))
  }

  for leg, lane in route {
    if not town.has(lane) or town.is_home(lane) != (leg == route.size - 1) { return false }
    if leg > 0 and lane != route[leg - 1].after(turn_into(route, leg)) { return false }
  }

  true
}

// A rival is a car that takes the route's turns from some other start. This is its lane on a leg.
pub spec fn rival_on(leg: Int, start: Lane, route: [Lane]) -> Lane {
  require 0 <= leg < route.size
  decreases leg

  if leg == 0 { start } else { rival_on(leg - 1, start, route).after(turn_into(route, leg)) }
}

// On how many of the first `legs` legs a peek would look the same from the rival as from our car.
pub spec fn lookalikes(legs: Int, town: Town, start: Lane, route: [Lane]) -> Int {
  require 0 <= legs <= route.size
  decreases legs

  if legs == 0 { return 0 }
  is_alike = town.glimpse(rival_on(legs - 1, start, route)) == town.glimpse(route[legs - 1])
  lookalikes(legs - 1, town, start, route) + if is_alike { 1 } else { 0 }
}

fn count_lookalikes(town: Town, start: Lane, route: [Lane]) -> Int {
  claim result == lookalikes(route.size, town, start, route)

  var rival = start, count = 0
  for leg, lane in route {
    invariant leg == 0 and rival == start or leg > 0 and rival == rival_on(leg - 1, start, route)

    // The count so far is the spec's, for the legs that are done.
    invariant count == lookalikes(leg, town, start, route)

    if leg > 0 { rival = rival.after(turn_into(route, leg)) }
    if town.glimpse(rival) == town.glimpse(lane) { count += 1 }
  }

  count
}

// Whether every rival looks right on fewer legs than she has peeks. If so, none of them can fool
// all of her peeks, whichever legs she spends them on.
pub fn is_telling(town: Town, route: [Lane], peeks: Int) -> Bool {
  require route.size > 0
  claim result == every start, _ in town.streets {
    start == route[0] or lookalikes(route.size, town, start, route) < peeks
  }

  town.streets.all((start, _) => start == route[0] or count_lookalikes(town, start, route) < peeks)
}
