// Her crayon line. She says where one leg was, and the turns that she felt draw the rest.
import ./clues { Clue, explains, fits, leads_to }
import ./grid { Heading, Lane, Turn }
import ./ride { Ride }
import ./town { Town }

pub data Guess { leg: Int, lane: Lane }

// If so, all of its part of her line is right, as `right_guess_draws_route` proves.
pub fn Guess.is_on_route(self, ride: Ride) -> Bool { @lane == ride.route[@leg] }

// A nap cuts her line into two parts, which each have a guess. With no nap, there's only the first.
pub data Guesses { first: Guess? = none, second: Guess? = none }

pub fn Guesses.for_leg(self, ride: Ride, leg: Int) -> Guess? {
  if ride.is_after_nap(leg) { @second } else { @first }
}

pub fn Guesses.are_within(self, legs: Int) -> Bool {
  is_within(@first, legs) and is_within(@second, legs)
}

fn is_within(guess: Guess?, legs: Int) -> Bool {
  placed = guess else return true
  0 <= placed.leg < legs
}

// A lane for each leg from `first` on. They may be off the streets, if the guess is wrong.
pub data Line { first: Int, lanes: List<Lane> }

pub fn Line.end(self) -> Int { @first + @lanes.size }

pub fn Line.lane_on(self, leg: Int) -> Lane? { @lanes.get(leg - @first) }

// The line goes each way from the guess, until it comes to a turn that she missed.
pub fn Guess.line(self, clues: [Clue]) -> Line {
  require 0 <= @leg < clues.size
  claim 0 <= result.first <= @leg < result.end() <= clues.size and result.lane_on(@leg) == @lane
  claim result.first == 0 or clues[result.first].turn is none
  claim result.end() == clues.size or clues[result.end()].turn is none
  claim every i in 1..result.lanes.size {
    clues[result.first + i].turn is some(turn)
      and result.lanes[i] == result.lanes[i - 1].after(turn)
  }

  var first = @leg, lanes: List<Lane> = [@lane]
  while first > 0 {
    turn = clues[first].turn else break
    lanes.insert(0, lanes[0].before(turn))
    first -= 1
  }

  for leg in @leg + 1..clues.size {
    turn = clues[leg].turn else break
    lanes.push(lanes[lanes.size - 1].after(turn))
  }

  Line { first, lanes }
}

// Whether it stays on the streets, and matches every glimpse that she had along it.
pub fn Line.fits(self, town: Town, clues: [Clue]) -> Bool {
  require 0 <= @first <= clues.size - @lanes.size
  claim result == every leg in @first..@end() { fits(town, @lanes[leg - @first], clues[leg]) }

  for i, lane in @lanes {
    if not fits(town, lane, clues[@first + i]) { return false }
  }

  true
}

// The route's first `legs` legs, or if there's a nap, those that are on this leg's side of it.
spec fn is_true_part(line: Line, ride: Ride, legs: Int, leg: Int) -> Bool {
  (first, end) = match ride.nap {
    none => (0, legs)
    some(slept) => if leg < slept { (0, min(slept, legs)) } else { (slept + 1, legs) }
  }

  0 <= first <= end <= ride.route.size
    and line.first == first
    and line.lanes == ride.route[first..end]
}

// If she's right about any one leg, that part of her line is all right.
pub proof fn right_guess_draws_route(ride: Ride, peeked: [Bool], clues: [Clue], guess: Guess) {
  require ride.gives(peeked, clues)
  require 0 <= guess.leg < clues.size
    and guess.lane == ride.route[guess.leg]
    and ride.nap != guess.leg
  claim is_true_part(guess.line(clues), ride, clues.size, guess.leg)

  line = guess.line(clues)
  at = guess.leg - line.first
  prove every i in 1..line.lanes.size { ride.felt_turn(line.first + i) is not none }
  prove every leg in line.first + 1..line.end() { ride.nap != leg and ride.nap != leg - 1 } by {
    prove clues[line.first + (leg - line.first)].turn is not none
  }

  prove every i in at..line.lanes.size { line.lanes[i] == ride.route[line.first + i] }
  prove every back in 0..=at { line.lanes[at - back] == ride.route[guess.leg - back] }
  prove line.lanes == ride.route[line.first..line.end()]
}

fn street_between(town: Town, from: Lane, to: Lane) -> Lane? {
  // It finds a street just if a car could take it with no U-turn at either end.
  claim every lane: Lane {
    (result == lane) == (town.has(lane) and leads_to(from, lane, none) and leads_to(lane, to, none))
  }

  Turn.all
    .map(turn => from.after(turn))
    .first_where(lane => town.has(lane) and lane.to() == to.from and lane.reversed() != to)
}

// The street that joins the two parts. One that runs off the streets on its way to the nap is drawn
// no farther, and so meets nothing.
pub fn Guesses.joining_street(self, town: Town, clues: [Clue]) -> Lane? {
  require @are_within(clues.size)

  (first, second) = (try @first, try @second)
  (before, after) = (first.line(clues), second.line(clues))
  (way_in, way_out) =
    (before.lanes[first.leg - before.first..], after.lanes[..second.leg - after.first + 1])
  if not way_in.all(it => town.has(it)) or not way_out.all(it => town.has(it)) { return none }
  street_between(town, way_in[way_in.size - 1], way_out[0])
}

// If both parts are right, they meet, along the street that she really slept through.
pub proof fn right_parts_meet(
  ride: Ride,
  peeked: [Bool],
  clues: [Clue],
  first: Guess,
  second: Guess,
) {
  require ride.gives(peeked, clues)
  require ride.nap is some(slept) and 0 <= first.leg < slept < second.leg < clues.size
  require first.lane == ride.route[first.leg] and second.lane == ride.route[second.leg]
  claim ride.nap is some(slept)
    and Guesses { first, second }.joining_street(ride.town, clues) == ride.route[slept]

  right_guess_draws_route(ride, peeked, clues, first)
  right_guess_draws_route(ride, peeked, clues, second)
}

// Whether some car could have been where both guesses say, and felt and looked the same to her.
pub spec fn could_be_driven(first: Guess, second: Guess, town: Town, clues: [Clue]) -> Bool {
  any path: List<Lane> {
    explains(town, path, clues)
      and path.get(first.leg) == first.lane
      and path.get(second.leg) == second.lane
  }
}

// That's so just if the first part fits and meets the second, given that the second is right.
pub proof fn fitting_parts_could_be_driven(
  ride: Ride,
  peeked: [Bool],
  clues: [Clue],
  first: Guess,
  second: Guess,
) {
  require ride.gives(peeked, clues) and clues.size <= Size.max_items()
  require ride.nap is some(slept)
    and 0 <= first.leg < slept < second.leg < clues.size
    and not peeked[slept]
  require second.lane == ride.route[second.leg]

  spec town = ride.town
  spec joining = Guesses { first, second }.joining_street(town, clues)
  claim could_be_driven(first, second, town, clues)
    == (first.line(clues).fits(town, clues) and joining is not none)
  claim if first.lane == ride.route[first.leg] { could_be_driven(first, second, town, clues) }

  prove explains(town, ride.route[..clues.size], clues)
  (before, after, nap) = (first.line(clues), second.line(clues), ride.nap else 0)
  right_guess_draws_route(ride, peeked, clues, second)
  prove clues[nap].turn is none
  prove if nap < before.end() { clues[before.first + (nap - before.first)].turn is not none }
  prove before.first == 0 and before.end() == nap
  if before.fits(town, clues) and joining is some(lane) {
    path = before.lanes + [lane] + after.lanes
    prove every leg in 0..nap { path[leg] == before.lanes[leg] }
    prove every leg in nap + 1..clues.size { path[leg] == ride.route[leg] }
    prove every leg in 0..clues.size { fits(town, path[leg], clues[leg]) }
    prove every leg in 1..clues.size { leads_to(path[leg - 1], path[leg], clues[leg].turn) }
    prove explains(town, path, clues)
      and path.get(first.leg) == first.lane
      and path.get(second.leg) == second.lane
  }

  prove every path: List<Lane> {
    if explains(town, path, clues)
        and path.get(first.leg) == first.lane
        and path.get(second.leg) == second.lane {
      before.fits(town, clues) and joining == path[nap]
    }
  } by {
    line_follows_path(path, town, clues, first)
    line_follows_path(path, town, clues, second)
  }
}

proof fn line_follows_path(path: [Lane], town: Town, clues: [Clue], guess: Guess) {
  require explains(town, path, clues) and path.get(guess.leg) == guess.lane

  spec line = guess.line(clues)
  claim every i in 0..line.lanes.size { line.lanes[i] == path[line.first + i] }

  at = guess.leg - line.first
  prove every back in 0..=at { line.lanes[at - back] == path[guess.leg - back] }
}

// Her guess after she taps this lane to place this leg. If her line already has the leg on that
// street, a first tap agrees with it. A second tap turns it round.
pub fn tapped(guess: Guess?, clues: [Clue], leg: Int, lane: Lane) -> Guess {
  require 0 <= leg < clues.size and (if guess is some(placed) { 0 <= placed.leg < clues.size })
  claim result.leg == leg and result.lane.shares_street_with(lane)
  claim if guess is some(placed) and placed.leg == leg and placed.lane.shares_street_with(lane) {
    result.lane == placed.lane.reversed()
  }

  placed = guess else return Guess { leg, lane }
  drawn = placed.line(clues).lane_on(leg) else return Guess { leg, lane }
  if not drawn.shares_street_with(lane) { return Guess { leg, lane } }
  Guess { leg, lane: if placed.leg == leg { drawn.reversed() } else { drawn } }
}

// If a part of her line is right, then placing another of its legs on its true street leaves it
// right, whichever end of that street she taps.
pub proof fn true_tap_keeps_right_line(
  ride: Ride,
  peeked: [Bool],
  clues: [Clue],
  guess: Guess,
  leg: Int,
  lane: Lane,
) {
  require ride.gives(peeked, clues)
  require 0 <= guess.leg < clues.size and guess.lane == ride.route[guess.leg]
  require 0 <= leg < clues.size and leg != guess.leg and ride.route[leg].shares_street_with(lane)
  require ride.nap != guess.leg and ride.nap != leg
  require ride.is_after_nap(leg) == ride.is_after_nap(guess.leg)
  claim is_true_part(tapped(guess, clues, leg, lane).line(clues), ride, clues.size, leg)

  right_guess_draws_route(ride, peeked, clues, guess)
  right_guess_draws_route(ride, peeked, clues, tapped(guess, clues, leg, lane))
}

// Where an arrow key takes the crayon: round to face the other way, or on to the next street.
pub fn nudged(town: Town, lane: Lane, heading: Heading) -> Lane {
  claim if town.has(lane) { town.has(result) }
  claim result == lane or (result.from == lane.to() and result.heading == heading)
  claim if town.has(Lane { from: lane.to(), heading }) { result != lane }

  next = Lane { from: lane.to(), heading }
  if town.has(next) { next } else { lane }
}
