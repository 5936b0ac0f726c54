// Her crayon line. She says where one leg was, and the turns that she felt draw the rest.
import ./clues { Clue }
import ./grid { Heading, Lane }
import ./ride { Ride }
import ./town { Town }

pub data Guess { leg: Int, lane: Lane }

// The lane for each leg so far, which may be off the streets if the guess is wrong.
pub fn Guess.line(self, clues: [Clue]) -> List<Lane> {
  require 0 <= @leg < clues.size
  claim result.size == clues.size and result[@leg] == @lane
  claim every leg in 1..clues.size { result[leg] == result[leg - 1].after(clues[leg].turn) }

  var line = List.filled(clues.size, @lane)
  for leg in reverse 0..@leg { line[leg] = line[leg + 1].before(clues[leg + 1].turn) }
  for leg in @leg + 1..clues.size { line[leg] = line[leg - 1].after(clues[leg].turn) }
  line
}

// If she's right about any one leg, her line is the whole route so far.
pub proof fn right_guess_draws_route(ride: Ride, peeked: [Bool], clues: [Clue], guess: Guess) {
  require ride.gives(peeked, clues)
  require 0 <= guess.leg < clues.size and guess.lane == ride.route[guess.leg]
  claim guess.line(clues) == ride.route[..clues.size]

  line = guess.line(clues)
  prove every leg in guess.leg..clues.size { line[leg] == ride.route[leg] }
  prove every back in 0..=guess.leg { line[guess.leg - back] == ride.route[guess.leg - back] }
}

// Her guess after she taps this lane to place this leg. If her line already has the leg on that
// street, a first tap agrees with it. A second tap turns it round.
pub fn tapped(guess: Guess?, clues: [Clue], leg: Int, lane: Lane) -> Guess {
  require 0 <= leg < clues.size and (if guess is some(placed) { 0 <= placed.leg < clues.size })
  claim result.leg == leg and result.lane.shares_street_with(lane)
  claim if guess is some(placed) and placed.leg == leg and placed.lane.shares_street_with(lane) {
    result.lane == placed.lane.reversed()
  }

  placed = guess else return Guess { leg, lane }
  drawn = placed.line(clues)[leg]
  if not drawn.shares_street_with(lane) { return Guess { leg, lane } }
  Guess { leg, lane: if placed.leg == leg { drawn.reversed() } else { drawn } }
}

// If her line is right, then placing another leg on its true street leaves it right, whichever end
// of that street she taps.
pub proof fn true_tap_keeps_right_line(
  ride: Ride,
  peeked: [Bool],
  clues: [Clue],
  guess: Guess,
  leg: Int,
  lane: Lane,
) {
  require ride.gives(peeked, clues)
  require 0 <= guess.leg < clues.size and guess.lane == ride.route[guess.leg]
  require 0 <= leg < clues.size and leg != guess.leg and ride.route[leg].shares_street_with(lane)
  claim tapped(guess, clues, leg, lane).line(clues) == ride.route[..clues.size]

  right_guess_draws_route(ride, peeked, clues, guess)
  right_guess_draws_route(ride, peeked, clues, tapped(guess, clues, leg, lane))
}

// Where an arrow key takes the crayon: round to face the other way, or on to the next street.
pub fn nudged(town: Town, lane: Lane, heading: Heading) -> Lane {
  claim if town.has(lane) { town.has(result) }
  claim result == lane or (result.from == lane.to() and result.heading == heading)
  claim if town.has(Lane { from: lane.to(), heading }) { result != lane }

  next = Lane { from: lane.to(), heading }
  if town.has(next) { next } else { lane }
}
