// Her crayon line. She says where one leg was, and the turns that she felt draw the rest.
import ./clues { Clue }
import ./grid { Heading, Lane }
import ./ride { Ride }
import ./town { Town }

pub data Guess { leg: Int, lane: Lane }

// A lane for each leg from `first` on. They may be off the streets, if the guess is wrong.
pub data Line { first: Int, lanes: List<Lane> }

pub fn Line.end(self) -> Int { @first + @lanes.size }

pub fn Line.lane_on(self, leg: Int) -> Lane? { @lanes.get(leg - @first) }

// The line goes each way from the guess, until it comes to a turn that she missed.
pub fn Guess.line(self, clues: [Clue]) -> Line {
  require 0 <= @leg < clues.size
  claim 0 <= result.first <= @leg < result.end() <= clues.size and result.lane_on(@leg) == @lane
  claim result.first == 0 or clues[result.first].turn is none
  claim result.end() == clues.size or clues[result.end()].turn is none
  claim every i in 1..result.lanes.size {
    clues[result.first + i].turn is some(turn)
      and result.lanes[i] == result.lanes[i - 1].after(turn)
  }

  var first = @leg, lanes: List<Lane> = [@lane]
  while first > 0 {
    turn = clues[first].turn else break
    lanes.insert(0, lanes[0].before(turn))
    first -= 1
  }

  for leg in @leg + 1..clues.size {
    turn = clues[leg].turn else break
    lanes.push(lanes[lanes.size - 1].after(turn))
  }

  Line { first, lanes }
}

// If she's right about any one leg, her line is the whole route so far.
pub proof fn right_guess_draws_route(ride: Ride, peeked: [Bool], clues: [Clue], guess: Guess) {
  require ride.gives(peeked, clues)
  require 0 <= guess.leg < clues.size and guess.lane == ride.route[guess.leg]
  claim guess.line(clues).lanes == ride.route[..clues.size]
}

// Her guess after she taps this lane to place this leg. If her line already has the leg on that
// street, a first tap agrees with it. A second tap turns it round.
pub fn tapped(guess: Guess?, clues: [Clue], leg: Int, lane: Lane) -> Guess {
  require 0 <= leg < clues.size and (if guess is some(placed) { 0 <= placed.leg < clues.size })
  claim result.leg == leg and result.lane.shares_street_with(lane)
  claim if guess is some(placed) and placed.leg == leg and placed.lane.shares_street_with(lane) {
    result.lane == placed.lane.reversed()
  }

  placed = guess else return Guess { leg, lane }
  drawn = placed.line(clues).lane_on(leg) else return Guess { leg, lane }
  if not drawn.shares_street_with(lane) { return Guess { leg, lane } }
  Guess { leg, lane: if placed.leg == leg { drawn.reversed() } else { drawn } }
}

// If her line is right, then placing another leg on its true street leaves it right, whichever end
// of that street she taps.
pub proof fn true_tap_keeps_right_line(
  ride: Ride,
  peeked: [Bool],
  clues: [Clue],
  guess: Guess,
  leg: Int,
  lane: Lane,
) {
  require ride.gives(peeked, clues)
  require 0 <= guess.leg < clues.size and guess.lane == ride.route[guess.leg]
  require 0 <= leg < clues.size and leg != guess.leg and ride.route[leg].shares_street_with(lane)
  claim tapped(guess, clues, leg, lane).line(clues).lanes == ride.route[..clues.size]

  right_guess_draws_route(ride, peeked, clues, guess)
  right_guess_draws_route(ride, peeked, clues, tapped(guess, clues, leg, lane))
}

// Where an arrow key takes the crayon: round to face the other way, or on to the next street.
pub fn nudged(town: Town, lane: Lane, heading: Heading) -> Lane {
  claim if town.has(lane) { town.has(result) }
  claim result == lane or (result.from == lane.to() and result.heading == heading)
  claim if town.has(Lane { from: lane.to(), heading }) { result != lane }

  next = Lane { from: lane.to(), heading }
  if town.has(next) { next } else { lane }
}
