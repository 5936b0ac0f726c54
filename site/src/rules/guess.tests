import ./grid { Turn }
import ./sample { sleepy_ride, small_ride, small_route, small_town }

test "a right guess about any one leg draws the whole route" {
  leg = each(0..5)
  expect Guess { leg, lane: small_route[leg] }.line(small_ride().clues([false; 5])).lanes
    == small_route
}

test "a wrong guess takes the same turns from somewhere else" {
  expect Guess { leg: 1, lane: Lane(0, 0, :east) }.line(small_ride().clues([false; 3])).lanes
    == [Lane(-1, 0, :east), Lane(0, 0, :east), Lane(1, 0, :south)]
}

test "a line stops each way at a turn that she missed" {
  turns: List<Turn?> = [none, :straight, none, none, :right]
  clues = turns.map(turn => Clue { turn, glimpse: none })
  expect Guess { leg: 0, lane: small_route[0] }.line(clues)
    == Line { first: 0, lanes: small_route[..2] }
  expect Guess { leg: 4, lane: Lane(2, 0, :south) }.line(clues)
    == Line { first: 3, lanes: [Lane(1, 0, :east), Lane(2, 0, :south)] }
}

// The first part is right, and ends at (1,1), going north.
fn dashed_for(fifth: Lane) -> Lane? {
  ride = sleepy_ride()
  Guesses {
    first: Guess { leg: 0, lane: ride.route[0] },
    second: Guess { leg: 4, lane: fifth },
  }.joining_street(ride.town, ride.clues([false; 5]))
}

// The last three would take a U-turn at one corner or the other, or a street that isn't there.
test dashed_for {
  Lane(0, 1, :north) => Lane(1, 1, :west)
  Lane(2, 1, :east)  => Lane(1, 1, :east)
  Lane(3, 0, :east)  => none
  Lane(0, 1, :east)  => none
  Lane(1, 2, :west)  => none
  Lane(2, 1, :north) => none
}

test "the arrows move the crayon along the streets, and no farther" {
  lane = Lane(0, 0, :east)
  expect nudged(small_town(), lane, :south) == Lane(1, 0, :south)
  expect nudged(small_town(), lane, :west) == lane.reversed()
  expect nudged(small_town(), lane, :north) == lane
}
