import ./grid { Turn }
import ./sample { small_ride, small_route, small_town }

test "a right guess about any one leg draws the whole route" {
  leg = each(0..5)
  expect Guess { leg, lane: small_route[leg] }.line(small_ride().clues([false; 5])).lanes
    == small_route
}

test "a wrong guess takes the same turns from somewhere else" {
  expect Guess { leg: 1, lane: Lane(0, 0, :east) }.line(small_ride().clues([false; 3])).lanes
    == [Lane(-1, 0, :east), Lane(0, 0, :east), Lane(1, 0, :south)]
}

test "a line stops each way at a turn that she missed" {
  turns: List<Turn?> = [none, :straight, none, none, :right]
  clues = turns.map(turn => Clue { turn, glimpse: none })
  expect Guess { leg: 0, lane: small_route[0] }.line(clues)
    == Line { first: 0, lanes: small_route[..2] }
  expect Guess { leg: 4, lane: Lane(2, 0, :south) }.line(clues)
    == Line { first: 3, lanes: [Lane(1, 0, :east), Lane(2, 0, :south)] }
}

test "the arrows move the crayon along the streets, and no farther" {
  lane = Lane(0, 0, :east)
  expect nudged(small_town(), lane, :south) == Lane(1, 0, :south)
  expect nudged(small_town(), lane, :west) == lane.reversed()
  expect nudged(small_town(), lane, :north) == lane
}
