import ./sample { small_ride, small_route, small_town }

test "a right guess about any one leg draws the whole route" {
  leg = each(0..5)
  expect Guess { leg, lane: small_route[leg] }.line(small_ride().clues([false; 5])) == small_route
}

test "a wrong guess takes the same turns from somewhere else" {
  expect Guess { leg: 1, lane: Lane(0, 0, :east) }.line(small_ride().clues([false; 3]))
    == [Lane(-1, 0, :east), Lane(0, 0, :east), Lane(1, 0, :south)]
}

test "the arrows move the crayon along the streets, and no farther" {
  lane = Lane(0, 0, :east)
  expect nudged(small_town(), lane, :south) == Lane(1, 0, :south)
  expect nudged(small_town(), lane, :west) == lane.reversed()
  expect nudged(small_town(), lane, :north) == lane
}
