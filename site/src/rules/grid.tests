test "a car that's going east turns left to the north, and right to the south" {
  lane = Lane(2, 5, :east)
  expect lane.after(:left) == Lane(3, 5, :north)
  expect lane.after(:straight) == Lane(3, 5, :east)
  expect lane.after(:right) == Lane(3, 5, :south)
  expect lane.reversed() == Lane(3, 5, :west)
}

test "four turns the same way go round the block" (lane: Lane) {
  turn = each(Turn.left, Turn.right)
  expect lane.after(turn).after(turn).after(turn).after(turn) == lane
}

test "a turn can be retraced" (lane: Lane, turn: Turn) {
  expect lane.after(turn).before(turn) == lane
}
