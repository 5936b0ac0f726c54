import ./sample { small_town, street }
import ./town { Sight }

fn felt(turn: Turn) -> Clue { Clue { turn, glimpse: none } }

fn saw(turn: Turn, left: Sight, right: Sight) -> Clue {
  Clue { turn, glimpse: Glimpse { street: street(left, right), moon: none } }
}

test "with nothing to go on, the car could be going either way on any of the seven streets" {
  expect possible_lanes(small_town(), [felt(:straight)]).size == 14
}

test "only the two long sides of the town let a car go straight on" {
  expect possible_lanes(small_town(), [felt(:straight), felt(:straight)])
    == [Lane(1, 0, :east), Lane(1, 0, :west), Lane(1, 1, :east), Lane(1, 1, :west)]
}

test "pines could be either of two streets, until the turns tell them apart" {
  pines = saw(:straight, :pines, :sky)
  expect possible_lanes(small_town(), [pines]) == [Lane(0, 0, :east), Lane(1, 0, :east)]
  expect possible_lanes(small_town(), [pines, felt(:right)])
    == [Lane(1, 0, :south), Lane(2, 0, :south)]
  expect possible_lanes(small_town(), [pines, felt(:right), felt(:left)]) == [Lane(1, 1, :east)]
}

test "the side that a steeple is on gives the direction" {
  expect possible_lanes(small_town(), [saw(:straight, :steeple, :sky)]) == [Lane(1, 0, :south)]
  expect possible_lanes(small_town(), [saw(:straight, :sky, :steeple)]) == [Lane(1, 1, :north)]
}

test "the moon gives the direction on a street that looks the same both ways" {
  bare = Clue { turn: :straight, glimpse: Glimpse { street: street(:sky, :sky), moon: :left } }
  expect possible_lanes(small_town(is_cloudy: false), [bare]) == [Lane(0, 0, :south)]
  expect possible_lanes(small_town(), [saw(:straight, :sky, :sky)]).size == 2
}

test "clues that fit nowhere leave no lanes" {
  expect possible_lanes(small_town(), [saw(:straight, :windmill, :sky)]).is_empty()
}

const missed = Clue { turn: none, glimpse: none }

test "at a missed turn, a place spreads left, right and straight on, but never back" {
  wires = saw(:straight, :wires, :sky)
  expect possible_lanes(small_town(), [wires]) == [Lane(2, 1, :west)]
  expect possible_lanes(small_town(), [wires, missed]) == [Lane(1, 1, :west), Lane(1, 1, :north)]
  expect possible_lanes(small_town(), [wires, missed, missed])
    == [Lane(0, 1, :north), Lane(1, 0, :west), Lane(1, 0, :east)]
}

test "a place that's reached in two ways counts once" {
  expect possible_lanes(small_town(), [missed, missed]).size == 14
}
