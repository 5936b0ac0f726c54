import ../rules/sample { small_ride, small_town }

fn marks_for(guess: Guess, legs: Int) -> List<Mark> {
  clues = small_ride().clues([true, false, false, false, false][..legs])
  guess_marks(small_town(), guess, clues, 4500).filter(mark => mark is not :trail(_, _))
}

test "a line that keeps to the streets has its glimpses numbered, and a car at its end" {
  expect marks_for(Guess { leg: 1, lane: Lane(1, 0, :east) }, 3) == [
    Mark.badge("1", Point(17, 0)),
    :badge("2", Point(87, 0)),
    :car(:child, Pose { at: Point(140, 35), forward: Point(0, 1) }),
  ]
}

test "a line that runs off the streets ends in a cross, and has no car" {
  expect marks_for(Guess { leg: 0, lane: Lane(1, 0, :east) }, 3)
    == [Mark.badge("1", Point(87, 0)), :cross(Point(150, 0))]
}

test "a line that can't have come from anywhere begins with a cross" {
  expect marks_for(Guess { leg: 1, lane: Lane(0, 0, :east) }, 2).has(:cross(Point(-10, 0)))
}
