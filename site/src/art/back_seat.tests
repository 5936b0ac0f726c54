import ../rules/sample { sleepy_night }

test "she and Teddy sway at each corner but the two that she sleeps through" {
  moments: List<u32> = [8000, 15_000, 22_000, 29_000, 31_000, 36_000]
  expect moments.map(now => feeling_of(sleepy_night(now)).turn)
    == [Turn.left, :left, none, none, none, :right]
}

test "an arrow points the way that the car turned" {
  tip = each(
    (Turn.left, Point(-30, -10)),
    (Turn.straight, Point(0, -32)),
    (Turn.right, Point(30, -10)),
  )
  expect arrow_for(tip.0)[1][1] == tip.1
}
