test "an arrow points the way that the car turned" {
  tip = each(
    (Turn.left, Point(-30, -10)),
    (Turn.straight, Point(0, -32)),
    (Turn.right, Point(30, -10)),
  )
  expect arrow_for(tip.0)[1][1] == tip.1
}
