test "left is on the left, and what's ahead is lower than what's overhead" {
  overhead = project(Spot(0, 0, 10))
  expect project(Spot(-10, 0, 10)).x < overhead.x < project(Spot(10, 0, 10)).x
  expect project(Spot(0, -3, 10)).y < overhead.y < project(Spot(0, 10, 10)).y
}

test "from a car that's going north, the east is on the right" {
  pose = Pose { at: Point(0, 0), forward: Point(0, -1) }
  expect seen_from(pose, Point(5, 0), 2) == Spot(5, 0, 2)
  expect seen_from(pose, Point(0, -5), 2) == Spot(0, 5, 2)
}
