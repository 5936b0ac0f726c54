import ../rules/sample { small_ride }

fn legs(now: Int, peeked: [Bool]) -> List<Int> {
  legs_in_view(small_ride(), now, peeked).map(it => it.leg)
}

test "streets come into view in the order that they're driven" {
  everything = [true; 5]
  expect legs(0, everything) == [0] and legs(6999, everything) == [0]
  expect legs(8000, everything) == [0, 1]
  expect legs(9000, everything) == [1] and legs(35_000, everything) == [4]
}

test "eyes that are still closing don't see the next street" {
  expect legs(8000, [true, false]) == [0]
  expect legs(9000, [true, false]).is_empty()
}
