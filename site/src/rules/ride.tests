import ./grid { Turn }
import ./sample { small_ride, small_route, small_town }

test "she feels each of the route's turns, and sees only where she peeks" {
  clues = small_ride().clues([false, false, true, false, false])
  expect clues.map(it => it.turn) == [none, Turn.straight, :right, :right, :straight]
  expect clues.map(it => it.glimpse?.street.left) == [none, none, :oaks, none, none]
}

test "a route is refused if a peek at the pines would leave her guessing" {
  expect Ride.of(small_town(), small_route, 1) is none
  expect Ride.of(small_town(), small_route, 2) is not none
}

test "a route is refused if it's too short to spend the peeks in" {
  expect Ride.of(small_town(), small_route, 3) is not none
  expect Ride.of(small_town(), small_route, 4) is none
  expect Ride.of(small_town(), [], 1) is none
}

test "a route is refused if it jumps, leaves the streets, stops short or drives past our house" {
  jumps = [Lane(0, 0, :east), Lane(2, 0, :south), Lane(2, 1, :west), Lane(1, 1, :west)]
  strays = [Lane(2, 0, :east), Lane(3, 0, :south), Lane(3, 1, :west)] + small_route[3..]
  passes = [Lane(1, 1, :west), Lane(0, 1, :north)] + small_route
  expect Ride.of(small_town(), jumps, 2) is none
  expect Ride.of(small_town(), strays, 2) is none
  expect Ride.of(small_town(), small_route[..4], 2) is none
  expect Ride.of(small_town(), passes, 3) is none
}

test "the first peek at the pines leaves two lanes, and the second leaves one" {
  expect small_ride().possible_lanes([true]) == [Lane(0, 0, :east), Lane(1, 0, :east)]
  expect small_ride().possible_lanes([true, true]) == [Lane(1, 0, :east)]
}
