// A town that's small enough to work out by hand. Each street has its sights beside it.
//
//          pines          pines
//     (0,0)-------(1,0)-------(2,0)
//       |           |           |
//       |           | steeple   | oaks
//       |           |           |
//     (0,1)-------(1,1)-------(2,1)
//          home           wires
import ./grid { Lane }
import ./guess { Guess }
import ./night { Night }
import ./planner { plan_ride }
import ./ride { Ride }
import ./town { Sight, Street, Town }

pub fn street(left: Sight, right: Sight) -> Street { Street { left, right, lamps: :orange } }

pub fn small_town(is_cloudy: Bool = true) -> Town {
  var town = Town(is_cloudy)
  town.lay(Lane(0, 0, :east), street(:pines, :sky))
  town.lay(Lane(1, 0, :east), street(:pines, :sky))
  town.lay(Lane(0, 0, :south), street(:sky, :sky))
  town.lay(Lane(1, 0, :south), street(:steeple, :sky))
  town.lay(Lane(2, 0, :south), street(:oaks, :sky))
  town.lay(Lane(0, 1, :east), street(:sky, :home))
  town.lay(Lane(1, 1, :east), street(:sky, :wires))
  town
}

// East past the pines, right at the oaks, right along the wires, and straight on to our house.
pub const small_route: List<Lane> = [
  Lane(0, 0, :east),
  Lane(1, 0, :east),
  Lane(2, 0, :south),
  Lane(2, 1, :west),
  Lane(1, 1, :west),
]

pub fn small_ride() -> Ride {
  Ride.of(small_town(), small_route, 2) else panic("the small route is fair with two peeks")
}

// Night 3, town 77, as if she slept through its street 4. She nods off at 20 seconds and wakes at
// 30, and the car stops at 63.
pub fn sleepy_ride() -> Ride {
  ride = plan_ride(:film, 77)
  Ride.of(ride.town, ride.route, 3, nap: 3) else panic("town 77 is fair with that nap")
}

// Whether she peeked on each of the first `count` streets, given the numbers on their cards.
pub fn peeks_on(streets: [Int], count: Int) -> List<Bool> {
  List.filled_by(count, leg => streets.has(leg + 1))
}

pub fn sleepy_night(now: u32, peeks: [u32] = []) -> Night {
  played_until(sleepy_ride(), now, peeks)
}

// She asks for a peek at each of those times.
pub fn played_until(ride: Ride, now: u32, peeks: [u32]) -> Night {
  var night = Night(ride)
  for time in peeks {
    night.advance(time - u32(night.now))
    night.peek()
  }

  night.advance(now - u32(night.now))
  night
}

// She spends a street on each wish, and peeks there if it's true. If she has a guess, she draws it
// as soon as she can.
pub fn played(ride: Ride, wishes: [Bool], guess: Guess? = none) -> Night {
  var night = Night(ride)
  for wants_peek in wishes {
    night.advance(2000)
    draw_if_able(edit night, guess)
    if wants_peek { night.peek() }
    night.advance(5000)
  }

  draw_if_able(edit night, guess)
  night
}

fn draw_if_able(edit night: Night, guess: Guess?) {
  if guess is some(placed) and night.can_place(placed.leg) { night.draw(placed.leg, placed.lane) }
}

// Two cars in night 8, town 14, which set off together. While she sleeps through street 3, one goes
// straight on and left, and the other right and straight on. They take the same turns from then on,
// and the second reaches the driveway at 47 seconds.
pub fn parting_rides() -> (Ride, Ride) {
  ride = plan_ride(:ferry, 14)
  detour = [
    Lane(3, 2, :south), Lane(3, 3, :south), Lane(3, 4, :east), Lane(4, 4, :north),
    Lane(4, 3, :north),
  ]
  (ride, Ride.of(ride.town, ride.route[..2] + detour, 3, nap: 2) else panic("the detour is fair"))
}
