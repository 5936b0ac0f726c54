// What the replay has to say about each leg: where the car could have been, with a peek and
// without.
import ./grid { Lane, Turn }
import ./night { Night }
import ./ride { Ride }
import ./route { turn_into }
import ./town { Glimpse }

// `before` has the lanes that fit this leg's turn and all that came earlier, and `with_peek` has
// those that fit its glimpse as well.
pub data Lesson {
  turn: Turn,
  glimpse: Glimpse,
  did_peek: Bool,
  before: List<Lane>,
  with_peek: List<Lane>,
}

// The lanes that she was left with.
pub fn Lesson.kept(self) -> List<Lane> {
  if @did_peek { @with_peek } else { @before }
}

// The lanes that the replay crosses out. A cross doesn't show a direction, so none goes on a street
// where the car could still be, going the other way.
pub fn Lesson.crossed_out(self) -> List<Lane> {
  kept = @kept()
  @before.filter(lane => not kept.has(lane) and not kept.has(lane.reversed()))
}

// A night that ended early has no record of its later legs, and she didn't peek on those.
fn lesson_for(ride: Ride, peeked: [Bool], leg: Int) -> Lesson {
  require 0 <= leg < ride.route.size
  claim result.before.has(ride.route[leg]) and result.with_peek.has(ride.route[leg])

  earlier = List.filled_by(leg, i => i < peeked.size and peeked[i])
  Lesson {
    turn: turn_into(ride.route, leg),
    glimpse: ride.town.glimpse(ride.route[leg]) else panic("a route keeps to the streets"),
    did_peek: leg < peeked.size and peeked[leg],
    before: ride.possible_lanes(earlier + [false]),
    with_peek: ride.possible_lanes(earlier + [true]),
  }
}

pub fn lessons_of(night: Night) -> List<Lesson> {
  spec route = night.ride.route
  claim result.size == route.size

  // The replay never rules out the car's actual position, or says that a peek would have.
  claim every leg in 0..route.size {
    result[leg].kept().has(route[leg])
      and result[leg].with_peek.has(route[leg])
      and every lane in result[leg].crossed_out() { not lane.shares_street_with(route[leg]) }
  }

  List.filled_by(night.ride.route.size, leg => lesson_for(night.ride, night.peeked, leg))
}
