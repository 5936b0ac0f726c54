// What the replay has to say about each leg: where the car could have been, with a peek and
// without.
import ./grid { Lane, Turn }
import ./night { Night }
import ./ride { Ride }
import ./route { turn_into }
import ./town { Glimpse }

// How the nap touched a leg. She missed the turn into the one that she slept through, and into the
// one where she woke.
pub type Doze = awake | slept | woke(is_out_of_peeks: Bool)

// `turn` is the true one, whether or not she felt it. `before` has the lanes that fit what she knew
// once it was over, and `with_peek` has those that fit the glimpse as well, if she could have had
// it.
pub data Lesson {
  turn: Turn,
  glimpse: Glimpse,
  did_peek: Bool,
  before: List<Lane>,
  with_peek: List<Lane>,
  doze: Doze = :awake,
}

pub fn Lesson.is_our_street(self) -> Bool { @glimpse.street.has_home() }

// A peek on our street gives her away, and she can't have one in her sleep.
pub fn Lesson.offers_peek(self) -> Bool {
  not @did_peek and not @is_our_street() and @doze != :slept
}

// The lanes that she was left with.
pub fn Lesson.kept(self) -> List<Lane> {
  if @did_peek { @with_peek } else { @before }
}

// The lanes that the replay crosses out. A cross doesn't show a direction, so none goes on a street
// where the car could still be, going the other way.
pub fn Lesson.crossed_out(self) -> List<Lane> {
  // Every street that this leg ruled out gets a cross, and no other does.
  claim every lane: Lane {
    result.has(lane)
      == (@did_peek
        and @before.has(lane)
        and not any other in @with_peek { other.shares_street_with(lane) })
  }

  kept = @kept()
  @before.filter(lane => not kept.has(lane) and not kept.has(lane.reversed()))
}

// Whether she peeked on each of the first `legs` legs. A night that ended early has no record of
// its later legs, and she didn't peek on those.
spec fn peeks_on_first(legs: Int, peeked: [Bool]) -> [Bool] {
  range_list(0, legs).map(leg => peeked.get(leg) == true)
}

// Whether the lesson tells this leg as it was, and uses just the glimpses that she had before it.
spec fn is_true_to(ride: Ride, peeked: [Bool], leg: Int, lesson: Lesson) -> Bool {
  require 0 <= leg < ride.route.size

  lesson.turn == turn_into(ride.route, leg)
    and lesson.glimpse == ride.town.glimpse(ride.route[leg])
    and lesson.did_peek == (peeked.get(leg) == true)
    and ride.leaves_just(lesson.before, peeks_on_first(leg, peeked) + [false])
    and ride.leaves_just(lesson.with_peek, peeks_on_first(leg, peeked) + [ride.nap != leg])
}

fn doze_on(night: Night, leg: Int) -> Doze {
  slept = night.ride.nap else return :awake
  if leg == slept { return :slept }
  if leg != slept + 1 { return :awake }
  :woke(night.has_woken() and night.peeks_before(slept).count(it => it) == night.ride.peeks)
}

fn lesson_for(night: Night, leg: Int) -> Lesson {
  require 0 <= leg < night.ride.route.size
  spec actual = night.ride.route[leg]
  claim result.before.has(actual) and result.with_peek.has(actual)
  claim is_true_to(night.ride, night.peeked, leg, result) and result.doze == doze_on(night, leg)

  (ride, earlier) = (night.ride, night.peeks_before(leg))
  prove earlier == peeks_on_first(leg, night.peeked)
  Lesson {
    turn: turn_into(ride.route, leg),
    glimpse: ride.town.glimpse(ride.route[leg]) else panic("a route keeps to the streets"),
    did_peek: night.peeked.get(leg) == true,
    before: ride.possible_lanes(earlier + [false]),
    with_peek: ride.possible_lanes(earlier + [ride.nap != leg]),
    doze: doze_on(night, leg),
  }
}

pub fn lessons_of(night: Night) -> List<Lesson> {
  spec route = night.ride.route
  claim result.size == route.size
  claim every leg in 0..route.size { result[leg].is_our_street() == (leg == route.size - 1) }

  // It marks just the two turns that she slept through, and offers no peek between them.
  claim every leg in 0..route.size {
    (result[leg].doze == :awake) == (leg == 0 or night.ride.felt_turn(leg) is not none)
      and (night.ride.nap != leg or not result[leg].offers_peek())
  }

  // The replay never rules out the car's actual position, or says that a peek would have.
  claim every leg in 0..route.size {
    result[leg].kept().has(route[leg])
      and result[leg].with_peek.has(route[leg])
      and every lane in result[leg].crossed_out() { not lane.shares_street_with(route[leg]) }
  }

  // It rules out every place that the turns and her glimpses do, and no other.
  claim every leg in 0..route.size {
    is_true_to(night.ride, night.peeked, leg, result[leg])
      and night.ride.leaves_just(result[leg].kept(), peeks_on_first(leg + 1, night.peeked))
  }

  prove every leg in 0..route.size {
    peeks_on_first(leg + 1, night.peeked)
      == peeks_on_first(leg, night.peeked) + [night.peeked.get(leg) == true]
  }

  List.filled_by(night.ride.route.size, leg => lesson_for(night, leg))
}
