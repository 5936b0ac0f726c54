// The gold stars that a night can earn, and the best that each night has.
import json { Json }
import ./guess { Guess, could_be_driven, fitting_parts_could_be_driven }
import ./level { Level }
import ./night { Night }

pub type Star = carried | crayon | thrifty

pub fn is_line_right(night: Night) -> Bool {
  // It takes both parts, or just the first until she has woken from a nap.
  claim result
    == (is_right(night.guesses.first, night)
      and (not night.has_woken() or is_right(night.guesses.second, night)))

  prove night.can_place(0) and not night.ride.is_after_nap(0)
  prove if night.guesses.first is some(guess) { night.can_place(guess.leg) }
  prove if night.has_woken() {
    night.can_place(night.leg()) and night.ride.is_after_nap(night.leg())
  }

  prove if night.has_woken() and night.guesses.second is some(guess) { night.can_place(guess.leg) }
  for leg, lane in night.ride.route {
    if night.can_place(leg) and night.drawn_lane(leg) != lane { return false }
  }

  true
}

spec fn is_right(guess: Guess?, night: Night) -> Bool {
  guess is some(placed) and night.ride.route.get(placed.leg) == placed.lane
}

spec fn fits_every_clue(night: Night) -> Bool {
  night.guesses.first is some(first)
    and night.guesses.second is some(second)
    and could_be_driven(first, second, night.ride.town, night.clues())
}

// The clues can't always tell where she was before the nap, so that part only has to fit them.
fn does_sleepy_line_count(night: Night) -> Bool {
  first = night.guesses.first else return false
  second = night.guesses.second else return false
  (town, clues) = (night.ride.town, night.clues())
  second.is_on_route(night.ride)
    and first.line(clues).fits(town, clues)
    and night.guesses.joining_street(town, clues) is not none
}

proof fn sleepy_line_counts_if_it_fits(night: Night) {
  claim does_sleepy_line_count(night)
    == (fits_every_clue(night) and is_right(night.guesses.second, night))
  claim if is_right(night.guesses.first, night) and is_right(night.guesses.second, night) {
    fits_every_clue(night)
  }

  if night.guesses.first is some(first)
      and night.guesses.second is some(second)
      and is_right(second, night) {
    fitting_parts_could_be_driven(night.ride, night.peeked, night.clues(), first, second)
  }
}

pub fn is_earned(star: Star, night: Night) -> Bool {
  // Once she has woken, the crayon star is for a line that fits every clue, and is the real route
  // after the nap. Until then, or with no nap, it's for the real route.
  claim if star == :crayon {
    result
      == (night.is_over()
        and if night.has_woken() {
          fits_every_clue(night) and is_right(night.guesses.second, night)
        } else {
          is_right(night.guesses.first, night)
        })
  }

  // The real route never goes without it.
  claim if star == :crayon and night.is_over() and is_line_right(night) { result }

  proof sleepy_line_counts_if_it_fits(night)
  is_carried = night.outcome() == :carried
  match star {
    :carried => is_carried
    :crayon if night.has_woken() => night.is_over() and does_sleepy_line_count(night)
    :crayon => night.is_over() and is_line_right(night)
    :thrifty => is_carried and night.peeks_left() > 0
  }
}

// Once she has woken, two lines that both fit all her clues, and have the real route after the nap,
// get the same stars.
pub proof fn no_star_is_luck(a: Night, b: Night) {
  require identical(a.ride, b.ride) and a.has_woken()
  require (a.now, a.peeked, a.settled_at) == (b.now, b.peeked, b.settled_at)
  require fits_every_clue(a) and is_right(a.guesses.second, a)
  require fits_every_clue(b) and is_right(b.guesses.second, b)
  claim every star: Star { is_earned(star, a) == is_earned(star, b) }
}

pub type StarCount = Int where 0 <= it <= 3

// The keys are the levels' names.
pub data Chart { best: Map<Text, StarCount> = Map() }
pub Chart is Json

pub fn Chart.stars_for(self, level: Level) -> StarCount { @best.get(level.name) else 0 }

pub fn Chart.record(edit self, level: Level, stars: StarCount) {
  // A worse night never takes a star away.
  claim every other: Level { @stars_for(other) >= old @stars_for(other) }
  claim @stars_for(level) == max(old @stars_for(level), stars)

  // Nor does it add any to another night.
  claim every other: Level { other == level or @stars_for(other) == old @stars_for(other) }

  @best[level.name] = max(@stars_for(level), stars)
}

// The first night that has no stars, or the last if they all have some.
pub fn Chart.next_level(self) -> Level {
  Level.all.first_where(level => @stars_for(level) == 0) else Level.ferry
}
