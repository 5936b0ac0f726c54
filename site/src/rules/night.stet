// One ride as it's played. Times are in milliseconds since she woke up.
//
// This file says what's true of every Night. Each of its parts has one subject, with its claims.
// Nothing outside them can change a Night's fields.
import ./clues { Clue }
import ./grid { Lane }
import ./guess { Guess, Guesses, right_guess_draws_route }
import ./ride { Ride }

part night/clock, night/sleep, night/peeks, night/skips, night/crayon, night/endings, night/secrecy

// `peeked` has an item for each leg that has begun.
pub type Night {
  pub readonly ride: Ride,
  pub readonly now: Int = 0,
  pub readonly peeked: List<Bool> = [false],
  pub readonly settled_at: Int? = none,
  pub readonly guesses: Guesses = Guesses {},
}
  claim 0 <= @now <= arrival_time(@ride)
  claim @peeked.size == leg_at(@ride, @now) + 1
  // She never gets more peeks than the ride allows.
  claim @peeked.count(it => it) <= @ride.peeks
  claim if @settled_at is some(time) { 0 <= time <= @now and @now <= time + still_time }
  // She has peeked on no street that began after she settled.
  claim if @settled_at is some(time) {
    every leg, did_peek in @peeked { not did_peek or leg * leg_time <= time }
  }
  // She never settles in her sleep, or sees anything from the slept street until she wakes.
  claim if @settled_at is some(time) { not is_asleep_at(@ride, time) }
  claim every leg, did_peek in @peeked {
    if did_peek {
      @ride.nap != leg and (not @ride.is_after_nap(leg) or has_woken_by(@ride, @now))
    }
  }
  // Each part of her line keeps to its own side of the nap.
  claim @guesses.are_within(@peeked.size)
  claim if @guesses.first is some(guess) and @ride.nap is some(slept) { guess.leg < slept }
  claim if @guesses.second is some(guess) { @ride.is_after_nap(guess.leg) }
  // Once she has settled, seen our house or reached the gravel, nothing changes her guess.
  claim every method {
    if (old self).is_guess_fixed() { @is_guess_fixed() and @guesses == old @guesses }
  }

pub fn Night.new(take ride: Ride) -> Night {
  // She wakes at the start of the ride, with all of her peeks.
  claim identical(result.ride, old ride) and result.now == 0 and result.settled_at is none
  claim result.peeks_left() == result.ride.peeks and result.guesses == Guesses {}

  Night { ride }
}
