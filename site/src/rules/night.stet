// One ride as it's played: the clock, her peeks, her guess, and the moment when she settles down.
// Times are in milliseconds since she woke up.
import ./clues { Clue }
import ./grid { Lane }
import ./guess { Guess, Guesses, right_guess_draws_route }
import ./ride { Ride }

pub const leg_time = 7000

// It takes her this long to look asleep, and she can't keep still for longer than `still_time`.
pub const settling_time = 2000
pub const still_time = 8000

// She nods off this long before the corner into the slept street, and wakes this long after the
// corner out of it.
const nodding_time = 1000
const waking_time = 2000

pub type Outcome = carried | caught | giggled | too_late | wide_awake

pub fn arrival_time(ride: Ride) -> Int { ride.route.size * leg_time }

// The leg that the car is on. Once it has stopped, it stays on the last one.
pub fn leg_at(ride: Ride, time: Int) -> Int {
  claim 0 <= result < ride.route.size
  claim if 0 <= time < arrival_time(ride) { result * leg_time <= time < (result + 1) * leg_time }
  claim if time >= arrival_time(ride) { result == ride.route.size - 1 }

  (time / leg_time).clamp(0, ride.route.size - 1)
}

fn nap_start(slept: Int) -> Int { slept * leg_time - nodding_time }

fn nap_end(slept: Int) -> Int { (slept + 1) * leg_time + waking_time }

fn has_nodded_off_by(ride: Ride, time: Int) -> Bool {
  ride.nap is some(leg) and time >= nap_start(leg)
}

fn has_woken_by(ride: Ride, time: Int) -> Bool { ride.nap is some(leg) and time >= nap_end(leg) }

fn is_asleep_at(ride: Ride, time: Int) -> Bool {
  claim result == (ride.nap is some(leg) and 7000 * leg - 1000 <= time < 7000 * (leg + 1) + 2000)

  has_nodded_off_by(ride, time) and not has_woken_by(ride, time)
}

// `peeked` has an item for each leg that has begun.
pub type Night {
  pub readonly ride: Ride,
  pub readonly now: Int = 0,
  pub readonly peeked: List<Bool> = [false],
  pub readonly settled_at: Int? = none,
  pub readonly guesses: Guesses = Guesses {},
}
  claim 0 <= @now <= arrival_time(@ride)
  claim @peeked.size == leg_at(@ride, @now) + 1
  // She never gets more peeks than the ride allows.
  claim @peeked.count(it => it) <= @ride.peeks
  claim if @settled_at is some(time) { 0 <= time <= @now and @now <= time + still_time }
  // She has peeked on no street that began after she settled.
  claim if @settled_at is some(time) {
    every leg, did_peek in @peeked { not did_peek or leg * leg_time <= time }
  }
  // She never settles in her sleep, or sees anything from the slept street until she wakes.
  claim if @settled_at is some(time) { not is_asleep_at(@ride, time) }
  claim every leg, did_peek in @peeked {
    if did_peek {
      @ride.nap != leg and (not @ride.is_after_nap(leg) or has_woken_by(@ride, @now))
    }
  }
  // Each part of her line keeps to its own side of the nap.
  claim @guesses.are_within(@peeked.size)
  claim if @guesses.first is some(guess) and @ride.nap is some(slept) { guess.leg < slept }
  claim if @guesses.second is some(guess) { @ride.is_after_nap(guess.leg) }
  // Once she has settled, seen our house or reached the gravel, nothing changes her guess.
  claim every method {
    if (old self).is_guess_fixed() { @is_guess_fixed() and @guesses == old @guesses }
  }

spec fn Night.is_guess_fixed(self) -> Bool {
  @settled_at is not none or @has_seen_home() or @now > arrival_time(@ride) - 2000
}

pub fn Night.new(take ride: Ride) -> Night {
  // She wakes at the start of the ride, with all of her peeks.
  claim identical(result.ride, old ride) and result.now == 0 and result.settled_at is none
  claim result.peeks_left() == result.ride.peeks and result.guesses == Guesses {}

  Night { ride }
}

pub fn Night.leg(self) -> Int { @peeked.size - 1 }

pub fn Night.is_asleep(self) -> Bool { is_asleep_at(@ride, @now) }

pub fn Night.has_woken(self) -> Bool { has_woken_by(@ride, @now) }

// The leg that the car is on, or while she's asleep, the one that she nodded off on.
pub fn Night.last_leg_awake(self) -> Int {
  claim 0 <= result <= @leg() and @ride.nap != result

  if @ride.nap is some(slept) and @is_asleep() { slept - 1 } else { @leg() }
}

pub fn Night.peeks_left(self) -> Int { @ride.peeks - @peeked.count(it => it) }

// Whether she peeked on each leg before this one. A night that ended early has no record of its
// later legs, and she didn't peek on those.
pub fn Night.peeks_before(self, leg: Int) -> List<Bool> {
  List.filled_by(leg, earlier => @peeked.get(earlier) == true)
}

pub fn Night.clues(self) -> List<Clue> {
  // She has felt every turn that she was awake for, and has a glimpse of just the streets where she
  // peeked.
  claim @ride.gives(@peeked, result)
  claim every leg in 1..result.size {
    (result[leg].turn is none) == is_asleep_at(@ride, leg * leg_time)
  }

  @ride.clues(@peeked)
}

// A peek lasts until the next corner, unless she settles down or nods off first.
pub fn Night.is_peeking(self) -> Bool {
  @peeked[@leg()] and @settled_at is none and not @is_asleep()
}

fn Night.has_seen_home(self) -> Bool {
  claim result == any leg, did_peek in @peeked { did_peek and @ride.town.is_home(@ride.route[leg]) }

  @peeked.get(@ride.route.size - 1) == true
}

// The night ends when the car stops, or sooner if she can't keep still any longer.
fn Night.end_time(self) -> Int {
  settled_at = @settled_at else return arrival_time(@ride)
  min(settled_at + still_time, arrival_time(@ride))
}

pub fn Night.is_over(self) -> Bool {
  claim result
    == (@now == arrival_time(@ride) or (@settled_at is some(time) and @now - time == 8000))

  @now == @end_time()
}

pub fn Night.advance(edit self, time: u32) {
  // The car only goes forward, and what she has seen stays as it was.
  claim old @now <= @now <= old @now + time
  claim @now == old @now + time or @is_over()
  claim @peeked[..old @peeked.size] == old @peeked and @peeks_left() == old @peeks_left()
  claim identical(@ride, old @ride) and @settled_at == old @settled_at and @guesses == old @guesses

  now = min(@now + time, @end_time())
  @peeked.grow_by(leg_at(@ride, now) + 1 - @peeked.size, false)
  @now = now
}

pub fn Night.can_settle(self) -> Bool {
  claim result == (@settled_at is none and @now < arrival_time(@ride) and not @is_asleep())

  @settled_at is none and not @is_over() and not @is_asleep()
}

pub fn Night.can_peek(self) -> Bool {
  // Until she settles or the car stops, she can have one peek on each street while they last,
  // except in her sleep.
  spec is_awake_in_car = @settled_at is none and @now < arrival_time(@ride) and not @is_asleep()
  claim result
    == (is_awake_in_car and not @peeked[@leg()] and @peeked.count(it => it) < @ride.peeks)

  @can_settle() and @peeks_left() > 0 and not @is_peeking()
}

pub fn Night.peek(edit self) {
  claim if old @can_peek() {
    @is_peeking() and @peeks_left() == old @peeks_left() - 1
  } else {
    identical(self, old self)
  }

  // It counts for the street that she's on. The ride, the clock and her earlier peeks don't change.
  claim identical(@ride, old @ride) and @now == old @now and @settled_at == old @settled_at
  claim @peeked[..@leg()] == old @peeked[..@leg()] and @guesses == old @guesses

  if @can_peek() { @peeked[@leg()] = true }
}

// She only gets to do this once.
pub fn Night.settle(edit self) {
  claim if old @can_settle() { @settled_at == @now } else { identical(self, old self) }

  // The ride, the clock, her peeks and her guess don't change.
  claim identical(@ride, old @ride) and @now == old @now and @peeked == old @peeked
  claim @guesses == old @guesses

  if @can_settle() { @settled_at = @now }
}

// The driveway is the last two seconds, so the gravel comes too late to settle by.
pub fn Night.is_on_gravel(self) -> Bool { arrival_time(@ride) - @now < settling_time }

// She can skip on our street too, since being refused would tell her where she is.
pub fn Night.can_skip(self) -> Bool {
  claim result == (@settled_at is none and @now <= arrival_time(@ride) - 2000)

  @settled_at is none and not @is_on_gravel()
}

// Whether this is the moment when she feels a turn begin, nods off, wakes or reaches the gravel.
spec fn is_noticed(ride: Ride, time: Int) -> Bool {
  (time % 7000 == 0 and not is_asleep_at(ride, time))
    or is_asleep_at(ride, time) != is_asleep_at(ride, time - 1)
    or time == arrival_time(ride) - 1999
}

// A skip is the same as waiting this long.
pub fn Night.time_to_skip(self) -> u32 {
  require @can_skip()
  spec end = @now + result

  // It stops at the next thing that she would notice.
  claim is_noticed(@ride, end) and every time in @now + 1..end { not is_noticed(@ride, time) }

  // It always gets somewhere, never ends the night, and never passes a turn that she'd have felt.
  claim @now < end < arrival_time(@ride)
  claim every leg in 1..@ride.route.size {
    if @now < leg * leg_time < end { @ride.felt_turn(leg) is none }
  }

  // From any other street, it leaves her all of the time that there is to settle on ours.
  claim if @leg() < @ride.route.size - 1 { end <= arrival_time(@ride) - leg_time }

  u32(@skip_end() - @now)
}

fn Night.skip_end(self) -> Int {
  if @ride.nap is some(slept) {
    if @is_asleep() { return nap_end(slept) }
    if @leg() + 1 == slept { return nap_start(slept) }
  }

  // Our street has no next corner, and any stop before the gravel would give that away in time.
  if @leg() == @ride.route.size - 1 { return arrival_time(@ride) - settling_time + 1 }
  (@leg() + 1) * leg_time
}

spec fn Night.after(self, time: u32) -> Night {
  var night = self
  night.advance(time)
  night
}

// However the time is cut into frames, it leaves the same night. So a skip is the same as waiting.
pub proof fn one_wait_is_like_two(night: Night, first: u32, second: u32, whole: u32) {
  require whole == first + second
  claim identical(night.after(first).after(second), night.after(whole))
}

pub fn Night.can_draw(self) -> Bool {
  claim result == not @is_guess_fixed()

  @settled_at is none and not @has_seen_home() and not @is_on_gravel()
}

// She can say where any leg was that she has been awake on.
pub fn Night.can_place(self, leg: Int) -> Bool {
  0 <= leg <= @last_leg_awake() and @ride.nap != leg
}

// Where her line has this leg.
pub fn Night.drawn_lane(self, leg: Int) -> Lane? {
  spec guess = @guesses.for_leg(@ride, leg)
  claim if guess is some(placed) {
    placed.leg != leg or result == placed.lane
  } else {
    result is none
  }

  // A right guess puts every leg of its part in its true place.
  claim if guess is some(placed) and placed.lane == @ride.route[placed.leg] and @can_place(leg) {
    result == @ride.route[leg]
  }

  (chosen, clues) = (try @guesses.for_leg(@ride, leg), @clues())
  proof if chosen.lane == @ride.route[chosen.leg] {
    right_guess_draws_route(@ride, @peeked, clues, chosen)
  }

  chosen.line(clues).lane_on(leg)
}

// Draws this leg's part of her line afresh, or with no lane, rubs that part out.
pub fn Night.draw(edit self, leg: Int, lane: Lane?) {
  require @can_place(leg)
  claim if not old @is_guess_fixed() {
    @guesses.for_leg(@ride, leg)
      == if lane is some(placed) { Guess { leg, lane: placed } } else { none }
  }

  // The other part doesn't move.
  claim if @ride.is_after_nap(leg) {
    @guesses.first == old @guesses.first
  } else {
    @guesses.second == old @guesses.second
  }

  claim identical(@ride, old @ride)
    and (@now, @peeked, @settled_at) == (old @now, old @peeked, old @settled_at)

  if not @can_draw() { return }
  guess = lane.map(placed => Guess { leg, lane: placed })
  if @ride.is_after_nap(leg) { @guesses.second = guess } else { @guesses.first = guess }
}

pub fn Night.outcome(self) -> Outcome? {
  spec arrival = arrival_time(@ride)
  claim (result is none) == not @is_over()

  // She's carried in exactly when she didn't peek on our street, and settled 2 to 8 seconds before
  // the car stopped.
  spec is_home_unseen = @now == arrival and not @has_seen_home()
  claim (result == :carried)
    == (is_home_unseen and (@settled_at is some(time) and 2000 <= arrival - time <= 8000))

  // A peek on our street gives her away when the car stops, whether or when she settled.
  claim (result == :caught) == (@now == arrival and @has_seen_home())
  claim if @has_seen_home() { result is none or result == :caught }

  // Each of the other endings gives the true reason.
  claim (result == :wide_awake) == (is_home_unseen and @settled_at is none)
  claim (result == :too_late)
    == (is_home_unseen and (@settled_at is some(time) and arrival - time < 2000))
  claim (result == :giggled)
    == (@now < arrival and (@settled_at is some(time) and @now - time == 8000))

  // Knowing the final street is enough: the first five seconds after the turn are always in time.
  claim if @is_over() and not @has_seen_home() and @settled_at is some(time) {
    if leg_at(@ride, time) == @ride.route.size - 1 and time < arrival and time % leg_time <= 5000 {
      result == :carried
    }
  }

  // She can't win by lying still the whole way.
  claim if @settled_at is some(time) {
    if leg_at(@ride, time) < @ride.route.size - 2 { result != :carried }
  }

  // Nor can she win by looking for our house.
  claim every leg, did_peek in @peeked {
    if did_peek and @ride.town.is_home(@ride.route[leg]) { result != :carried }
  }

  if not @is_over() { return none }
  if @has_seen_home() { return :caught }
  settled_at = @settled_at else return :wide_awake
  if @now < arrival_time(@ride) { return :giggled }
  if @now - settled_at < settling_time { :too_late } else { :carried }
}

// No moment for settling wins on two rides of different lengths.
pub proof fn no_moment_wins_two_lengths(a: Night, b: Night) {
  require a.outcome() == :carried and b.outcome() == :carried and a.settled_at == b.settled_at
  claim a.ride.route.size == b.ride.route.size
}

// Whether two nights have been the same to her so far: the map, the turns that she felt, her
// glimpses, when she slept and what she did. The cars may be in different places, and have
// different ways left to go and different naps to come, but neither has reached the driveway.
// Whatever shows during a ride has to be the same on both.
pub spec fn Night.seems_like(self, other: Night) -> Bool {
  (ours, theirs) = (@ride, other.ride)
  identical(ours.town, theirs.town)
    and ours.peeks == theirs.peeks
    and (@now, @peeked, @settled_at) == (other.now, other.peeked, other.settled_at)
    and (ours.nap == theirs.nap
      or not (has_nodded_off_by(ours, @now) or has_nodded_off_by(theirs, @now)))
    and @now <= min(arrival_time(ours), arrival_time(theirs)) - 2000
    and every leg, did_peek in @peeked {
      ours.felt_turn(leg) == theirs.felt_turn(leg)
        and (not did_peek
          or ours.town.glimpse(ours.route[leg]) == theirs.town.glimpse(theirs.route[leg]))
    }
}

// The cards and the buttons show only these.
pub proof fn night_gives_nothing_away(a: Night, b: Night) {
  require a.seems_like(b)
  claim a.clues() == b.clues() and a.outcome() == b.outcome()
  claim a.peeks_left() == b.peeks_left()
    and a.can_peek() == b.can_peek()
    and a.can_settle() == b.can_settle()
  claim a.can_draw() == b.can_draw() and a.can_skip() == b.can_skip()
  claim a.is_asleep() == b.is_asleep() and a.has_woken() == b.has_woken()
  claim a.last_leg_awake() == b.last_leg_awake()
  claim every leg: Int { a.can_place(leg) == b.can_place(leg) }
}

// Where a skip stops tells her nothing that waiting wouldn't. It's only shorter on one night if she
// nods off there, or reaches the gravel, when it's too late to draw or to be carried in.
pub proof fn skip_gives_nothing_away(a: Night, b: Night) {
  require a.seems_like(b) and a.can_skip() and b.can_skip()

  spec skipped = a.after(a.time_to_skip())
  claim skipped.now == a.now + a.time_to_skip() and not skipped.is_over()
  claim if a.time_to_skip() < b.time_to_skip() {
    (skipped.is_asleep() and not a.is_asleep())
      or (arrival_time(a.ride) - skipped.now < 2000 and not skipped.can_draw())
  }
}
