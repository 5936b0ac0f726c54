// Settling down, and how the night ends.
part of night

// It takes her this long to look asleep, and she can't keep still for longer than `still_time`.
pub const settling_time = 2000
pub const still_time = 8000

pub type Outcome = carried | caught | giggled | too_late | wide_awake

pub fn Night.can_settle(self) -> Bool {
  claim result == (@settled_at is none and @now < arrival_time(@ride) and not @is_asleep())

  @settled_at is none and not @is_over() and not @is_asleep()
}

// She only gets to do this once.
pub fn Night.settle(edit self) {
  claim if old @can_settle() { @settled_at == @now } else { identical(self, old self) }

  // The ride, the clock, her peeks and her guess don't change.
  claim identical(@ride, old @ride) and @now == old @now and @peeked == old @peeked
  claim @guesses == old @guesses

  if @can_settle() { @settled_at = @now }
}

pub fn Night.outcome(self) -> Outcome? {
  spec arrival = arrival_time(@ride)
  claim (result is none) == not @is_over()

  // She's carried in exactly when she didn't peek on our street, and settled 2 to 8 seconds before
  // the car stopped.
  spec is_home_unseen = @now == arrival and not @has_seen_home()
  claim (result == :carried)
    == (is_home_unseen and (@settled_at is some(time) and 2000 <= arrival - time <= 8000))

  // A peek on our street gives her away when the car stops, whether or when she settled.
  claim (result == :caught) == (@now == arrival and @has_seen_home())
  claim if @has_seen_home() { result is none or result == :caught }

  // Each of the other endings gives the true reason.
  claim (result == :wide_awake) == (is_home_unseen and @settled_at is none)
  claim (result == :too_late)
    == (is_home_unseen and (@settled_at is some(time) and arrival - time < 2000))
  claim (result == :giggled)
    == (@now < arrival and (@settled_at is some(time) and @now - time == 8000))

  // Knowing the final street is enough: the first five seconds after the turn are always in time.
  claim if @is_over() and not @has_seen_home() and @settled_at is some(time) {
    if leg_at(@ride, time) == @ride.route.size - 1 and time < arrival and time % leg_time <= 5000 {
      result == :carried
    }
  }

  // She can't win by lying still the whole way.
  claim if @settled_at is some(time) {
    if leg_at(@ride, time) < @ride.route.size - 2 { result != :carried }
  }

  // Nor can she win by looking for our house.
  claim every leg, did_peek in @peeked {
    if did_peek and @ride.town.is_home(@ride.route[leg]) { result != :carried }
  }

  if not @is_over() { return none }
  if @has_seen_home() { return :caught }
  settled_at = @settled_at else return :wide_awake
  if @now < arrival_time(@ride) { return :giggled }
  if @now - settled_at < settling_time { :too_late } else { :carried }
}

// No moment for settling wins on two rides of different lengths.
pub proof fn no_moment_wins_two_lengths(a: Night, b: Night) {
  require a.outcome() == :carried and b.outcome() == :carried and a.settled_at == b.settled_at
  claim a.ride.route.size == b.ride.route.size
}
