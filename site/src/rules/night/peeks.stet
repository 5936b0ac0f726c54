// Her peeks, and the clues that she has from them and from the turns.
part of night

pub fn Night.peeks_left(self) -> Int { @ride.peeks - @peeked.count(it => it) }

// A peek lasts until the next corner, unless she settles down or nods off first.
pub fn Night.is_peeking(self) -> Bool {
  @peeked[@leg()] and @settled_at is none and not @is_asleep()
}

pub fn Night.can_peek(self) -> Bool {
  // Until she settles or the car stops, she can have one peek on each street while they last,
  // except in her sleep.
  spec is_awake_in_car = @settled_at is none and @now < arrival_time(@ride) and not @is_asleep()
  claim result
    == (is_awake_in_car and not @peeked[@leg()] and @peeked.count(it => it) < @ride.peeks)

  @can_settle() and @peeks_left() > 0 and not @is_peeking()
}

pub fn Night.peek(edit self) {
  claim if old @can_peek() {
    @is_peeking() and @peeks_left() == old @peeks_left() - 1
  } else {
    identical(self, old self)
  }

  // It counts for the street that she's on. The ride, the clock and her earlier peeks don't change.
  claim identical(@ride, old @ride) and @now == old @now and @settled_at == old @settled_at
  claim @peeked[..@leg()] == old @peeked[..@leg()] and @guesses == old @guesses

  if @can_peek() { @peeked[@leg()] = true }
}

fn Night.has_seen_home(self) -> Bool {
  claim result == any leg, did_peek in @peeked { did_peek and @ride.town.is_home(@ride.route[leg]) }

  @peeked.get(@ride.route.size - 1) == true
}

// Whether she peeked on each leg before this one. A night that ended early has no record of its
// later legs, and she didn't peek on those.
pub fn Night.peeks_before(self, leg: Int) -> List<Bool> {
  List.filled_by(leg, earlier => @peeked.get(earlier) == true)
}

pub fn Night.clues(self) -> List<Clue> {
  // She has felt every turn that she was awake for, and has a glimpse of just the streets where she
  // peeked.
  claim @ride.gives(@peeked, result)
  claim every leg in 1..result.size {
    (result[leg].turn is none) == is_asleep_at(@ride, leg * leg_time)
  }

  @ride.clues(@peeked)
}
