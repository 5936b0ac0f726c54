// When she can use her crayon, and what it changes. ../guess.stet turns a guess into a line.
part of night

// Once this is true, night.stet claims that no method changes her guess.
spec fn Night.is_guess_fixed(self) -> Bool {
  @settled_at is not none or @has_seen_home() or @now > arrival_time(@ride) - 2000
}

pub fn Night.can_draw(self) -> Bool {
  claim result == not @is_guess_fixed()

  @settled_at is none and not @has_seen_home() and not @is_on_gravel()
}

// She can say where any leg was that she has been awake on.
pub fn Night.can_place(self, leg: Int) -> Bool {
  0 <= leg <= @last_leg_awake() and @ride.nap != leg
}

// Where her line has this leg.
pub fn Night.drawn_lane(self, leg: Int) -> Lane? {
  spec guess = @guesses.for_leg(@ride, leg)
  claim if guess is some(placed) {
    placed.leg != leg or result == placed.lane
  } else {
    result is none
  }

  // A right guess puts every leg of its part in its true place.
  claim if guess is some(placed) and placed.lane == @ride.route[placed.leg] and @can_place(leg) {
    result == @ride.route[leg]
  }

  (chosen, clues) = (try @guesses.for_leg(@ride, leg), @clues())
  proof if chosen.lane == @ride.route[chosen.leg] {
    right_guess_draws_route(@ride, @peeked, clues, chosen)
  }

  chosen.line(clues).lane_on(leg)
}

// Draws this leg's part of her line afresh, or with no lane, rubs that part out.
pub fn Night.draw(edit self, leg: Int, lane: Lane?) {
  require @can_place(leg)
  claim if not old @is_guess_fixed() {
    @guesses.for_leg(@ride, leg)
      == if lane is some(placed) { Guess { leg, lane: placed } } else { none }
  }

  // The other part doesn't move.
  claim if @ride.is_after_nap(leg) {
    @guesses.first == old @guesses.first
  } else {
    @guesses.second == old @guesses.second
  }

  claim identical(@ride, old @ride)
    and (@now, @peeked, @settled_at) == (old @now, old @peeked, old @settled_at)

  if not @can_draw() { return }
  guess = lane.map(placed => Guess { leg, lane: placed })
  if @ride.is_after_nap(leg) { @guesses.second = guess } else { @guesses.first = guess }
}
