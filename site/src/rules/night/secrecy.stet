// The proofs that nothing gives the route away. Those in words.stet and art/ build on these.
part of night

// Whether two nights have been the same to her so far: the map, the turns that she felt, her
// glimpses, when she slept and what she did. The cars may be in different places, and have
// different ways left to go and different naps to come, but neither has reached the driveway.
// Whatever shows during a ride has to be the same on both.
pub spec fn Night.seems_like(self, other: Night) -> Bool {
  (ours, theirs) = (@ride, other.ride)
  identical(ours.town, theirs.town)
    and ours.peeks == theirs.peeks
    and (@now, @peeked, @settled_at) == (other.now, other.peeked, other.settled_at)
    and (ours.nap == theirs.nap
      or not (has_nodded_off_by(ours, @now) or has_nodded_off_by(theirs, @now)))
    and @now <= min(arrival_time(ours), arrival_time(theirs)) - 2000
    and every leg, did_peek in @peeked {
      ours.felt_turn(leg) == theirs.felt_turn(leg)
        and (not did_peek
          or ours.town.glimpse(ours.route[leg]) == theirs.town.glimpse(theirs.route[leg]))
    }
}

// The cards and the buttons show only these.
pub proof fn night_gives_nothing_away(a: Night, b: Night) {
  require a.seems_like(b)
  claim a.clues() == b.clues() and a.outcome() == b.outcome()
  claim a.peeks_left() == b.peeks_left()
    and a.can_peek() == b.can_peek()
    and a.can_settle() == b.can_settle()
  claim a.can_draw() == b.can_draw() and a.can_skip() == b.can_skip()
  claim a.is_asleep() == b.is_asleep() and a.has_woken() == b.has_woken()
  claim a.last_leg_awake() == b.last_leg_awake()
  claim every leg: Int { a.can_place(leg) == b.can_place(leg) }
}

spec fn Night.after_drawing(self, leg: Int, lane: Lane?) -> Night {
  require @can_place(leg)

  var night = self
  night.draw(leg, lane)
  night
}

// Whatever she draws, the nights still seem alike, and have the same guesses. So the proofs about
// her marks and her note, which ask for that, cover any guess.
pub proof fn crayon_gives_nothing_away(a: Night, b: Night, leg: Int, lane: Lane?) {
  require a.seems_like(b) and a.guesses == b.guesses and a.can_place(leg) and b.can_place(leg)
  claim a.after_drawing(leg, lane).seems_like(b.after_drawing(leg, lane))
  claim a.after_drawing(leg, lane).guesses == b.after_drawing(leg, lane).guesses
}

// Where a skip stops tells her nothing that waiting wouldn't. It's only shorter on one night if she
// nods off there, or reaches the gravel, when it's too late to draw or to be carried in.
pub proof fn skip_gives_nothing_away(a: Night, b: Night) {
  require a.seems_like(b) and a.can_skip() and b.can_skip()

  spec skipped = a.after(a.time_to_skip())
  claim skipped.now == a.now + a.time_to_skip() and not skipped.is_over()
  claim if a.time_to_skip() < b.time_to_skip() {
    (skipped.is_asleep() and not a.is_asleep())
      or (arrival_time(a.ride) - skipped.now < 2000 and not skipped.can_draw())
  }
}
