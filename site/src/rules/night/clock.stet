// The clock: which leg the car is on, and how time passes until the night is over.
part of night

pub const leg_time = 7000

pub fn arrival_time(ride: Ride) -> Int { ride.route.size * leg_time }

// The leg that the car is on. Once it has stopped, it stays on the last one.
pub fn leg_at(ride: Ride, time: Int) -> Int {
  claim 0 <= result < ride.route.size
  claim if 0 <= time < arrival_time(ride) { result * leg_time <= time < (result + 1) * leg_time }
  claim if time >= arrival_time(ride) { result == ride.route.size - 1 }

  (time / leg_time).clamp(0, ride.route.size - 1)
}

pub fn Night.leg(self) -> Int { @peeked.size - 1 }

// The driveway is the last two seconds, so the gravel comes too late to settle by.
pub fn Night.is_on_gravel(self) -> Bool { arrival_time(@ride) - @now < settling_time }

// The night ends when the car stops, or sooner if she can't keep still any longer.
fn Night.end_time(self) -> Int {
  settled_at = @settled_at else return arrival_time(@ride)
  min(settled_at + still_time, arrival_time(@ride))
}

pub fn Night.is_over(self) -> Bool {
  claim result
    == (@now == arrival_time(@ride) or (@settled_at is some(time) and @now - time == 8000))

  @now == @end_time()
}

pub fn Night.advance(edit self, time: u32) {
  // The car only goes forward, and what she has seen stays as it was.
  claim old @now <= @now <= old @now + time
  claim @now == old @now + time or @is_over()
  claim @peeked[..old @peeked.size] == old @peeked and @peeks_left() == old @peeks_left()
  claim identical(@ride, old @ride) and @settled_at == old @settled_at and @guesses == old @guesses

  now = min(@now + time, @end_time())
  @peeked.grow_by(leg_at(@ride, now) + 1 - @peeked.size, false)
  @now = now
}

spec fn Night.after(self, time: u32) -> Night {
  var night = self
  night.advance(time)
  night
}

// However the time is cut into frames, it leaves the same night. So a skip is the same as waiting.
pub proof fn one_wait_is_like_two(night: Night, first: u32, second: u32, whole: u32) {
  require whole == first + second
  claim identical(night.after(first).after(second), night.after(whole))
}
