// When she can skip, and where a skip stops.
part of night

// She can skip on our street too, since being refused would tell her where she is.
pub fn Night.can_skip(self) -> Bool {
  claim result == (@settled_at is none and @now <= arrival_time(@ride) - 2000)

  @settled_at is none and not @is_on_gravel()
}

// Whether this is the moment when she feels a turn begin, nods off, wakes or reaches the gravel.
spec fn is_noticed(ride: Ride, time: Int) -> Bool {
  (time % 7000 == 0 and not is_asleep_at(ride, time))
    or is_asleep_at(ride, time) != is_asleep_at(ride, time - 1)
    or time == arrival_time(ride) - 1999
}

// A skip is the same as waiting this long.
pub fn Night.time_to_skip(self) -> u32 {
  require @can_skip()
  spec end = @now + result

  // It stops at the next thing that she would notice.
  claim is_noticed(@ride, end) and every time in @now + 1..end { not is_noticed(@ride, time) }

  // It always gets somewhere, never ends the night, and never passes a turn that she'd have felt.
  claim @now < end < arrival_time(@ride)
  claim every leg in 1..@ride.route.size {
    if @now < leg * leg_time < end { @ride.felt_turn(leg) is none }
  }

  // From any other street, it leaves her all of the time that there is to settle on ours.
  claim if @leg() < @ride.route.size - 1 { end <= arrival_time(@ride) - leg_time }

  u32(@skip_end() - @now)
}

fn Night.skip_end(self) -> Int {
  if @ride.nap is some(slept) {
    if @is_asleep() { return nap_end(slept) }
    if @leg() + 1 == slept { return nap_start(slept) }
  }

  // Our street has no next corner, and any stop before the gravel would give that away in time.
  if @leg() == @ride.route.size - 1 { return arrival_time(@ride) - settling_time + 1 }
  (@leg() + 1) * leg_time
}
