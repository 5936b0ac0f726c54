// The nap's times: when she nods off, and when she wakes. ../nap.stet says which naps are fair.
part of night

// She nods off this long before the corner into the slept street, and wakes this long after the
// corner out of it.
const nodding_time = 1000
const waking_time = 2000

fn nap_start(slept: Int) -> Int { slept * leg_time - nodding_time }

fn nap_end(slept: Int) -> Int { (slept + 1) * leg_time + waking_time }

fn has_nodded_off_by(ride: Ride, time: Int) -> Bool {
  ride.nap is some(leg) and time >= nap_start(leg)
}

fn has_woken_by(ride: Ride, time: Int) -> Bool { ride.nap is some(leg) and time >= nap_end(leg) }

fn is_asleep_at(ride: Ride, time: Int) -> Bool {
  claim result == (ride.nap is some(leg) and 7000 * leg - 1000 <= time < 7000 * (leg + 1) + 2000)

  has_nodded_off_by(ride, time) and not has_woken_by(ride, time)
}

pub fn Night.is_asleep(self) -> Bool { is_asleep_at(@ride, @now) }

pub fn Night.has_woken(self) -> Bool { has_woken_by(@ride, @now) }

// The leg that the car is on, or while she's asleep, the one that she nodded off on.
pub fn Night.last_leg_awake(self) -> Int {
  claim 0 <= result <= @leg() and @ride.nap != result

  if @ride.nap is some(slept) and @is_asleep() { slept - 1 } else { @leg() }
}
