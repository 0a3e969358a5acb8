// The simulated mount. It moves a second at a time, and only when it's told to.
import ./clock { Time, horizon, last_time }
import ./pass { Pass }
import ./refusal { Refusal }
import ./schedule { Schedule }

pub type Mount { pub readonly now: Time, pub readonly schedule: Schedule = Schedule.new() }

pub fn Mount.new(now: Time) -> Mount { Mount { now } }

pub fn Mount.book(edit self, pass: Frozen<Pass>) fails Refusal { @schedule.book(pass, @now) }

pub fn Mount.cancel(edit self, name: Str) fails Refusal { @schedule.cancel(name) }

pub fn Mount.advance(edit self, seconds: Time) fails Refusal {
  if seconds > horizon or @now + seconds > last_time { fail Refusal.too_far_ahead }
  @now += seconds
  @schedule.drop_ended(@now)
}
