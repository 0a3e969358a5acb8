// The simulated mount. It moves a second at a time, and only when it's told to.
import ./clock { Time, horizon, last_time }
import ./refusal { Refusal }

pub type Mount { pub readonly now: Time }

pub fn Mount.new(now: Time) -> Mount { Mount { now } }

pub fn Mount.advance(edit self, seconds: Time) fails Refusal {
  if seconds > horizon or @now + seconds > last_time { fail Refusal.too_far_ahead }
  @now += seconds
}
