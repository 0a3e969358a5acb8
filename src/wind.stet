// When the wind requires the dish to be stowed.
import ./clock { Time }

// In km/h.
pub type WindSpeed = Int where 0 <= it <= 500

// The dish comes out at a lower speed than it stows at, and after a wait, so gusts don't flap it.
const stow_speed = 70
const calm_speed = 50
const calm_seconds = 300

type Alarm = raised | clear_from(Int)

pub type Wind { pub readonly speed: WindSpeed = 0, alarm: Alarm = :clear_from(0) }
  claim if @speed >= stow_speed { @alarm is :raised }
  claim if @speed < calm_speed { @alarm is not :raised }

pub fn Wind.calm() -> Wind { Wind {} }

// Whether a stow is in force at `now`, and the time at which it ends has been set.
pub spec fn is_waiting(wind: Wind, now: Int) -> Bool {
  wind.alarm is :clear_from(end) and now < end
}

// Whether the dish has to be stowed at `time`, if the wind changed to `speed` at `now`.
pub spec fn is_stow_due(before: Wind, speed: Int, now: Time, time: Time) -> Bool {
  if speed >= 70 { return true }
  if not before.requires_stow(now) { return false }
  if speed >= 50 { return true }

  // The wait begins when the wind falls below 50, and a further lull doesn't move its end.
  if before.speed >= 50 { time < now + 300 } else { before.requires_stow(time) }
}

pub fn Wind.requires_stow(self, now: Time) -> Bool {
  match @alarm {
    :raised => true
    :clear_from(time) => now < time
  }
}

pub fn Wind.set_speed(edit self, speed: WindSpeed, now: Time) {
  if speed >= stow_speed or (speed >= calm_speed and @requires_stow(now)) {
    @alarm = :raised
  } else if @alarm is :raised {
    @alarm = :clear_from(now + calm_seconds)
  }

  @speed = speed
}

test "the dish stows at 70 km/h, and comes out after five unbroken minutes below 50" {
  var wind = Wind.calm()
  wind.set_speed(69, 0)
  expect not wind.requires_stow(0)
  wind.set_speed(70, 10)
  expect wind.requires_stow(10)
  wind.set_speed(50, 20)
  expect wind.requires_stow(9999)

  wind.set_speed(49, 100)
  wind.set_speed(50, 399)  // This gust starts the wait again.
  wind.set_speed(49, 400)
  wind.set_speed(10, 500)  // This lull doesn't.
  expect wind.requires_stow(699) and not wind.requires_stow(700)
  wind.set_speed(69, 700)
  expect not wind.requires_stow(700)
}
