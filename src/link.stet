// Decides whether there's a link, and what the transmitter does, in the second that's about to run.
import ./angle { degree }
import ./beam
import ./booking { is_in_view }
import ./dish { Dish }
import ./mount { Mount }
import ./pass { Direction, Pass }
import ./skyline { Skyline, Sweep, is_below, is_hidden }

// Why there is no link. A plan gives `busy`, and never `handover`.
pub type Outage = no_pass | wind | skyline | handover | busy | unwinding | slewing

// It's `on` with a link, and sends a `carrier` for a test alone.
pub type Transmitter = off | on | carrier

spec fn aim_of(dish: Dish) -> Direction {
  Direction { bearing: dish.twist, elevation: dish.elevation }
}

// The first reason that applies in a second in which the satellite goes from `now` to `next`.
spec fn first_reason(mount: Mount, next_dish: Dish, now: Direction, next: Direction) -> Outage? {
  if mount.wind.requires_stow(mount.now) { return :wind }
  if is_hidden(mount.skyline, now, next) { return :skyline }
  if beam.pointing_error(mount.dish, now) > degree
      or beam.pointing_error(next_dish, next) > degree {
    return if mount.duty.course is some(course) and course.is_unwinding {
      :unwinding
    } else {
      :slewing
    }
  }

  if is_hidden(mount.skyline, aim_of(mount.dish), aim_of(next_dish)) { :skyline } else { none }
}

// If several reasons apply, it gives one that a faster dish wouldn't cure.
pub fn outage(mount: Mount) -> Outage? {
  claim (result == :no_pass)
    == every it in mount.schedule.bookings { not (it.pass.start <= mount.now < it.pass.end()) }
  claim if mount.followed() is some(pass) {
    at = mount.now - pass.start
    result == first_reason(mount, mount.next_dish(), pass.path[at], pass.path[at + 1])
  }

  claim if result != :no_pass and mount.followed() is none {
    if mount.wind.requires_stow(mount.now) {
      result == :wind
    } else if any it in mount.schedule.bookings { is_in_view(it.pass, mount.skyline, mount.now) } {
      result == :handover
    } else {
      result == :skyline
    }
  }

  under_way = mount.schedule.started_by(mount.now)
  if under_way.is_empty() { return :no_pass }
  if mount.must_stow() { return :wind }

  pass = mount.followed() else {
    is_any_in_view = under_way.any(it => not mount.skyline.hides(it.pass, mount.now))
    return if is_any_in_view { :handover } else { :skyline }
  }

  if mount.skyline.hides(pass, mount.now) { return :skyline }

  (dish, next) = (mount.dish, mount.next_dish())
  if not (beam.holds(dish, pass.direction_at(mount.now))
      and beam.holds(next, pass.direction_at(mount.now + 1))) {
    return if mount.mode() is :unwinding { :unwinding } else { :slewing }
  }

  // A dish that lags a little can still face a shed that the satellite has cleared.
  if mount.skyline.blocks(sweep_of(dish, next)) { :skyline } else { none }
}

fn sweep_of(dish: Dish, next: Dish) -> Sweep {
  Sweep.between((dish.twist, dish.elevation), (next.twist, next.elevation))
}

// Returns why there's no link with one pass, which is under way.
pub fn outage_for(mount: Mount, pass: Pass) -> Outage? {
  // Only the pass that's followed is covered, so no second is covered for two.
  claim (result is none) == (mount.follows(pass) and outage(mount) is none)
  claim (result == :busy)
    == (not mount.follows(pass)
      and not mount.wind.requires_stow(mount.now)
      and is_in_view(pass, mount.skyline, mount.now))

  if mount.follows(pass) { return outage(mount) }
  if mount.must_stow() { return :wind }
  if mount.skyline.hides(pass, mount.now) { :skyline } else { :busy }
}

spec fn is_between(value: Int, a: Int, b: Int) -> Bool { a <= value <= b or b <= value <= a }

pub fn transmitter(mount: Mount) -> Transmitter {
  // The transmitter is silent if the dish points below the skyline at any moment of the second.
  claim if result is not :off {
    every twist: Int, elevation: Int {
      if is_between(twist, mount.dish.twist, mount.next_dish().twist)
          and is_between(elevation, mount.dish.elevation, mount.next_dish().elevation) {
        not is_below(mount.skyline, twist, elevation)
      }
    }
  }

  // It's silent in high wind, and through the wait that follows.
  claim if mount.wind.speed >= 70 or mount.wind.requires_stow(mount.now) { result is :off }

  // It's on whenever there's no reason for a gap.
  claim (result is :on) == (outage(mount) is none)

  // A carrier never outlasts its time, and until then only the wind or the skyline silences it.
  claim if mount.now >= mount.carrier_until { result is not :carrier }
  claim if mount.now < mount.carrier_until and result is :off {
    mount.wind.requires_stow(mount.now)
      or is_hidden(mount.skyline, aim_of(mount.dish), aim_of(mount.next_dish()))
  }

  if outage(mount) is none { return :on }

  // A carrier needs no link, but the wind and the skyline still silence it. The outage doesn't say
  // whether they do, since it gives only the first reason.
  if mount.now >= mount.carrier_until or mount.must_stow() { return :off }
  if mount.skyline.blocks(sweep_of(mount.dish, mount.next_dish())) { :off } else { :carrier }
}

// Returns none until the pass rises, or in a stow until it starts.
pub fn pointing_error(mount: Mount) -> Int? {
  pass = try if mount.must_stow() { mount.reported() } else { mount.followed() }
  if mount.now < pass.start { return none }
  beam.pointing_error(mount.dish, pass.direction_at(mount.now))
}

// Returns none if there is no link.
pub fn signal(mount: Mount) -> F64? {
  if outage(mount) is none { beam.signal(try pointing_error(mount)) } else { none }
}
