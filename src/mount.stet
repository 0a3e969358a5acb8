// The simulated mount. It moves a second at a time, and only when it's told to.
import ./angle { zenith }
import ./booking { Booking, can_meet, is_timed_by }
import ./clock { Time, horizon, last_time }
import ./course { can_follow, is_current, twist_on }
import ./dish { Dish, Limits }
import ./duty {
  Duty, is_booked, is_for_dish, is_holding, prove_leaves_time, is_recent, is_safe_until, is_soonest,
  is_steered, leaves_time, prove_stays_safe, takes_none_overruled,
}
import ./handover
import ./overruled { is_overruled }
import ./pass { Pass }
import ./refusal { Refusal }
import ./schedule { Schedule, can_book }
import ./skyline { Skyline }
import ./wind { Wind, WindSpeed, is_stow_due, is_waiting }

pub type Mode = idle | preparing | tracking | unwinding | stowing | stowed

pub type CarrierSeconds = Int where 0 <= it <= 600

// `duty` is dropped while the dish is stowed, so that it's decided afresh. `steer` keeps it up to
// date after each change. A test carrier is asked for in each second before `carrier_until`.
pub type Mount {
  pub readonly now: Time,
  pub readonly dish: Dish,
  pub readonly schedule: Schedule = Schedule.new(),
  pub readonly skyline: Frozen<Skyline> = Frozen.of(Skyline.flat()),
  pub readonly wind: Wind = Wind.calm(),
  pub readonly duty: Duty = Duty {},
  pub readonly carrier_until: Int = 0,
}
  claim if @duty.course is some(course) { course.limit == @dish.limits.twist }
  claim every booking in @schedule.bookings { booking.pass.end() > @now }
  claim every booking in @schedule.bookings { is_timed_by(booking, @skyline) }
  claim (@duty.course is none)
    == (@wind.requires_stow(@now) or every it in @schedule.bookings { not it.wants_dish(@now) })
  claim is_for_dish(@schedule, @dish)
  claim if @duty.course is some(course) {
    is_current(course, @now) and is_booked(course, @schedule, @now, @duty.review_at)
  }
  claim if @duty.course is some(course) { leaves_time(course, @schedule, @now, @dish) }
  claim if @duty.course is some(course) {
    is_safe_until(@duty.review_at, course.pass, @schedule, @now, @dish)
  }
  claim if @wind.requires_stow(@now) { @duty == Duty {} }
  // The dish waits only for the next pass to rise, with none up, unless it left early.
  claim if @duty.course is some(course) and not @duty.was_called {
    is_soonest(course.rise, @schedule, @now)
  }
  // A pass keeps its one course until it's interrupted. `advance` is made of ticks.
  claim every method except [advance] { is_steered(@duty.course, old @duty.course, @now, @dish) }
  // The dish never leaves anything for a pass that will rise while a higher one is up.
  claim every method except [advance] { takes_none_overruled(@duty, old @duty, @schedule, @now) }
  claim if is_waiting(@wind, @now) { @wind.speed < 50 }
  // Nothing but the wind or the clock begins or ends a stow.
  claim every method except [set_wind] { @wind == old @wind }
  claim every method except [set_skyline] { @skyline == old @skyline }
  // Nothing but a new carrier moves the end of one.
  claim every method except [set_carrier] { @carrier_until == old @carrier_until }
  claim every method except [book, cancel, set_skyline, tick, advance] {
    @schedule == old @schedule
  }
  // The dish moves only as the clock does, so it can't get around its speeds or its limit.
  claim every method except [tick, advance] { @now == old @now and @dish == old @dish }
  claim every method { @dish.limits == old @dish.limits }

pub fn Mount.new(limits: Limits, now: Time) -> Mount {
  claim result.now == now and result.dish.limits == limits
  claim every time: Time { not result.wind.requires_stow(time) }
  claim result.carrier_until <= now

  Mount { now, dish: Dish.new(limits) }
}

pub fn Mount.book(edit self, pass: Frozen<Pass>) fails Refusal {
  claim succeeds == can_book(old @schedule, pass, @now)
  claim if succeeds { @schedule.bookings.any(it => it.pass == pass) } else { self == old self }
  claim every other in old @schedule.bookings { @schedule.bookings.has(other) }

  @schedule.book(Frozen.of(Booking.new(pass, @skyline, @dish.limits.twist)), @now)
  steer(edit @duty, @schedule, @wind, @now, @dish)
}

pub fn Mount.cancel(edit self, name: Str) fails Refusal {
  claim succeeds == (old @schedule.bookings).any(it => it.pass.name == name)
  claim @schedule.bookings == (old @schedule.bookings).filter(it => it.pass.name != name)
  claim if fails { self == old self }

  @schedule.cancel(name)
  steer(edit @duty, @schedule, @wind, @now, @dish)
}

pub fn Mount.set_skyline(edit self, skyline: Frozen<Skyline>) {
  claim @skyline == skyline

  // The same passes stay booked.
  claim @schedule.bookings.size == old @schedule.bookings.size
  claim every i in 0..@schedule.bookings.size {
    @schedule.bookings[i].pass == (old @schedule.bookings)[i].pass
  }

  @skyline = skyline
  @schedule.retime(skyline)
  steer(edit @duty, @schedule, @wind, @now, @dish)
}

pub fn Mount.set_wind(edit self, speed: WindSpeed) {
  claim @wind.speed == speed

  // At 70 km/h the dish stows, until the wind has been below 50 for 300 seconds.
  claim every time: Time {
    if time >= @now {
      @wind.requires_stow(time) == is_stow_due(old @wind, speed, @now, time)
    }
  }

  @wind.set_speed(speed, @now)
  steer(edit @duty, @schedule, @wind, @now, @dish)
}

pub fn Mount.set_carrier(edit self, seconds: CarrierSeconds) {
  claim @carrier_until == @now + seconds and is_same_but_for_carrier(self, old self)

  @carrier_until = @now + seconds
}

pub spec fn is_same_but_for_carrier(a: Mount, b: Mount) -> Bool {
  identical(Mount { ..a, carrier_until: b.carrier_until }, b)
}

// Only claims call this, as they can't call `tick`. To a proof, it's none if `tick` doesn't return.
fn ticked(mount: Mount) -> Mount? {
  var next = copy mount
  next.tick()
  next
}

// The mount after it has been left alone for that long.
pub spec fn after(mount: Mount, seconds: Int) -> Mount? {
  if seconds <= 0 { mount } else { ticked(try after(mount, seconds - 1)) }
}

pub fn Mount.advance(edit self, seconds: Time) fails Refusal {
  claim succeeds == (seconds <= 14 * 86_400 and old @now + seconds <= last_time)
  claim if succeeds {
    after(old self, seconds) == self and @now == old @now + seconds
  } else {
    self == old self
  }

  if seconds > horizon or @now + seconds > last_time { fail Refusal.too_far_ahead }
  for second in 0..seconds {
    invariant after(old self, second) == self and @now == old @now + second

    @tick()
  }
}

// Runs one second.
pub fn Mount.tick(edit self) {
  claim @now == old @now + 1 and @dish == (old self).next_dish()

  // No pass is dropped before it ends.
  claim every it in old @schedule.bookings { it.pass.end() <= @now or @schedule.bookings.has(it) }

  // The dish leaves a pass before it sets only for a higher one.
  claim every it in old @schedule.bookings {
    if is_holding(it, old @duty, old @now) and @now < it.set {
      @duty.course is some(course)
        and (course.pass == it.pass or course.pass.rank() > it.pass.rank())
    }
  }

  // Only a pass with a priority is ever left early.
  claim if @duty.was_called and not old @duty.was_called {
    any it in @schedule.bookings { it.pass.priority is not none }
  }

  claim every it in @schedule.bookings { (old @schedule.bookings).has(it) }

  spec before = self
  @dish = @next_dish()
  @now += 1
  @schedule.drop_ended(@now)
  if @now >= @duty.review_at {
    steer(edit @duty, @schedule, @wind, @now, @dish)
  } else if edit @duty.course is some(course) {
    course.follow(@now, @dish)
    proof prove_stays_safe(
      before.duty.review_at, course.pass, before.schedule, before.now, before.dish, @dish,
      @schedule,
    )
    proof prove_leaves_time(course, before.duty.review_at, @schedule, @now, @dish)
  }
}

// Returns the dish as it will be in a second.
pub fn Mount.next_dish(self) -> Dish {
  claim result.limits == @dish.limits

  // The dish never turns faster than its motors can.
  claim (result.twist - @dish.twist).abs() <= @dish.limits.azimuth_speed
  claim (result.elevation - @dish.elevation).abs() <= @dish.limits.elevation_speed

  // In high wind, and through the wait that follows, the dish heads straight up as fast as it can.
  claim if @wind.speed >= 70 or @wind.requires_stow(@now) {
    result.twist == @dish.twist
      and result.elevation == min(@dish.elevation + @dish.limits.elevation_speed, zenith)
  }

  // Otherwise it heads for the satellite as fast as it can, on the leg that's reported.
  claim if @duty.course is some(course) {
    at = max(@now + 1, course.rise) - course.pass.start
    (turn, climb) = (@dish.limits.azimuth_speed, @dish.limits.elevation_speed)
    result.twist
        == max(@dish.twist - turn, min(twist_on(course.leg, course.pass, at), @dish.twist + turn))
      and result.elevation == max(
        @dish.elevation - climb,
        min(course.pass.path[at].elevation, @dish.elevation + climb),
      )
  }

  // No second is spent on a pass while a higher one is up, or if it leaves the dish late for one
  // that isn't overruled.
  claim every other in @schedule.bookings {
    if @duty.course is some(course)
        and other.pass.rank() > course.pass.rank()
        and other.rise < other.set
        and @now < other.set {
      @now < other.rise
        and (can_meet(other, result, other.rise - (@now + 1))
          or is_overruled(other, @schedule, @now))
    }
  }

  if @must_stow() { return @dish.turned_toward(@dish.twist, zenith) }
  course = @duty.course else return @dish
  course.moved(@dish)
}

// Returns the pass that has the dish, once it has risen.
pub fn Mount.followed(self) -> read Pass? {
  course = try @duty.course
  if @now < course.rise { none } else { course.pass.value }
}

// Whether no pass has a priority, and the dish hasn't left one early.
pub spec fn has_no_priorities(mount: Mount) -> Bool {
  not mount.duty.was_called and every it in mount.schedule.bookings { it.pass.priority is none }
}

pub fn Mount.follows(self, pass: Pass) -> Bool {
  // Without priorities, the dish follows whichever pass is under way, unless it has to stow.
  claim every it in @schedule.bookings {
    if has_no_priorities(self) and it.pass == pass {
      result == (pass.start <= @now and not @wind.requires_stow(@now))
    }
  }

  @followed() is some(followed) and followed.name == pass.name
}

// Returns the pass that a status is about.
pub fn Mount.reported(self) -> read Pass? {
  if @must_stow() {
    (try @schedule.bookings.first()).pass.value
  } else {
    (try @duty.course).pass.value
  }
}

pub fn Mount.must_stow(self) -> Bool { @wind.requires_stow(@now) }

pub fn Mount.mode(self) -> Mode {
  // A pass that can be followed without unwinding is followed that way.
  claim if @duty.course is some(course) and can_follow(course.pass, 0, @dish.limits.twist) {
    result is not :unwinding
  }

  if @must_stow() {
    return if @dish.elevation == zenith { :stowed } else { :stowing }
  }

  course = @duty.course else return :idle
  if @now < course.rise { :preparing } else if course.is_unwinding { :unwinding } else { :tracking }
}

// This takes fields and not a Mount, since it's what makes the mount's claims true again.
fn steer(edit duty: Duty, schedule: Schedule, wind: Wind, now: Time, dish: Dish) {
  proved require is_recent(duty, schedule, now, dish) and is_for_dish(schedule, dish)

  duty = if wind.requires_stow(now) { Duty {} } else { handover.decide(schedule, duty, now, dish) }
}
