// The simulated mount. It moves a second at a time, and only when it's told to.
import ./angle { zenith }
import ./booking { Booking, is_timed_by }
import ./clock { Time, horizon, last_time }
import ./course { Course, begins_well, can_follow, continues, is_current, twist_on }
import ./dish { Dish, Limits }
import ./handover { Duty }
import ./pass { Pass }
import ./refusal { Refusal }
import ./schedule { Schedule, can_book }
import ./skyline { Skyline }
import ./wind { Wind, WindSpeed, is_stow_due, is_waiting }

pub type Mode = idle | preparing | tracking | unwinding | stowing | stowed

// `duty` is dropped while the dish is stowed, so that it's decided afresh. `steer` keeps it up to
// date after each change.
pub type Mount {
  pub readonly now: Time,
  pub readonly dish: Dish,
  pub readonly schedule: Schedule = Schedule.new(),
  pub readonly skyline: Frozen<Skyline> = Frozen.of(Skyline.flat()),
  pub readonly wind: Wind = Wind.calm(),
  pub readonly duty: Duty = Duty {},
}
  claim if @duty.course is some(course) { course.limit == @dish.limits.twist }
  claim every booking in @schedule.bookings { booking.pass.end() > @now }
  claim every booking in @schedule.bookings { is_timed_by(booking, @skyline) }
  claim (@duty.course is none)
    == (@wind.requires_stow(@now) or every it in @schedule.bookings { not it.wants_dish(@now) })
  claim if @duty.course is some(course) {
    is_current(course, @now) and any booking in @schedule.bookings {
      course.pass == booking.pass and course.is_for(booking, @now) and booking.wants_dish(@now)
    }
  }
  // A pass keeps its one course until it's interrupted. `advance` is made of ticks.
  claim every method except [advance] { is_steered(@duty.course, old @duty.course, @dish) }
  claim if is_waiting(@wind, @now) { @wind.speed < 50 }
  // Nothing but the wind or the clock begins or ends a stow.
  claim every method except [set_wind] { @wind == old @wind }
  claim every method except [set_skyline] { @skyline == old @skyline }
  claim every method except [book, cancel, set_skyline, tick, advance] {
    @schedule == old @schedule
  }
  // The dish moves only as the clock does, so it can't get around its speeds or its limit.
  claim every method except [tick, advance] { @now == old @now and @dish == old @dish }
  claim every method { @dish.limits == old @dish.limits }

spec fn is_steered(course: Course?, before: Course?, dish: Dish) -> Bool {
  now = course else return true
  if before is some(was) and was.pass.name == now.pass.name and was.rise == now.rise {
    continues(now, was, dish)
  } else {
    begins_well(now, dish)
  }
}

pub fn Mount.new(limits: Limits, now: Time) -> Mount {
  claim result.now == now and result.dish.limits == limits
  claim every time: Time { not result.wind.requires_stow(time) }

  Mount { now, dish: Dish.new(limits) }
}

pub fn Mount.book(edit self, pass: Frozen<Pass>) fails Refusal {
  claim succeeds == can_book(old @schedule, pass, @now)
  claim if succeeds { @schedule.bookings.any(it => it.pass == pass) } else { self == old self }
  claim every other in old @schedule.bookings { @schedule.bookings.has(other) }

  @schedule.book(Frozen.of(Booking.new(pass, @skyline, @dish.limits.twist)), @now)
  steer(edit @duty, @schedule, @wind, @now, @dish)
}

pub fn Mount.cancel(edit self, name: Str) fails Refusal {
  claim succeeds == (old @schedule.bookings).any(it => it.pass.name == name)
  claim @schedule.bookings == (old @schedule.bookings).filter(it => it.pass.name != name)
  claim if fails { self == old self }

  @schedule.cancel(name)
  steer(edit @duty, @schedule, @wind, @now, @dish)
}

pub fn Mount.set_skyline(edit self, skyline: Frozen<Skyline>) {
  claim @skyline == skyline

  // The same passes stay booked.
  claim @schedule.bookings.size == old @schedule.bookings.size
  claim every i in 0..@schedule.bookings.size {
    @schedule.bookings[i].pass == (old @schedule.bookings)[i].pass
  }

  @skyline = skyline
  @schedule.retime(skyline)
  steer(edit @duty, @schedule, @wind, @now, @dish)
}

pub fn Mount.set_wind(edit self, speed: WindSpeed) {
  claim @wind.speed == speed

  // At 70 km/h the dish stows, until the wind has been below 50 for 300 seconds.
  claim every time: Time {
    if time >= @now {
      @wind.requires_stow(time) == is_stow_due(old @wind, speed, @now, time)
    }
  }

  @wind.set_speed(speed, @now)
  steer(edit @duty, @schedule, @wind, @now, @dish)
}

// Only claims call this, as they can't call `tick`. To a proof, it's none if `tick` doesn't return.
fn ticked(mount: Mount) -> Mount? {
  var next = copy mount
  next.tick()
  next
}

// The mount after it has been left alone for that long.
pub spec fn after(mount: Mount, seconds: Int) -> Mount? {
  if seconds <= 0 { mount } else { ticked(try after(mount, seconds - 1)) }
}

pub fn Mount.advance(edit self, seconds: Time) fails Refusal {
  claim succeeds == (seconds <= 14 * 86_400 and old @now + seconds <= last_time)
  claim if succeeds {
    after(old self, seconds) == self and @now == old @now + seconds
  } else {
    self == old self
  }

  if seconds > horizon or @now + seconds > last_time { fail Refusal.too_far_ahead }
  for second in 0..seconds {
    invariant after(old self, second) == self and @now == old @now + second

    @tick()
  }
}

// Runs one second.
pub fn Mount.tick(edit self) {
  claim @now == old @now + 1 and @dish == (old self).next_dish()

  // No pass is dropped before it ends.
  claim every it in old @schedule.bookings { it.pass.end() <= @now or @schedule.bookings.has(it) }

  @dish = @next_dish()
  @now += 1
  @schedule.drop_ended(@now)
  if @now >= @duty.review_at {
    steer(edit @duty, @schedule, @wind, @now, @dish)
  } else if edit @duty.course is some(course) {
    course.follow(@now, @dish)
  }
}

// Returns the dish as it will be in a second.
pub fn Mount.next_dish(self) -> Dish {
  claim result.limits == @dish.limits

  // The dish never turns faster than its motors can.
  claim (result.twist - @dish.twist).abs() <= @dish.limits.azimuth_speed
  claim (result.elevation - @dish.elevation).abs() <= @dish.limits.elevation_speed

  // In high wind, and through the wait that follows, the dish heads straight up as fast as it can.
  claim if @wind.speed >= 70 or @wind.requires_stow(@now) {
    result.twist == @dish.twist
      and result.elevation == min(@dish.elevation + @dish.limits.elevation_speed, zenith)
  }

  // Otherwise it heads for the satellite as fast as it can, on the leg that's reported.
  claim if @duty.course is some(course) {
    at = max(@now + 1, course.rise) - course.pass.start
    (turn, climb) = (@dish.limits.azimuth_speed, @dish.limits.elevation_speed)
    result.twist
        == max(@dish.twist - turn, min(twist_on(course.leg, course.pass, at), @dish.twist + turn))
      and result.elevation == max(
        @dish.elevation - climb,
        min(course.pass.path[at].elevation, @dish.elevation + climb),
      )
  }

  if @must_stow() { return @dish.turned_toward(@dish.twist, zenith) }
  course = @duty.course else return @dish
  @dish.turned_toward(course.twist(), course.elevation())
}

// Returns the pass that has the dish, once it has risen.
pub fn Mount.followed(self) -> read Pass? {
  course = try @duty.course
  if @now < course.rise { none } else { course.pass.value }
}

pub fn Mount.follows(self, pass: Pass) -> Bool {
  @followed() is some(followed) and followed.name == pass.name
}

// Returns the pass that a status is about.
pub fn Mount.reported(self) -> read Pass? {
  if @must_stow() {
    (try @schedule.bookings.first()).pass.value
  } else {
    (try @duty.course).pass.value
  }
}

pub fn Mount.must_stow(self) -> Bool { @wind.requires_stow(@now) }

pub fn Mount.mode(self) -> Mode {
  // A pass that can be followed without unwinding is followed that way.
  claim if @duty.course is some(course) and can_follow(course.pass, 0, @dish.limits.twist) {
    result is not :unwinding
  }

  if @must_stow() {
    return if @dish.elevation == zenith { :stowed } else { :stowing }
  }

  course = @duty.course else return :idle
  if @now < course.rise { :preparing } else if course.is_unwinding { :unwinding } else { :tracking }
}

// This takes fields and not a Mount, since it's what makes the mount's claims true again.
fn steer(edit duty: Duty, schedule: Schedule, wind: Wind, now: Time, dish: Dish) {
  duty = if wind.requires_stow(now) { Duty {} } else { handover.decide(schedule, duty, now, dish) }
}
