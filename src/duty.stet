// Which pass has the dish, and the terms in which claims say that it should.
import ./booking { Booking, can_meet, prove_can_still_meet }
import ./clock { Time, last_time }
import ./course { Course, begins_well, continues, is_current, moved_on }
import ./dish { Dish, is_one_second_on }
import ./overruled { is_overruled }
import ./pass { Pass }
import ./schedule { Schedule }

// `course` is for the pass that has the dish. That pass `was_called` if the dish left another early
// for it, and then it counts as up for as long as it keeps the dish. If only the clock moves, the
// decision is sure to stand before `review_at`, so most seconds needn't look at the schedule.
pub data Duty { course: Course? = none, was_called: Bool = false, review_at: Int = 0 }

pub fn Duty.is_for(self, booking: Booking, now: Time) -> Bool {
  @course is some(course) and course.is_for(booking, now)
}

// Returns the course, if the dish left another pass early for it.
fn Duty.called(self) -> read Course? {
  if @was_called { try @course } else { none }
}

// Whether the pass counts as up, risen or not, because the dish left another early for it.
pub fn Duty.counts_as_up(self, booking: Booking, now: Time) -> Bool {
  @called() is some(course) and course.is_for(booking, now)
}

// Returns a time by which each pass that's up, or counts as up, will have risen.
pub fn Duty.all_risen_by(self, now: Time) -> Int { max(@called()?.rise else now, now) }

pub spec fn outranks(booking: Booking, pass: Pass, now: Time) -> Bool {
  booking.pass.rank() > pass.rank() and booking.wants_dish(now)
}

// Whether the course is for a pass that's booked, and doesn't set before `until`.
pub spec fn is_booked(course: Course, schedule: Schedule, now: Time, until: Int) -> Bool {
  any booking in schedule.bookings {
    course.pass == booking.pass
      and course.is_for(booking, now)
      and booking.wants_dish(now)
      and until <= booking.set
  }
}

// Whether the dish could still be on time for every higher pass after a second on the course, apart
// from those that are overruled.
pub spec fn leaves_time(course: Course, schedule: Schedule, now: Time, dish: Dish) -> Bool {
  every other in schedule.bookings {
    if outranks(other, course.pass, now) and not is_overruled(other, schedule, now) {
      can_meet(other, moved_on(course, dish), other.rise - now - 1)
    }
  }
}

// Whether the pass can't call before `until`, even if the dish turns away from it all the while.
pub spec fn can_wait(
  booking: Booking,
  until: Int,
  schedule: Schedule,
  now: Time,
  dish: Dish,
) -> Bool {
  can_meet(booking, dish, booking.rise - now - 2 * (until - now))
    or (is_overruled(booking, schedule, now) and until <= booking.rise)
}

// Whether no higher pass can call before `until`.
pub spec fn is_safe_until(
  until: Int,
  pass: Pass,
  schedule: Schedule,
  now: Time,
  dish: Dish,
) -> Bool {
  every other in schedule.bookings {
    if outranks(other, pass, now) { can_wait(other, until, schedule, now, dish) }
  }
}

// Whether no pass is up, or is to rise, before this one is.
pub spec fn is_soonest(rise: Int, schedule: Schedule, now: Time) -> Bool {
  every other in schedule.bookings {
    if other.wants_dish(now) { rise <= max(other.rise, now) }
  }
}

// Whether `held` was decided for this dish, in this second or the one before.
pub spec fn is_recent(held: Duty, schedule: Schedule, now: Time, dish: Dish) -> Bool {
  course = held.course else return true
  course.limit == dish.limits.twist
    and (is_current(course, now) or is_current(course, now - 1))
    and every booking in schedule.bookings {
      if booking.pass.name == course.pass.name { booking.pass == course.pass }
    }
}

pub spec fn is_for_dish(schedule: Schedule, dish: Dish) -> Bool {
  every booking in schedule.bookings { booking.limit == dish.limits.twist }
}

// Whether the course is the one from before, kept up, or else begins the best way around.
pub spec fn is_steered(course: Course?, before: Course?, now: Time, dish: Dish) -> Bool {
  next = course else return true
  if before is some(was)
      and was.pass.name == next.pass.name
      and max(was.rise, now) == max(next.rise, now) {
    continues(next, was, dish)
  } else {
    begins_well(next, dish)
  }
}

// Whether the pass had the dish, and is up or counts as up.
pub spec fn is_holding(booking: Booking, held: Duty, now: Time) -> Bool {
  held.course is some(course)
    and course.is_for(booking, now)
    and booking.wants_dish(now)
    and (held.was_called or booking.rise <= now)
}

// Whether the dish has an overruled pass only if it had that pass before.
pub spec fn takes_none_overruled(duty: Duty, before: Duty, schedule: Schedule, now: Time) -> Bool {
  every it in schedule.bookings {
    if duty.is_for(it, now) and is_overruled(it, schedule, now) { before.is_for(it, now) }
  }
}

// While no higher pass can call, any course leaves time for them all.
pub proof fn prove_leaves_time(
  course: Course,
  until: Int,
  schedule: Schedule,
  now: Time,
  dish: Dish,
) {
  require course.limit == dish.limits.twist and until > now
  require is_safe_until(until, course.pass, schedule, now, dish)
  claim leaves_time(course, schedule, now, dish)

  prove every other in schedule.bookings {
    if outranks(other, course.pass, now) and not is_overruled(other, schedule, now) {
      can_meet(other, moved_on(course, dish), other.rise - now - 1)
    }
  } by {
    prove_can_still_meet(
      other,
      dish,
      moved_on(course, dish),
      other.rise - now - 2 * (until - now),
      other.rise - now - 1,
    )
  }
}

// A second passing, whichever way the dish turns, brings no call forward. `rest` is what it leaves
// of the schedule.
pub proof fn prove_stays_safe(
  until: Int,
  pass: Pass,
  schedule: Schedule,
  now: Time,
  dish: Dish,
  next: Dish,
  rest: Schedule,
) {
  require every it in rest.bookings { schedule.bookings.has(it) }
  require every it in schedule.bookings { it.pass.end() <= now + 1 or rest.bookings.has(it) }
  require now < last_time
    and now + 1 < until
    and is_one_second_on(next, dish)
    and is_safe_until(until, pass, schedule, now, dish)
  claim is_safe_until(until, pass, rest, now + 1, next)

  prove every other in rest.bookings {
    if outranks(other, pass, now + 1) { can_wait(other, until, rest, now + 1, next) }
  } by {
    prove_can_still_meet(
      other,
      dish,
      next,
      other.rise - now - 2 * (until - now),
      other.rise - (now + 1) - 2 * (until - (now + 1)),
    )
  }
}
