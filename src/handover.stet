// Decides which pass has the dish.
import ./booking { Booking, can_meet, prove_can_meet_in_time }
import ./clock { Time, last_time }
import ./course { Course, is_current, moved_on }
import ./dish { Dish }
import ./duty {
  Duty, can_wait, is_booked, is_for_dish, is_holding, prove_leaves_time, is_recent, is_safe_until,
  is_soonest, is_steered, leaves_time, outranks, takes_none_overruled,
}
import ./overruled { Survey, is_overruled, is_survey_of }
import ./schedule { Schedule }

// Returns what the dish should do in the coming second. `held` is what it has been doing.
pub fn decide(schedule: Schedule, held: Duty, now: Time, dish: Dish) -> Duty {
  proved require is_recent(held, schedule, now, dish) and is_for_dish(schedule, dish)
  claim (result.course is none) == every it in schedule.bookings { not it.wants_dish(now) }
  claim is_steered(result.course, held.course, now, dish)
  claim takes_none_overruled(result, held, schedule, now)
  claim if result.course is some(course) {
    course.limit == dish.limits.twist
      and is_current(course, now)
      and is_booked(course, schedule, now, result.review_at)
      and leaves_time(course, schedule, now, dish)
      and is_safe_until(result.review_at, course.pass, schedule, now, dish)
      and (result.was_called or is_soonest(course.rise, schedule, now))
  }

  // The dish leaves a pass only for a higher one.
  claim every it in schedule.bookings {
    if is_holding(it, held, now) {
      result.course is some(course)
        and (course.pass == it.pass or course.pass.rank() > it.pass.rank())
    }
  }

  // Only a pass with a priority is ever left early.
  claim if result.was_called and not held.was_called {
    any it in schedule.bookings { it.pass.priority is not none }
  }

  var booking = first_in_line(schedule, held, now) else return Duty { review_at: last_time }
  var was_called = held.counts_as_up(booking, now)

  // Turning to a pass that calls can make the dish late for a still higher one.
  loop {
    invariant schedule.bookings.has(booking) and booking.wants_dish(now)
    invariant held.is_for(booking, now) or not is_overruled(booking, schedule, now)
    invariant every it in schedule.bookings {
      if is_holding(it, held, now) {
        booking.pass == it.pass or booking.pass.rank() > it.pass.rank()
      }
    }

    course = course_for(booking, held, now, dish)
    duty = Duty { course, was_called, review_at: next_review(schedule, booking, now, dish) }
    if duty.review_at > now {
      proof prove_leaves_time(course, duty.review_at, schedule, now, dish)
      return duty
    }

    booking = first_caller(schedule, course, held, now, dish) else return duty
    was_called = true
  }
}

// A pass that gets the dish, or gets it back, has its way around chosen afresh.
fn course_for(booking: Booking, held: Duty, now: Time, dish: Dish) -> Course {
  proved require if held.course is some(course) {
    course.limit == dish.limits.twist
      and (is_current(course, now) or is_current(course, now - 1))
      and if course.pass.name == booking.pass.name { course.pass == booking.pass }
  }

  claim result.pass == booking.pass and result.is_for(booking, now)
  claim result.limit == dish.limits.twist and is_current(result, now)
  claim is_steered(result, held.course, now, dish)

  if held.course is some(course) and course.is_for(booking, now) {
    var kept = copy course
    kept.follow(now, dish)
    kept
  } else {
    Course.new(booking, now, dish)
  }
}

spec fn up_from(booking: Booking, held: Duty, now: Time) -> Int {
  if is_holding(booking, held, now) { now } else { max(booking.rise, now) }
}

// Whether a pass has no better right to the dish than `first`, by its rising, its priority or
// having it.
spec fn is_not_before(other: Booking, first: Frozen<Booking>?, held: Duty, now: Time) -> Bool {
  if not other.wants_dish(now) { return true }
  best = first else return false
  (time, other_time) = (up_from(best, held, now), up_from(other, held, now))
  if time != other_time { return time < other_time }
  if best.pass.rank() != other.pass.rank() { return best.pass.rank() > other.pass.rank() }
  is_holding(best, held, now) or not is_holding(other, held, now)
}

// Of the passes that are up, or else of the next to rise, returns the one that comes first.
fn first_in_line(schedule: Schedule, held: Duty, now: Time) -> Frozen<Booking>? {
  claim if result is some(first) { schedule.bookings.has(first) and first.wants_dish(now) }
  claim every other in schedule.bookings { is_not_before(other, result, held, now) }

  risen_by = held.all_risen_by(now)
  var best: Frozen<Booking>? = none
  for at, booking in schedule.bookings {
    invariant if best is some(first) { schedule.bookings.has(first) and first.wants_dish(now) }
    invariant every i in 0..at { is_not_before(schedule.bookings[i], best, held, now) }

    if best is some(other) {
      // Passes are in order of start, so none from here on can be up as soon as the best.
      if booking.pass.start > max(other.rise, risen_by) { break }
      if is_ahead_in_line(other, booking, held, now) { continue }
    }

    if booking.wants_dish(now) { best = booking }
  }

  best
}

// Of the higher passes that a second on this course would make the dish late for, and that aren't
// overruled, returns the one that comes first.
fn first_caller(
  schedule: Schedule,
  course: Course,
  held: Duty,
  now: Time,
  dish: Dish,
) -> Frozen<Booking>? {
  proved require course.limit == dish.limits.twist and is_for_dish(schedule, dish)
  claim if result is none { leaves_time(course, schedule, now, dish) }

  // No pass calls before it has to.
  claim if result is some(caller) {
    schedule.bookings.has(caller)
      and outranks(caller, course.pass, now)
      and not is_overruled(caller, schedule, now)
      and not can_meet(caller, moved_on(course, dish), caller.rise - now - 1)
  }

  next = course.moved(dish)
  near = schedule.started_by(now + next.longest_slew())
  prove every it in schedule.bookings {
    if not near.has(it) { can_meet(it, next, it.rise - now - 1) }
  } by {
    prove_can_meet_in_time(it, next, it.rise - now - 1)
  }

  rank = course.pass.rank()
  var best: Frozen<Booking>? = none, survey = Survey.new()
  for at, booking in near {
    invariant if best is some(caller) {
      schedule.bookings.has(caller)
        and outranks(caller, course.pass, now)
        and not is_overruled(caller, schedule, now)
        and not can_meet(caller, next, caller.rise - now - 1)
    } else {
      every i in 0..at {
        if outranks(near[i], course.pass, now) and not is_overruled(near[i], schedule, now) {
          can_meet(near[i], next, near[i].rise - now - 1)
        }
      }
    }

    is_calling = booking.pass.rank() > rank
      and booking.wants_dish(now)
      and now + 1 + booking.slew_from(next) > booking.rise
    if not is_calling { continue }
    if best is some(other) and is_ahead_as_caller(other, booking, held, now) { continue }
    survey.move_to(schedule, at)
    if not survey.is_on_overruled(schedule, now) { best = booking }
  }

  best
}

// Returns the earliest that the pass could lose the dish, by setting or to a higher one that calls.
fn next_review(schedule: Schedule, holder: Booking, now: Time, dish: Dish) -> Int {
  proved require is_for_dish(schedule, dish)
  claim result <= holder.set and is_safe_until(result, holder.pass, schedule, now, dish)

  var review_at = holder.set
  if holder.pass.priority is none { return review_at }

  // The time that the dish has to spare for a pass falls by at most two each second: one for the
  // clock, and one for turning the wrong way.
  longest_slew = dish.longest_slew()
  rank = holder.pass.rank()
  var survey = Survey.new()
  for at, booking in schedule.bookings {
    invariant is_survey_of(survey, schedule) and survey.at <= at
    invariant every i in 0..at {
      other = schedule.bookings[i]
      if outranks(other, holder.pass, now) { can_wait(other, review_at, schedule, now, dish) }
    }

    if booking.pass.start - now - longest_slew >= 2 * (review_at - now) { break }
    if booking.pass.rank() > rank and booking.wants_dish(now) {
      to_spare = booking.rise - now - booking.slew_from(dish)
      call_at = now + to_spare.floor_div(2)
      if call_at >= review_at { continue }
      survey.move_to(schedule, at)
      review_at = if survey.is_on_overruled(schedule, now) {
        min(review_at, booking.rise)
      } else {
        call_at
      }
    }
  }

  review_at
}

// The first to be up comes first, and then the higher.
fn is_ahead_in_line(a: Booking, b: Booking, held: Duty, now: Time) -> Bool {
  (a_wait, b_wait) = (seconds_until_up(a, held, now), seconds_until_up(b, held, now))
  if a_wait != b_wait { return a_wait < b_wait }
  if a.pass.rank() != b.pass.rank() { return a.pass.rank() > b.pass.rank() }
  wins_tie(a, b, held, now)
}

fn seconds_until_up(booking: Booking, held: Duty, now: Time) -> Int {
  if booking.rise <= now or held.counts_as_up(booking, now) { 0 } else { booking.rise - now }
}

// The higher comes first, and then the first to rise.
fn is_ahead_as_caller(a: Booking, b: Booking, held: Duty, now: Time) -> Bool {
  if a.pass.rank() != b.pass.rank() { return a.pass.rank() > b.pass.rank() }
  if a.rise != b.rise { return a.rise < b.rise }
  wins_tie(a, b, held, now)
}

// The pass that has the dish wins, or else the last to set, and then the first by name.
fn wins_tie(a: Booking, b: Booking, held: Duty, now: Time) -> Bool {
  (a_has_dish, b_has_dish) = (held.is_for(a, now), held.is_for(b, now))
  if a_has_dish != b_has_dish { return a_has_dish }
  if a.set != b.set { return a.set > b.set }
  a.pass.name < b.pass.name
}
