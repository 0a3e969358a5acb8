// Decides which pass has the dish.
import ./booking { Booking }
import ./clock { Time, last_time }
import ./course { Course }
import ./dish { Dish }
import ./schedule { Schedule }

// `course` is for the pass that has the dish. That pass `was_called` if the dish left another early
// for it, and then it counts as up for as long as it keeps the dish. If only the clock moves, the
// decision is sure to stand before `review_at`, so most seconds needn't look at the schedule.
pub data Duty { course: Course? = none, was_called: Bool = false, review_at: Int = 0 }

// Returns what the dish should do in the coming second. `held` is what it has been doing.
pub fn decide(schedule: Schedule, held: Duty, now: Time, dish: Dish) -> Duty {
  var booking = first_in_line(schedule, held, now) else return Duty { review_at: last_time }
  var was_called = held.was_called and held.is_for(booking, now)

  // Turning to a pass that calls can make the dish late for a still higher one.
  loop {
    course = course_for(booking, held, now, dish)
    duty = Duty { course, was_called, review_at: next_review(schedule, booking, now, dish) }
    if duty.review_at > now { return duty }
    booking = first_caller(schedule, course, held, now, dish) else return duty
    was_called = true
  }
}

fn Duty.is_for(self, booking: Booking, now: Time) -> Bool {
  @course is some(course) and course.is_for(booking, now)
}

// A pass that gets the dish, or gets it back, has its way around chosen afresh.
fn course_for(booking: Booking, held: Duty, now: Time, dish: Dish) -> Course {
  if held.course is some(course) and course.is_for(booking, now) {
    var kept = copy course
    kept.follow(now, dish)
    kept
  } else {
    Course.new(booking, now, dish)
  }
}

// Of the passes that are up, or else of the next to rise, returns the one that comes first.
fn first_in_line(schedule: Schedule, held: Duty, now: Time) -> Frozen<Booking>? {
  // A pass that starts after this doesn't count as up.
  up_by = if held.was_called and held.course is some(course) { max(course.rise, now) } else { now }
  var best: Frozen<Booking>? = none
  for booking in schedule.bookings {
    if best is some(other) {
      if booking.pass.start > max(other.rise, up_by) { break }
      if place_in_line(other, held, now) < place_in_line(booking, held, now) { continue }
    }

    if booking.wants_dish(now) { best = booking }
  }

  best
}

// Of the higher passes that a second on this course would make the dish late for, returns the one
// that comes first.
fn first_caller(
  schedule: Schedule,
  course: Course,
  held: Duty,
  now: Time,
  dish: Dish,
) -> Frozen<Booking>? {
  next = dish.turned_toward(course.twist(), course.elevation())
  var best: Frozen<Booking>? = none
  for booking in schedule.started_by(now + dish.longest_slew()) {
    is_calling = booking.pass.rank() > course.pass.rank()
      and booking.wants_dish(now)
      and now + 1 + booking.slew_from(next) > booking.rise
    if not is_calling { continue }
    if best is some(other)
        and place_as_caller(other, held, now) < place_as_caller(booking, held, now) {
      continue
    }

    best = booking
  }

  best
}

// Returns the earliest that the pass could lose the dish, by setting or to a higher one that calls.
fn next_review(schedule: Schedule, holder: Booking, now: Time, dish: Dish) -> Int {
  var review_at = holder.set
  if holder.pass.priority is none { return review_at }

  // The time that the dish has to spare for a pass falls by at most two each second: one for the
  // clock, and one for turning the wrong way.
  longest_slew = dish.longest_slew()
  for booking in schedule.bookings {
    if booking.pass.start - now - longest_slew >= 2 * (review_at - now) { break }
    if booking.pass.rank() > holder.pass.rank() and booking.wants_dish(now) {
      to_spare = booking.rise - now - booking.slew_from(dish)
      review_at = min(review_at, now + to_spare.floor_div(2))
    }
  }

  review_at
}

// In each of these orders, the least comes first.
fn place_in_line(booking: Booking, held: Duty, now: Time) -> (Int, Int, (Bool, Int, Str)) {
  up_from = if held.was_called and held.is_for(booking, now) { now } else { max(booking.rise, now) }
  (up_from, -booking.pass.rank(), place_among_equals(booking, held, now))
}

fn place_as_caller(booking: Booking, held: Duty, now: Time) -> (Int, Int, (Bool, Int, Str)) {
  (-booking.pass.rank(), booking.rise, place_among_equals(booking, held, now))
}

fn place_among_equals(booking: Booking, held: Duty, now: Time) -> (Bool, Int, Str) {
  (not held.is_for(booking, now), -booking.set, booking.pass.name)
}
