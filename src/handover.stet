// Decides which pass has the dish.
import ./booking { Booking }
import ./clock { Time }
import ./course { Course }
import ./dish { Dish }
import ./schedule { Schedule }

// Returns the course for the pass that should have the dish. `held` is the one that it's on.
pub fn decide(schedule: Schedule, held: Course?, now: Time, dish: Dish) -> Course? {
  course_for(try first_in_line(schedule, held, now), held, now, dish)
}

fn has_dish(booking: Booking, held: Course?, now: Time) -> Bool {
  held is some(course) and course.is_for(booking, now)
}

// A pass that gets the dish, or gets it back, has its way around chosen afresh.
fn course_for(booking: Booking, held: Course?, now: Time, dish: Dish) -> Course {
  if held is some(course) and course.is_for(booking, now) {
    var kept = copy course
    kept.follow(now, dish)
    kept
  } else {
    Course.new(booking, now, dish)
  }
}

// Of the passes that are up, or else of the next to rise, returns the one that comes first.
fn first_in_line(schedule: Schedule, held: Course?, now: Time) -> read Booking? {
  var best: read Booking? = none
  for booking in schedule.bookings {
    if best is some(other) {
      if booking.pass.start > max(other.rise, now) { break }
      if place(other, held, now) < place(booking, held, now) { continue }
    }

    if booking.wants_dish(now) { best = booking.value }
  }

  best
}

// The least of these comes first.
fn place(booking: Booking, held: Course?, now: Time) -> (Int, Int, Bool, Int, Str) {
  pass = booking.pass
  (max(booking.rise, now), -pass.rank(), not has_dish(booking, held, now), -booking.set, pass.name)
}
