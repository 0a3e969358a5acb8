// A pass is overruled if it's yet to rise, and a higher one is up in the second that it does. It
// can't have the dish then, so the dish doesn't leave early for it.
import ./booking { Booking }
import ./schedule { Schedule }

pub spec fn is_overruled(booking: Booking, schedule: Schedule, now: Int) -> Bool {
  now < booking.rise and any it in schedule.bookings {
    it.pass.rank() > booking.pass.rank() and it.rise <= booking.rise < it.set
  }
}

fn overrules(other: Booking, booking: Booking) -> Bool {
  other.pass.rank() > booking.pass.rank() and other.rise <= booking.rise < other.set
}

// A cursor that only moves forward through a schedule, and is on the pass at position `at`.
// `lingering` has the positions of the earlier passes that set after that one starts. No other
// earlier pass can overrule it, and there are at most 15 of these, which matters because a slow
// dish may ask about thousands of passes each second.
pub type Survey { pub readonly at: Size = 0, lingering: List<Size> = [] }

pub fn Survey.new() -> Survey { Survey {} }

pub spec fn is_survey_of(survey: Survey, schedule: Schedule) -> Bool {
  (survey.at == 0 or survey.at < schedule.bookings.size)
    and (every i in survey.lingering { i < survey.at })
    and every i in 0..survey.at {
      survey.lingering.has(i) or schedule.bookings[i].set <= schedule.bookings[survey.at].pass.start
    }
}

pub fn Survey.move_to(edit self, schedule: Schedule, at: Size) {
  proved require is_survey_of(self, schedule) and @at <= at < schedule.bookings.size
  claim is_survey_of(self, schedule) and @at == at

  bookings = schedule.bookings
  start = bookings[at].pass.start
  @lingering.retain(i => bookings[i].set > start)
  for i in @at..at {
    if bookings[i].set > start { @lingering.push(i) }
  }

  @at = at
}

pub fn Survey.is_on_overruled(self, schedule: Schedule, now: Int) -> Bool {
  proved require is_survey_of(self, schedule) and @at < schedule.bookings.size
  claim result == is_overruled(schedule.bookings[@at], schedule, now)

  bookings = schedule.bookings
  booking = bookings[@at]
  if booking.rise <= now { return false }
  if @lingering.any(i => overrules(bookings[i], booking)) { return true }
  for i in @at + 1..bookings.size {
    if bookings[i].pass.start > booking.rise { break }
    if overrules(bookings[i], booking) { return true }
  }

  false
}
