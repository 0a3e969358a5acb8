// A pass is overruled if it's yet to rise, and a higher one is up in the second that it does. It
// can't have the dish then, so the dish doesn't leave early for it.
import ./booking { Booking }
import ./schedule { Schedule }

pub spec fn is_overruled(booking: Booking, schedule: Schedule, now: Int) -> Bool {
  now < booking.rise and any it in schedule.bookings {
    it.pass.rank() > booking.pass.rank() and it.rise <= booking.rise < it.set
  }
}

fn overrules(other: Booking, booking: Booking) -> Bool {
  other.pass.rank() > booking.pass.rank() and other.rise <= booking.rise < other.set
}

// Goes through a schedule in order. A slow dish may ask about thousands of passes each second, so
// `open` keeps the positions of those before `at` that haven't set when it starts: at most 15.
pub type Survey { pub readonly at: Size = 0, open: List<Size> = [] }

pub fn Survey.new() -> Survey { Survey {} }

pub spec fn is_survey_of(survey: Survey, schedule: Schedule) -> Bool {
  (survey.at == 0 or survey.at < schedule.bookings.size)
    and (every i in survey.open { i < survey.at })
    and every i in 0..survey.at {
      survey.open.has(i) or schedule.bookings[i].set <= schedule.bookings[survey.at].pass.start
    }
}

// Moves on to the pass at a position, and returns whether that's overruled.
pub fn Survey.finds_overruled(edit self, schedule: Schedule, at: Size, now: Int) -> Bool {
  proved require is_survey_of(self, schedule) and @at <= at < schedule.bookings.size
  claim is_survey_of(self, schedule) and @at == at
  claim result == is_overruled(schedule.bookings[at], schedule, now)

  bookings = schedule.bookings
  booking = bookings[at]
  @open.retain(i => bookings[i].set > booking.pass.start)
  for i in @at..at {
    if bookings[i].set > booking.pass.start { @open.push(i) }
  }

  @at = at
  if booking.rise <= now { return false }
  if @open.any(i => overrules(bookings[i], booking)) { return true }
  for i in at + 1..bookings.size {
    if bookings[i].pass.start > booking.rise { break }
    if overrules(bookings[i], booking) { return true }
  }

  false
}
