// A pass is overruled if it's yet to rise, and a higher one is up in the second that it does. It
// can't have the dish then, so the dish doesn't leave early for it.
import ./booking { Booking }
import ./schedule { Schedule }

pub spec fn is_overruled(booking: Booking, schedule: Schedule, now: Int) -> Bool {
  now < booking.rise and any it in schedule.bookings {
    it.pass.rank() > booking.pass.rank() and it.rise <= booking.rise < it.set
  }
}
