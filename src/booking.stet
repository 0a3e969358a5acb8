// A booked pass, and when it's up.
import ./pass { Pass }
import ./skyline { Skyline, is_hidden }

// The pass is up from `rise` until `set`. They're equal if it never is.
pub type Booking { pub readonly pass: Frozen<Pass>, pub readonly rise: Int, pub readonly set: Int }
  claim @pass.start <= @rise <= @set <= @pass.end()
  // A pass without a priority is up throughout.
  claim if @pass.priority is none { @rise == @pass.start and @set == @pass.end() }

pub spec fn is_in_view(pass: Pass, skyline: Skyline, second: Int) -> Bool {
  at = second - pass.start
  0 <= at < pass.path.size - 1 and not is_hidden(skyline, pass.path[at], pass.path[at + 1])
}

// Whether a pass with a priority is up from the first second that it's in view, through the last.
pub spec fn is_timed_by(booking: Booking, skyline: Skyline) -> Bool {
  if booking.pass.priority is none { return true }
  (every second in booking.pass.start..booking.pass.end() {
    booking.rise <= second < booking.set or not is_in_view(booking.pass, skyline, second)
  })
    and (booking.rise == booking.set
      or (is_in_view(booking.pass, skyline, booking.rise)
        and is_in_view(booking.pass, skyline, booking.set - 1)))
}

pub fn Booking.new(pass: Frozen<Pass>, skyline: Skyline) -> Booking {
  claim result.pass == pass and is_timed_by(result, skyline)

  var rise: Int = pass.start, set = pass.end()
  if pass.priority is not none {
    while rise < set and skyline.hides(pass, rise) { rise += 1 }
    while rise < set and skyline.hides(pass, set - 1) { set -= 1 }
  }

  Booking { pass, rise, set }
}

// Whether the pass is up, or has yet to rise.
pub fn Booking.wants_dish(self, now: Int) -> Bool { max(@rise, now) < @set }
