// A booked pass, and when it's up.
import ./dish { Dish, TwistLimit }
import ./pass { Pass }
import ./skyline { Skyline, is_hidden }
import ./winding { twist_for }

// The pass is up from `rise` until `set`. They're equal if it never is. `windings` are the ways
// around that last longest from the rising point, which are kept since they're slow to find.
pub type Booking {
  pub readonly pass: Frozen<Pass>,
  pub readonly rise: Int,
  pub readonly set: Int,
  pub readonly limit: TwistLimit,
  windings: List<Int>,
}
  claim @pass.start <= @rise <= @set <= @pass.end()
  // A pass without a priority is up throughout.
  claim if @pass.priority is none { @rise == @pass.start and @set == @pass.end() }

pub spec fn is_in_view(pass: Pass, skyline: Skyline, second: Int) -> Bool {
  at = second - pass.start
  0 <= at < pass.path.size - 1 and not is_hidden(skyline, pass.path[at], pass.path[at + 1])
}

// Whether a pass with a priority is up from the first second that it's in view, through the last.
pub spec fn is_timed_by(booking: Booking, skyline: Skyline) -> Bool {
  if booking.pass.priority is none { return true }
  (every second in booking.pass.start..booking.pass.end() {
    booking.rise <= second < booking.set or not is_in_view(booking.pass, skyline, second)
  })
    and (booking.rise == booking.set
      or (is_in_view(booking.pass, skyline, booking.rise)
        and is_in_view(booking.pass, skyline, booking.set - 1)))
}

pub fn Booking.new(pass: Frozen<Pass>, skyline: Skyline, limit: TwistLimit) -> Booking {
  claim result.pass == pass and result.limit == limit and is_timed_by(result, skyline)

  var rise: Int = pass.start, set = pass.end()
  if pass.priority is not none {
    while rise < set and skyline.hides(pass, rise) { rise += 1 }
    while rise < set and skyline.hides(pass, set - 1) { set -= 1 }
  }

  windings = winding.longest_lasting(pass, rise - pass.start, limit)
  Booking { pass, rise, set, limit, windings }
}

// Whether the pass is up, or has yet to rise.
pub fn Booking.wants_dish(self, now: Int) -> Bool { max(@rise, now) < @set }

// Returns how many seconds the dish needs to be at the rising point, the way that it would choose.
pub fn Booking.slew_from(self, dish: Dish) -> Int {
  point = @pass.direction_at(@rise)
  nearest = winding.nearest(@windings, point, dish.twist)
  dish.slew_to(twist_for(point, nearest), point.elevation)
}
