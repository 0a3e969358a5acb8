// A booked pass, and when it's up.
import ./angle { Elevation, full_turn }
import ./dish { Dish, TwistLimit, is_one_second_on, seconds_to, prove_strays_by_a_second }
import ./pass { Pass }
import ./skyline { Skyline, is_hidden }
import ./winding { are_longest_lasting, is_best, twist_for }

// The pass is up from `rise` until `set`. They're equal if it never is. `windings` are the ways
// around that last longest from the rising point, which are kept since they're slow to find.
pub type Booking {
  pub readonly pass: Frozen<Pass>,
  pub readonly rise: Int,
  pub readonly set: Int,
  pub readonly limit: TwistLimit,
  windings: List<Int>,
}
  claim @pass.start <= @rise <= @set <= @pass.end()
  // A pass without a priority is up throughout.
  claim if @pass.priority is none { @rise == @pass.start and @set == @pass.end() }
  claim are_longest_lasting(@windings, @pass.path, @rise - @pass.start, @limit)

pub spec fn is_in_view(pass: Pass, skyline: Skyline, second: Int) -> Bool {
  at = second - pass.start
  0 <= at < pass.path.size - 1 and not is_hidden(skyline, pass.path[at], pass.path[at + 1])
}

// Whether a pass with a priority is up from the first second that it's in view, through the last.
pub spec fn is_timed_by(booking: Booking, skyline: Skyline) -> Bool {
  if booking.pass.priority is none { return true }
  (every second in booking.pass.start..booking.pass.end() {
    booking.rise <= second < booking.set or not is_in_view(booking.pass, skyline, second)
  })
    and (booking.rise == booking.set
      or (is_in_view(booking.pass, skyline, booking.rise)
        and is_in_view(booking.pass, skyline, booking.set - 1)))
}

pub fn Booking.new(pass: Frozen<Pass>, skyline: Skyline, limit: TwistLimit) -> Booking {
  claim result.pass == pass and result.limit == limit and is_timed_by(result, skyline)

  var rise: Int = pass.start, set = pass.end()
  if pass.priority is not none {
    while rise < set and skyline.hides(pass, rise) { rise += 1 }
    while rise < set and skyline.hides(pass, set - 1) { set -= 1 }
  }

  windings = winding.longest_lasting(pass, rise - pass.start, limit)
  Booking { pass, rise, set, limit, windings }
}

// Whether the pass is up, or has yet to rise.
pub fn Booking.wants_dish(self, now: Int) -> Bool { max(@rise, now) < @set }

spec fn seconds_to_rising(booking: Booking, dish: Dish, winding: Int) -> Int {
  point = booking.pass.path[booking.rise - booking.pass.start]
  seconds_to(dish, point.bearing + winding * full_turn, point.elevation)
}

// Whether the dish can be exactly at the rising point in that many seconds. `slew_from` claims that
// this is on the way around that it would choose.
pub spec fn can_meet(booking: Booking, dish: Dish, seconds: Int) -> Bool {
  opaque

  claim if result { seconds >= 0 }

  any winding in booking.windings { seconds_to_rising(booking, dish, winding) <= seconds }
}

// A second of turning, in any direction, leaves the dish at most a second further off.
pub proof fn prove_can_still_meet(
  booking: Booking,
  dish: Dish,
  next: Dish,
  seconds: Int,
  later: Int,
) {
  require is_one_second_on(next, dish) and later > seconds
  claim if can_meet(booking, dish, seconds) { can_meet(booking, next, later) }

  point = booking.pass.path[booking.rise - booking.pass.start]
  prove every winding in booking.windings {
    seconds_to_rising(booking, next, winding) <= seconds_to_rising(booking, dish, winding) + 1
  } by {
    prove_strays_by_a_second(dish, next, point.bearing + winding * full_turn, point.elevation)
  }
}

// Time enough to reach any position within the limit is time enough to meet any pass.
pub proof fn prove_can_meet_in_time(booking: Booking, dish: Dish, seconds: Int) {
  require booking.limit == dish.limits.twist
  require every twist: Int, elevation: Elevation {
    if twist.abs() <= dish.limits.twist { seconds_to(dish, twist, elevation) <= seconds }
  }

  claim can_meet(booking, dish, seconds)
}

// Returns how many seconds the dish needs to be at the rising point, the way that it would choose.
pub fn Booking.slew_from(self, dish: Dish) -> Int {
  claim any winding: Int {
    is_best(@pass.path, @rise - @pass.start, winding, @limit, dish.twist)
      and result == seconds_to_rising(self, dish, winding)
  }

  claim every seconds: Int { can_meet(self, dish, seconds) == (result <= seconds) }

  point = @pass.direction_at(@rise)
  nearest = winding.nearest(@windings, point, dish.twist)
  prove every other in @windings {
    seconds_to_rising(self, dish, nearest) <= seconds_to_rising(self, dish, other)
  }

  dish.slew_to(twist_for(point, nearest), point.elevation)
}
