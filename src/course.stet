// Where the dish should point as it follows one pass, and when it has to unwind.
import ./angle { full_turn }
import ./booking { Booking }
import ./clock { Time }
import ./dish { Dish, TwistLimit }
import ./pass { Pass }
import ./winding { fits, is_best, twist_for }

// The start of a stretch that's followed on one winding, and the twist that the satellite has then.
pub data Leg { kind: LegKind, time: Int, twist: Int }
pub type LegKind = begin | unwind

// The twist that faces `pass.path[at]`, for a dish that has kept to the leg.
pub spec fn twist_on(leg: Leg, pass: Pass, at: Int) -> Int {
  from = leg.time - pass.start
  leg.twist + (pass.path.get(at)?.bearing else 0) - (pass.path.get(from)?.bearing else 0)
}

// Whether some way around can follow `pass.path[from..]` without unwinding.
pub spec fn can_follow(pass: Pass, from: Int, limit: Int) -> Bool {
  any winding: Int { fits(pass.path, from, winding, limit) }
}

// `rise` is when the pass was to rise as the dish took it up. `first` and `aim` are positions in
// the pass's path: the first that the dish was sent to, and the one that it's heading for now.
pub type Course {
  pub readonly pass: Frozen<Pass>,
  pub readonly rise: Int,
  pub readonly limit: TwistLimit,
  first: Size,
  aim: Size,
  winding: Int,
  pub readonly leg: Leg,
  pub readonly is_unwinding: Bool = false,
}
  claim @first <= @aim < @pass.path.size
  // The dish is never sent past the twist limit.
  claim -@limit <= @pass.path[@aim].bearing + @winding * full_turn <= @limit
  // A pass that can be followed without unwinding is followed that way.
  claim every other: Int {
    if fits(@pass.path, @first, other, @limit) {
      fits(@pass.path, @first, @winding, @limit) and @leg.kind is :begin and not @is_unwinding
    }
  }
  // Nor does it unwind again, if the rest of the pass can be followed from where the leg began.
  claim if can_follow(@pass, @leg.time - @pass.start, @limit) {
    fits(@pass.path, @leg.time - @pass.start, @winding, @limit)
  }
  // The leg that's reported is the one that's followed.
  claim @first <= @leg.time - @pass.start <= @aim
    and @leg.twist == @pass.path[@leg.time - @pass.start].bearing + @winding * full_turn
  claim (@leg.kind is :begin) == (@leg.time == @pass.start + @first)

// Whether the course has kept up with the clock. The dish heads for where the satellite will be in
// a second, or else for where it will rise.
pub spec fn is_current(course: Course, now: Int) -> Bool {
  course.pass.start + course.aim == max(now + 1, course.rise)
}

// Whether the course has just begun, the best way around for where the dish is.
pub spec fn begins_well(course: Course, dish: Dish) -> Bool {
  course.first == course.aim
    and not course.is_unwinding
    and is_best(course.pass.path, course.aim, course.winding, course.limit, dish.twist)
}

// Whether the course keeps to its leg, or else was forced to unwind, and goes the best way around.
pub spec fn continues(course: Course, before: Course, dish: Dish) -> Bool {
  course.pass == before.pass
    and course.rise == before.rise
    and course.first == before.first
    and course.limit == before.limit
    and if twist_on(before.leg, course.pass, course.aim).abs() <= course.limit {
      course.leg == before.leg
    } else {
      course.leg.kind is :unwind
        and course.leg.time == course.pass.start + course.aim
        and course.is_unwinding
        and is_best(course.pass.path, course.aim, course.winding, course.limit, dish.twist)
    }
}

pub fn Course.new(booking: Booking, now: Time, dish: Dish) -> Course {
  // The way around is chosen for all of the pass that's still to come.
  claim result.pass == booking.pass and result.rise == booking.rise
  claim is_current(result, now) and result.limit == dish.limits.twist
  claim begins_well(result, dish)

  (pass, rise) = (booking.pass, booking.rise)
  aim = max(now + 1, rise) - pass.start
  chosen = winding.choose(pass, aim, dish.limits.twist, dish.twist)
  leg = Leg { kind: :begin, time: pass.start + aim, twist: twist_for(pass.path[aim], chosen) }
  Course { pass, rise, limit: dish.limits.twist, first: aim, aim, winding: chosen, leg }
}

// A course is no longer for a pass once a skyline has moved its rising, unless that's all in the
// past.
pub fn Course.is_for(self, booking: Booking, now: Int) -> Bool {
  @pass.name == booking.pass.name and max(@rise, now) == max(booking.rise, now)
}

fn Course.twist(self) -> Int { twist_for(@pass.path[@aim], @winding) }

// The same as `moved`, in arithmetic that can't overflow, as a claim needs.
pub spec fn moved_on(course: Course, dish: Dish) -> Dish {
  if course.limit != dish.limits.twist { return dish }
  aim = course.pass.path[course.aim]
  dish.turned_toward(aim.bearing + course.winding * full_turn, aim.elevation)
}

// Returns the dish after a second on this course.
pub fn Course.moved(self, dish: Dish) -> Dish {
  proved require @limit == dish.limits.twist
  claim result == moved_on(self, dish)

  dish.turned_toward(@twist(), @pass.path[@aim].elevation)
}

// Moves the aim along with the clock. The winding is kept for as long as the limit allows.
pub fn Course.follow(edit self, now: Time, dish: Dish) {
  claim @first == old @first and @limit == old @limit and @pass.path == old @pass.path

  // No change of winding goes unreported.
  claim @winding == old @winding or (@leg.kind is :unwind and @is_unwinding)

  claim continues(self, old self, dish)
  claim @aim == max(old @aim, now + 1 - @pass.start)

  aim = now + 1 - @pass.start
  if aim <= @aim { return }
  if dish.twist == @twist() { @is_unwinding = false }
  if twist_for(@pass.path[aim], @winding).abs() > @limit {
    @winding = winding.choose(@pass, aim, @limit, dish.twist)
    @leg = Leg {
      kind: :unwind,
      time: @pass.start + aim,
      twist: twist_for(@pass.path[aim], @winding),
    }

    @is_unwinding = true
  }

  @aim = aim
}
