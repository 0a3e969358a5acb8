// Gathers the ways around that the dish takes for one pass into the legs of a plan.
import ./booking { Booking }
import ./course { Course, Leg, can_follow, twist_on }
import ./pass { Pass }

// The legs in the seconds that have been recorded. Until the pass rises, that's at most the one on
// which the dish is waiting for it.
pub type Legs { pub readonly list: List<Leg> = [] }

pub fn Legs.new() -> Legs { Legs {} }

// Records the second that begins at `now`, in which the dish may be on a course for any pass.
pub fn Legs.record(edit self, booking: Booking, current: Course?, now: Int) {
  if current is some(course) and course.pass.name == booking.pass.name {
    if @list.last()?.time != course.leg.time { @list.push(remaining_leg(course)) }
  } else if now <= booking.rise {
    @list.clear()  // The pass was never followed on the leg that the dish waited on.
  }
}

// An unwind that's over isn't part of what's to come, so a plan begins where it led.
fn remaining_leg(course: Course) -> Leg {
  Leg { ..course.leg, kind: if course.is_unwinding { :unwind } else { :begin } }
}

// Whether the leg keeps within the limit until the pass ends.
spec fn lasts(leg: Leg, pass: Pass, limit: Int) -> Bool {
  every at in leg.time - pass.start..pass.path.size { twist_on(leg, pass, at).abs() <= limit }
}

// Whether the legs unwind only where no way around could have lasted.
pub spec fn avoids_unwinding(legs: [Leg], pass: Pass, limit: Int) -> Bool {
  (every leg in legs {
    if can_follow(pass, 0, limit) { leg.kind is :begin and lasts(leg, pass, limit) }
  })
    // What's left of a pass may need no unwinding, even if the whole of it does.
    and (every leg in legs {
      if can_follow(pass, leg.time - pass.start, limit) { lasts(leg, pass, limit) }
    })
    and every i in 1..legs.size {
      may_succeed(legs[i - 1], legs[i].kind is :unwind, pass, limit)
    }
}

// A leg gives way to an unwind only if no way could have lasted, and to a new beginning only if the
// pass has a priority, and so can lose the dish.
spec fn may_succeed(leg: Leg, is_unwind: Bool, pass: Pass, limit: Int) -> Bool {
  if is_unwind {
    not can_follow(pass, leg.time - pass.start, limit)
  } else {
    pass.priority is not none
  }
}

// Whether the course that's to be recorded next may come after the last of the legs. Only a pass
// with a priority loses the dish once it has risen.
pub spec fn may_go_on(legs: [Leg], booking: Booking, current: Course?, now: Int) -> Bool {
  pass = booking.pass
  last = legs.last() else return true
  if now >= pass.end() { return true }
  if current is some(course) and course.pass.name == pass.name {
    course.leg.time == last.time or may_succeed(last, course.is_unwinding, pass, course.limit)
  } else {
    now <= booking.rise or pass.priority is not none
  }
}
