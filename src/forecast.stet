// Predicts what the mount will do if nothing is changed, by running a copy of it ahead.
import ./clock { Time, day, horizon }
import ./course { Leg, can_follow, twist_on }
import ./gaps { Gaps, reports }
import ./link
import ./mount { Mount, after }
import ./pass { Pass }
import ./refusal { Refusal }
import ./timeline { Timeline }

// Whether the gaps are just those seconds of the span in which the mount, if it's left alone, will
// have no link, and give the reason that it will have then.
spec fn predicts(gaps: Gaps, mount: Mount, from: Int, until: Int) -> Bool {
  gaps.until == until
    and (every gap in gaps.list { from <= gap.from })
    and every second in from..until {
      after(mount, second - mount.now) is some(then) and reports(gaps, second, link.outage(then))
    }
}

fn check_span(now: Time, from: Time, until: Time) fails Refusal {
  if until <= from { fail Refusal.out_of_order }
  if from < now { fail Refusal.in_the_past }
  if until > now + horizon { fail Refusal.too_far_ahead }
  if until - from > day { fail Refusal.longer_than_a_day }
}

pub fn gaps_between(mount: Mount, from: Time, until: Time) -> Gaps fails Refusal {
  claim succeeds
    == (mount.now <= from < until <= mount.now + 14 * 86_400 and until - from <= 86_400)
  claim if succeeds { predicts(result, mount, from, until) }

  check_span(mount.now, from, until)
  var ahead = copy mount, gaps = Gaps.starting_at(from)
  while ahead.now < until {
    invariant mount.now <= ahead.now <= until and after(mount, ahead.now - mount.now) == ahead
    invariant predicts(gaps, mount, from, max(from, ahead.now))

    if ahead.now >= from { gaps.record(link.outage(ahead)) }
    ahead.tick()
  }

  gaps
}

pub fn timeline_between(mount: Mount, from: Time, until: Time) -> Timeline fails Refusal {
  claim succeeds
    == (mount.now <= from < until <= mount.now + 14 * 86_400 and until - from <= 86_400)

  check_span(mount.now, from, until)
  var ahead = copy mount, stretches = Timeline.starting_at(from)
  while ahead.now < until {
    if ahead.now >= from {
      match ahead.followed() {
        some(pass) => stretches.record(pass.name, link.is_transmitting(ahead))
        none => stretches.skip()
      }
    }

    ahead.tick()
  }

  stretches
}

// `seconds` is how much of the pass is still to come.
pub data Plan { legs: List<Leg>, gaps: Gaps, seconds: Int }

// Whether there's just one leg, and it keeps within the limit until the pass ends.
spec fn is_one_leg(legs: [Leg], pass: Pass, limit: Int) -> Bool {
  legs.size == 1 and every at in legs[0].time - pass.start..pass.path.size {
    twist_on(legs[0], pass, at).abs() <= limit
  }
}

spec fn avoids_unwinding(legs: [Leg], pass: Pass, limit: Int) -> Bool {
  first = legs.first() else return true
  if can_follow(pass, 0, limit) {
    return first.kind is :begin and is_one_leg(legs, pass, limit)
  }

  // What's left of a pass may need no unwinding, even if the whole of it does.
  if can_follow(pass, first.time - pass.start, limit) {
    is_one_leg(legs, pass, limit)
  } else {
    true
  }
}

// Whether the mount, if it's left alone, will be on the leg before `until`, and will be unwinding
// then just if the leg is called an unwind.
spec fn comes_true(leg: Leg, mount: Mount, pass: Pass, until: Int) -> Bool {
  any second in mount.now..until {
    after(mount, second - mount.now) is some(then)
      and then.duty.course is some(course)
      and course.pass.name == pass.name
      and (course.leg.time, course.leg.twist) == (leg.time, leg.twist)
      and course.is_unwinding == (leg.kind is :unwind)
  }
}

pub fn plan(mount: Mount, name: Str) -> Plan fails Refusal {
  claim succeeds == mount.schedule.bookings.any(it => it.pass.name == name)

  // A pass that can be followed without unwinding is planned that way.
  claim every booking in mount.schedule.bookings {
    pass = booking.pass
    if succeeds and pass.name == name {
      avoids_unwinding(result.legs, pass, mount.dish.limits.twist)
    }
  }

  // Each leg is one that the mount will follow, and each unwind is under way or still to come.
  claim every booking in mount.schedule.bookings {
    pass = booking.pass
    if succeeds and pass.name == name {
      every leg in result.legs { comes_true(leg, mount, pass, pass.end()) }
    }
  }

  // There's always a way around, unless the dish is stowed until the pass ends.
  claim every booking in mount.schedule.bookings {
    pass = booking.pass
    if succeeds and pass.name == name {
      result.legs.is_empty() == mount.wind.requires_stow(pass.end() - 1)
    }
  }

  // Its gaps cover all of the pass that's still to come.
  claim every booking in mount.schedule.bookings {
    pass = booking.pass
    from = max(pass.start, mount.now)
    if succeeds and pass.name == name {
      predicts(result.gaps, mount, from, pass.end()) and result.seconds == pass.end() - from
    }
  }

  booking =
    mount.schedule.bookings.first_where(it => it.pass.name == name) else fail Refusal.no_such_pass
  pass = booking.pass
  from = max(pass.start, mount.now)

  var ahead = copy mount, gaps = Gaps.starting_at(from), legs = List<Leg>()
  while ahead.now < pass.end() {
    invariant mount.now <= ahead.now <= pass.end() and after(mount, ahead.now - mount.now) == ahead
    invariant predicts(gaps, mount, from, max(from, ahead.now))
    invariant ahead.wind == mount.wind and ahead.dish.limits == mount.dish.limits
    invariant ahead.now == pass.end() or ahead.schedule.bookings.has(booking)
    invariant avoids_unwinding(legs, pass, mount.dish.limits.twist)
    invariant every leg in legs { comes_true(leg, mount, pass, ahead.now) }
    invariant if ahead.now == pass.end() {
      legs.is_empty() == mount.wind.requires_stow(pass.end() - 1)
    }

    invariant if ahead.now < pass.end() and legs.first() is some(first) {
      ahead.duty.course is some(course)
        and course.pass == pass
        and (course.leg.time == first.time
          or not can_follow(pass, first.time - pass.start, course.limit))
    }

    if ahead.duty.course is some(course) and course.pass.name == pass.name {
      if legs.last()?.time != course.leg.time {
        // An unwind that's over isn't part of what's to come, so the plan begins where it led.
        legs.push(Leg { ..course.leg, kind: if course.is_unwinding { :unwind } else { :begin } })
      }
    } else if ahead.now <= booking.rise {
      legs.clear()  // A wait that's given up has no begin.
    }

    if ahead.now >= from { gaps.record(link.outage_for(ahead, pass)) }
    ahead.tick()
  }

  Plan { legs, gaps, seconds: pass.end() - from }
}
