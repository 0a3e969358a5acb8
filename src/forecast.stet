// Predicts what the mount will do if nothing is changed, by running a copy of it ahead.
import ./clock { Time, day, horizon }
import ./course { Leg, can_follow, twist_on }
import ./gaps { Gaps, reports }
import ./link
import ./mount { Mount, after, has_no_priorities }
import ./pass { Pass }
import ./refusal { Refusal }
import ./timeline { Timeline, lists }

// Whether the gaps are just those seconds of the span in which the mount, if it's left alone, will
// have no link, and give the reason that it will have then.
spec fn predicts(gaps: Gaps, mount: Mount, from: Int, until: Int) -> Bool {
  gaps.until == until
    and (every gap in gaps.list { from <= gap.from })
    and every second in from..until {
      after(mount, second - mount.now) is some(then) and reports(gaps, second, link.outage(then))
    }
}

fn check_span(now: Time, from: Time, until: Time) fails Refusal {
  if until <= from { fail Refusal.out_of_order }
  if from < now { fail Refusal.in_the_past }
  if until > now + horizon { fail Refusal.too_far_ahead }
  if until - from > day { fail Refusal.longer_than_a_day }
}

pub fn gaps_between(mount: Mount, from: Time, until: Time) -> Gaps fails Refusal {
  claim succeeds
    == (mount.now <= from < until <= mount.now + 14 * 86_400 and until - from <= 86_400)
  claim if succeeds { predicts(result, mount, from, until) }

  check_span(mount.now, from, until)
  var ahead = copy mount, gaps = Gaps.starting_at(from)
  while ahead.now < until {
    invariant mount.now <= ahead.now <= until and after(mount, ahead.now - mount.now) == ahead
    invariant predicts(gaps, mount, from, max(from, ahead.now))

    if ahead.now >= from { gaps.record(link.outage(ahead)) }
    ahead.tick()
  }

  gaps
}

// Whether the stretches are just those seconds of the span in which the mount, if it's left alone,
// will follow a pass, and name that pass.
spec fn predicts_following(timeline: Timeline, mount: Mount, from: Int, until: Int) -> Bool {
  timeline.until == until
    and (every stretch in timeline.list { from <= stretch.from })
    and every second in from..until {
      after(mount, second - mount.now) is some(then)
        and lists(timeline, second, followed_name(then))
    }
}

spec fn followed_name(mount: Mount) -> Text? {
  course = try mount.duty.course
  if course.rise <= mount.now { course.pass.name } else { none }
}

// How many seconds of the span will have a link.
spec fn seconds_linked(mount: Mount, from: Int, until: Int) -> Int {
  decreases until - from

  if until <= from { return 0 }
  has_link = after(mount, until - 1 - mount.now) is some(then) and link.outage(then) is none
  seconds_linked(mount, from, until - 1) + if has_link { 1 } else { 0 }
}

pub fn timeline_between(mount: Mount, from: Time, until: Time) -> Timeline fails Refusal {
  claim succeeds
    == (mount.now <= from < until <= mount.now + 14 * 86_400 and until - from <= 86_400)
  claim if succeeds { predicts_following(result, mount, from, until) }
  claim if succeeds {
    every it in result.list { it.covered == seconds_linked(mount, it.from, it.until) }
  }

  check_span(mount.now, from, until)
  var ahead = copy mount, stretches = Timeline.starting_at(from)
  while ahead.now < until {
    invariant mount.now <= ahead.now <= until and after(mount, ahead.now - mount.now) == ahead
    invariant predicts_following(stretches, mount, from, max(from, ahead.now))
    invariant every it in stretches.list { it.covered == seconds_linked(mount, it.from, it.until) }

    if ahead.now >= from {
      match ahead.followed() {
        some(pass) => stretches.record(pass.name, link.outage(ahead) is none)
        none => stretches.skip()
      }
    }

    ahead.tick()
  }

  stretches
}

// `seconds` is how much of the pass is still to come.
pub data Plan { legs: List<Leg>, gaps: Gaps, seconds: Int }

// The same as `predicts`, for the link with one pass.
spec fn predicts_for(gaps: Gaps, mount: Mount, pass: Pass, from: Int, until: Int) -> Bool {
  gaps.until == until
    and (every gap in gaps.list { from <= gap.from })
    and every second in from..until {
      after(mount, second - mount.now) is some(then)
        and reports(gaps, second, link.outage_for(then, pass))
    }
}

// Whether the leg keeps within the limit until the pass ends.
spec fn lasts(leg: Leg, pass: Pass, limit: Int) -> Bool {
  every at in leg.time - pass.start..pass.path.size { twist_on(leg, pass, at).abs() <= limit }
}

spec fn avoids_unwinding(legs: [Leg], pass: Pass, limit: Int) -> Bool {
  (every leg in legs {
    if can_follow(pass, 0, limit) { leg.kind is :begin and lasts(leg, pass, limit) }
  })
    // What's left of a pass may need no unwinding, even if the whole of it does.
    and (every leg in legs {
      if can_follow(pass, leg.time - pass.start, limit) { lasts(leg, pass, limit) }
    })
    and every i in 1..legs.size {
      may_succeed(legs[i - 1], legs[i].kind is :unwind, pass, limit)
    }
}

// A leg gives way to an unwind only if no way could have lasted, and to a new beginning only if the
// pass has a priority, and so can lose the dish.
spec fn may_succeed(leg: Leg, is_unwind: Bool, pass: Pass, limit: Int) -> Bool {
  if is_unwind {
    not can_follow(pass, leg.time - pass.start, limit)
  } else {
    pass.priority is not none
  }
}

// Whether the mount, if it's left alone, will follow the pass at some time before `until`.
spec fn will_follow(mount: Mount, pass: Pass, until: Int) -> Bool {
  any second in mount.now..until {
    after(mount, second - mount.now) is some(then) and followed_name(then) == pass.name
  }
}

// Whether the mount, if it's left alone, will be on the leg before `until`, and will be unwinding
// then just if the leg is called an unwind.
spec fn comes_true(leg: Leg, mount: Mount, pass: Pass, until: Int) -> Bool {
  any second in mount.now..until {
    after(mount, second - mount.now) is some(then)
      and then.duty.course is some(course)
      and course.pass.name == pass.name
      and (course.leg.time, course.leg.twist) == (leg.time, leg.twist)
      and course.is_unwinding == (leg.kind is :unwind)
  }
}

pub fn plan(mount: Mount, name: Str) -> Plan fails Refusal {
  claim succeeds == mount.schedule.bookings.any(it => it.pass.name == name)

  // A pass that can be followed without unwinding is planned that way.
  claim every booking in mount.schedule.bookings {
    pass = booking.pass
    if succeeds and pass.name == name {
      avoids_unwinding(result.legs, pass, mount.dish.limits.twist)
    }
  }

  // Each leg is one that the mount will follow, and each unwind is under way or still to come.
  claim every booking in mount.schedule.bookings {
    pass = booking.pass
    if succeeds and pass.name == name {
      every leg in result.legs { comes_true(leg, mount, pass, pass.end()) }
    }
  }

  // There's a way around just if the dish comes to follow the pass. Without priorities it always
  // does, unless it's stowed until the pass ends.
  claim every booking in mount.schedule.bookings {
    pass = booking.pass
    if succeeds and pass.name == name {
      result.legs.is_empty() != will_follow(mount, pass, pass.end())
    }
  }

  claim every booking in mount.schedule.bookings {
    if succeeds and booking.pass.name == name and has_no_priorities(mount) {
      result.legs.is_empty() == mount.wind.requires_stow(booking.pass.end() - 1)
    }
  }

  // Its gaps cover all of the pass that's still to come.
  claim every booking in mount.schedule.bookings {
    pass = booking.pass
    from = max(pass.start, mount.now)
    if succeeds and pass.name == name {
      predicts_for(result.gaps, mount, pass, from, pass.end())
        and result.seconds == pass.end() - from
    }
  }

  booking =
    mount.schedule.bookings.first_where(it => it.pass.name == name) else fail Refusal.no_such_pass
  pass = booking.pass
  from = max(pass.start, mount.now)

  var ahead = copy mount, gaps = Gaps.starting_at(from), legs = List<Leg>()
  while ahead.now < pass.end() {
    invariant mount.now <= ahead.now <= pass.end() and after(mount, ahead.now - mount.now) == ahead
    invariant predicts_for(gaps, mount, pass, from, max(from, ahead.now))
    invariant ahead.wind == mount.wind and ahead.dish.limits == mount.dish.limits
    invariant ahead.now == pass.end() or ahead.schedule.bookings.has(booking)
    invariant avoids_unwinding(legs, pass, mount.dish.limits.twist)
    invariant every leg in legs { comes_true(leg, mount, pass, ahead.now) }
    invariant legs.is_empty() or booking.rise < booking.set
    invariant will_follow(mount, pass, ahead.now)
      == (ahead.now > booking.rise and not legs.is_empty())
    invariant if has_no_priorities(mount) { has_no_priorities(ahead) }
    invariant if has_no_priorities(mount) and ahead.now == pass.end() and legs.is_empty() {
      mount.wind.requires_stow(pass.end() - 1)
    }

    invariant if ahead.now < pass.end() and legs.last() is some(last) {
      if ahead.duty.course is some(course) and course.pass.name == pass.name {
        course.leg.time == last.time or may_succeed(last, course.is_unwinding, pass, course.limit)
      } else {
        ahead.now <= booking.rise or pass.priority is not none
      }
    }

    if ahead.duty.course is some(course) and course.pass.name == pass.name {
      if legs.last()?.time != course.leg.time {
        // An unwind that's over isn't part of what's to come, so the plan begins where it led.
        legs.push(Leg { ..course.leg, kind: if course.is_unwinding { :unwind } else { :begin } })
      }
    } else if ahead.now <= booking.rise {
      legs.clear()  // A wait that's given up has no begin.
    }

    if ahead.now >= from { gaps.record(link.outage_for(ahead, pass)) }
    ahead.tick()
  }

  Plan { legs, gaps, seconds: pass.end() - from }
}
