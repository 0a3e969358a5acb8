// Predicts what the mount will do if nothing is changed, by running a copy of it ahead.
import ./booking { Booking }
import ./clock { Time, day, horizon }
import ./course { Leg }
import ./gaps { Gaps, reports }
import ./legs { Legs, avoids_unwinding, may_go_on }
import ./link
import ./mount { Mount, after, has_no_priorities }
import ./pass { Pass }
import ./refusal { Refusal }
import ./timeline { Timeline, lists }

// Whether the gaps are just those seconds of the span in which the mount, if it's left alone, will
// have no link, and give the reason that it will have then.
spec fn predicts(gaps: Gaps, mount: Mount, from: Int, until: Int) -> Bool {
  gaps.until == until
    and (every gap in gaps.list { from <= gap.from })
    and every second in from..until {
      after(mount, second - mount.now) is some(then) and reports(gaps, second, link.outage(then))
    }
}

fn check_span(now: Time, from: Time, until: Time) fails Refusal {
  if until <= from { fail Refusal.out_of_order }
  if from < now { fail Refusal.in_the_past }
  if until > now + horizon { fail Refusal.too_far_ahead }
  if until - from > day { fail Refusal.longer_than_a_day }
}

pub fn gaps_between(mount: Mount, from: Time, until: Time) -> Gaps fails Refusal {
  claim succeeds
    == (mount.now <= from < until <= mount.now + 14 * 86_400 and until - from <= 86_400)
  claim if succeeds { predicts(result, mount, from, until) }

  check_span(mount.now, from, until)
  var ahead = copy mount, gaps = Gaps.starting_at(from)
  while ahead.now < until {
    invariant mount.now <= ahead.now <= until and after(mount, ahead.now - mount.now) == ahead
    invariant predicts(gaps, mount, from, max(from, ahead.now))

    if ahead.now >= from { gaps.record(link.outage(ahead)) }
    ahead.tick()
  }

  gaps
}

// Whether the stretches are just those seconds of the span in which the mount, if it's left alone,
// will follow a pass, and name that pass.
spec fn predicts_following(timeline: Timeline, mount: Mount, from: Int, until: Int) -> Bool {
  timeline.until == until
    and (every stretch in timeline.list { from <= stretch.from })
    and every second in from..until {
      after(mount, second - mount.now) is some(then)
        and lists(timeline, second, followed_name(then))
    }
}

spec fn followed_name(mount: Mount) -> Text? {
  course = try mount.duty.course
  if course.rise <= mount.now { course.pass.name } else { none }
}

// How many seconds of the span will have a link.
spec fn seconds_linked(mount: Mount, from: Int, until: Int) -> Int {
  decreases until - from

  if until <= from { return 0 }
  has_link = after(mount, until - 1 - mount.now) is some(then) and link.outage(then) is none
  seconds_linked(mount, from, until - 1) + if has_link { 1 } else { 0 }
}

pub fn timeline_between(mount: Mount, from: Time, until: Time) -> Timeline fails Refusal {
  claim succeeds
    == (mount.now <= from < until <= mount.now + 14 * 86_400 and until - from <= 86_400)
  claim if succeeds { predicts_following(result, mount, from, until) }
  claim if succeeds {
    every it in result.list { it.covered == seconds_linked(mount, it.from, it.until) }
  }

  check_span(mount.now, from, until)
  var ahead = copy mount, stretches = Timeline.starting_at(from)
  while ahead.now < until {
    invariant mount.now <= ahead.now <= until and after(mount, ahead.now - mount.now) == ahead
    invariant predicts_following(stretches, mount, from, max(from, ahead.now))
    invariant every it in stretches.list { it.covered == seconds_linked(mount, it.from, it.until) }

    if ahead.now >= from {
      match ahead.followed() {
        some(pass) => stretches.record(pass.name, link.outage(ahead) is none)
        none => stretches.skip()
      }
    }

    ahead.tick()
  }

  stretches
}

// `seconds` is how much of the pass is still to come.
pub data Plan { legs: Legs, gaps: Gaps, seconds: Int }

// The same as `predicts`, for the link with one pass.
spec fn predicts_for(gaps: Gaps, mount: Mount, pass: Pass, from: Int, until: Int) -> Bool {
  gaps.until == until
    and (every gap in gaps.list { from <= gap.from })
    and every second in from..until {
      after(mount, second - mount.now) is some(then)
        and reports(gaps, second, link.outage_for(then, pass))
    }
}

// Whether the plan's gaps and seconds are for all of the pass that's still to come.
spec fn predicts_rest(plan: Plan, mount: Mount, pass: Pass) -> Bool {
  from = max(pass.start, mount.now)
  predicts_for(plan.gaps, mount, pass, from, pass.end()) and plan.seconds == pass.end() - from
}

// Whether the mount, if it's left alone, will follow the pass at some time before `until`.
spec fn will_follow(mount: Mount, pass: Pass, until: Int) -> Bool {
  any second in mount.now..until {
    after(mount, second - mount.now) is some(then) and followed_name(then) == pass.name
  }
}

// Whether the mount, if it's left alone, will be on the leg before `until`, and will be unwinding
// then just if the leg is called an unwind.
spec fn comes_true(leg: Leg, mount: Mount, pass: Pass, until: Int) -> Bool {
  any second in mount.now..until {
    after(mount, second - mount.now) is some(then)
      and then.duty.course is some(course)
      and course.pass.name == pass.name
      and (course.leg.time, course.leg.twist) == (leg.time, leg.twist)
      and course.is_unwinding == (leg.kind is :unwind)
  }
}

// Whether each of the legs comes true before `until`, and there's one once the pass has been
// followed.
spec fn predicts_legs(legs: [Leg], mount: Mount, booking: Booking, until: Int) -> Bool {
  (every leg in legs { comes_true(leg, mount, booking.pass, until) })
    and (legs.is_empty() or booking.rise < booking.set)
    and will_follow(mount, booking.pass, until) == (until > booking.rise and not legs.is_empty())
}

// Whether `ahead` is the mount after it has been left alone, at most until the pass ends, and still
// has what time doesn't change.
spec fn has_run_ahead(ahead: Mount, mount: Mount, booking: Frozen<Booking>) -> Bool {
  mount.now <= ahead.now <= booking.pass.end()
    and after(mount, ahead.now - mount.now) == ahead
    and ahead.wind == mount.wind
    and ahead.dish.limits == mount.dish.limits
    and (ahead.now == booking.pass.end() or ahead.schedule.bookings.has(booking))
    and if has_no_priorities(mount) { has_no_priorities(ahead) }
}

pub fn plan(mount: Mount, name: Str) -> Plan fails Refusal {
  claim succeeds == mount.schedule.bookings.any(it => it.pass.name == name)
  claim every it in mount.schedule.bookings {
    if succeeds and it.pass.name == name { result == plan_for(mount, it) }
  }

  booking = mount.schedule.bookings.first_where(it => it.pass.name == name)
  plan_for(mount, booking else fail Refusal.no_such_pass)
}

fn plan_for(mount: Mount, booking: Frozen<Booking>) -> Plan {
  proved require mount.schedule.bookings.has(booking)

  // A pass that can be followed without unwinding is planned that way.
  claim avoids_unwinding(result.legs.list, booking.pass, mount.dish.limits.twist)

  // Each leg is one that the mount will follow, and each unwind is under way or still to come.
  claim every leg in result.legs.list { comes_true(leg, mount, booking.pass, booking.pass.end()) }

  // There's a way around just if the dish comes to follow the pass. Without priorities it always
  // does, unless it's stowed until the pass ends.
  claim result.legs.list.is_empty() != will_follow(mount, booking.pass, booking.pass.end())
  claim if has_no_priorities(mount) {
    result.legs.list.is_empty() == mount.wind.requires_stow(booking.pass.end() - 1)
  }

  claim predicts_rest(result, mount, booking.pass)

  pass = booking.pass
  from = max(pass.start, mount.now)
  var ahead = copy mount, gaps = Gaps.starting_at(from), legs = Legs.new()
  while ahead.now < pass.end() {
    invariant has_run_ahead(ahead, mount, booking)
    invariant predicts_for(gaps, mount, pass, from, max(from, ahead.now))
    invariant predicts_legs(legs.list, mount, booking, ahead.now)
    invariant avoids_unwinding(legs.list, pass, mount.dish.limits.twist)
    invariant may_go_on(legs.list, booking, ahead.duty.course, ahead.now)
    invariant if has_no_priorities(mount) and ahead.now == pass.end() and legs.list.is_empty() {
      mount.wind.requires_stow(pass.end() - 1)
    }

    legs.record(booking, ahead.duty.course, ahead.now)
    if ahead.now >= from { gaps.record(link.outage_for(ahead, pass)) }
    ahead.tick()
  }

  Plan { legs, gaps, seconds: pass.end() - from }
}
