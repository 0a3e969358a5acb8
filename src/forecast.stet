// Predicts what the mount will do if nothing is changed, by running a copy of it ahead.
import ./clock { Time, day, horizon }
import ./course { Leg }
import ./gaps { Gaps }
import ./link
import ./mount { Mount }
import ./refusal { Refusal }

pub fn gaps_between(mount: Mount, from: Time, until: Time) -> Gaps fails Refusal {
  if until <= from { fail Refusal.out_of_order }
  if from < mount.now { fail Refusal.in_the_past }
  if until > mount.now + horizon { fail Refusal.too_far_ahead }
  if until - from > day { fail Refusal.longer_than_a_day }

  var ahead = copy mount, gaps = Gaps.starting_at(from)
  while ahead.now < until {
    if ahead.now >= from { gaps.record(link.outage(ahead)) }
    ahead.tick()
  }

  gaps
}

// `seconds` is how much of the pass is still to come.
pub data Plan { legs: List<Leg>, gaps: Gaps, seconds: Int }

pub fn plan(mount: Mount, name: Str) -> Plan fails Refusal {
  pass = mount.schedule.passes.first_where(pass => pass.name == name) else fail Refusal.no_such_pass
  from = max(pass.start, mount.now)

  var ahead = copy mount, gaps = Gaps.starting_at(from), legs = List<Leg>()
  while ahead.now < pass.end() {
    if ahead.course is some(course)
        and course.pass.start == pass.start
        and legs.last() != course.leg {
      legs.push(course.leg)
    }

    if ahead.now >= from { gaps.record(link.outage(ahead)) }
    ahead.tick()
  }

  Plan { legs, gaps, seconds: pass.end() - from }
}
