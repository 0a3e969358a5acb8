// The passes that are booked and haven't ended.
import ./clock { Time, horizon }
import ./pass { Pass }
import ./refusal { Refusal }

const max_passes = 10_000

// The passes are frozen so that a copy of the schedule is cheap.
pub type Schedule { pub readonly passes: List<Frozen<Pass>> = [] }
  // Passes are in order and never overlap, so the mount need only look at the first.
  claim every later in 0..@passes.size, earlier in 0..later {
    @passes[earlier].end() <= @passes[later].start
  }
  claim every later in 0..@passes.size, earlier in 0..later {
    @passes[earlier].name != @passes[later].name
  }

pub fn Schedule.new() -> Schedule { Schedule {} }

// Whether the pass is within the next 14 days, and there's room for it, its name and its time.
pub spec fn can_book(schedule: Schedule, pass: Pass, now: Int) -> Bool {
  now <= pass.start
    and pass.end() <= now + 14 * 86_400
    and schedule.passes.size < 10_000
    and every other in schedule.passes {
      other.name != pass.name and (other.end() <= pass.start or pass.end() <= other.start)
    }
}

pub fn Schedule.book(edit self, pass: Frozen<Pass>, now: Time) fails Refusal {
  claim succeeds == can_book(old self, pass, now)
  claim if fails { @passes == old @passes }

  // The pass is added, and no other is lost.
  claim if succeeds {
    any i in 0..@passes.size { @passes[i] == pass and @passes.without(i) == old @passes }
  }

  if pass.start < now { fail Refusal.in_the_past }
  if pass.end() > now + horizon { fail Refusal.too_far_ahead }
  if @passes.any(other => other.name == pass.name) { fail Refusal.name_taken }
  if @passes.any(other => other.start < pass.end() and pass.start < other.end()) {
    fail Refusal.overlap
  }

  if @passes.size >= max_passes { fail Refusal.schedule_full }
  @passes.insert(@passes.count(other => other.start < pass.start), pass)
}

pub fn Schedule.cancel(edit self, name: Str) fails Refusal {
  claim succeeds == (old @passes).any(pass => pass.name == name)
  claim @passes == (old @passes).filter(pass => pass.name != name)

  position = @passes.find_where(pass => pass.name == name) else fail Refusal.no_such_pass
  _ = @passes.remove(position)
}

pub fn Schedule.drop_ended(edit self, now: Time) {
  // The passes that are left are exactly those that haven't ended.
  claim every pass in @passes { pass.end() > now and (old @passes).has(pass) }
  claim every pass in old @passes { pass.end() <= now or @passes.has(pass) }

  while @passes.first() is some(pass) and pass.end() <= now { _ = @passes.remove(0) }
}
