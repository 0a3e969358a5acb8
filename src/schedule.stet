// The passes that are booked and haven't ended.
import ./clock { Time, horizon }
import ./pass { Pass }
import ./refusal { Refusal }

const max_passes = 10_000

// The passes are in order of time. They're frozen so that a copy of the schedule is cheap.
pub type Schedule { pub readonly passes: List<Frozen<Pass>> = [] }

pub fn Schedule.new() -> Schedule { Schedule {} }

pub fn Schedule.book(edit self, pass: Frozen<Pass>, now: Time) fails Refusal {
  if pass.start < now { fail Refusal.in_the_past }
  if pass.end() > now + horizon { fail Refusal.too_far_ahead }
  if @passes.any(other => other.name == pass.name) { fail Refusal.name_taken }
  if @passes.any(other => other.start < pass.end() and pass.start < other.end()) {
    fail Refusal.overlap
  }

  if @passes.size >= max_passes { fail Refusal.schedule_full }
  @passes.insert(@passes.count(other => other.start < pass.start), pass)
}

pub fn Schedule.cancel(edit self, name: Str) fails Refusal {
  position = @passes.find_where(pass => pass.name == name) else fail Refusal.no_such_pass
  _ = @passes.remove(position)
}

pub fn Schedule.drop_ended(edit self, now: Time) {
  while @passes.first() is some(pass) and pass.end() <= now { _ = @passes.remove(0) }
}
