// The passes that are booked and haven't ended.
import ./clock { Time, horizon }
import ./pass { Pass }
import ./refusal { Refusal }

const max_passes = 10_000
const max_under_way = 16

// The passes are frozen so that a copy of the schedule is cheap.
pub type Schedule { pub readonly passes: List<Frozen<Pass>> = [] }
  // Passes are in order of start, and then of name.
  claim every later in 0..@passes.size, earlier in 0..later {
    is_listed_before(@passes[earlier], @passes[later])
  }
  // A pass without a priority overlaps nothing.
  claim every later in 0..@passes.size, earlier in 0..later {
    @passes[earlier].end() <= @passes[later].start
      or (@passes[earlier].priority is not none and @passes[later].priority is not none)
  }
  claim every second: Int { @passes.count(pass => pass.is_under_way(second)) <= 16 }
  claim every later in 0..@passes.size, earlier in 0..later {
    @passes[earlier].name != @passes[later].name
  }

fn is_listed_before(a: Pass, b: Pass) -> Bool {
  a.start < b.start or (a.start == b.start and a.name < b.name)
}

fn clash(a: Pass, b: Pass) -> Bool {
  a.start < b.end() and b.start < a.end() and (a.priority is none or b.priority is none)
}

pub fn Schedule.new() -> Schedule { Schedule {} }

// Whether the pass is within the next 14 days, and there's room for it, its name and its time.
pub spec fn can_book(schedule: Schedule, pass: Pass, now: Int) -> Bool {
  now <= pass.start
    and pass.end() <= now + 14 * 86_400
    and schedule.passes.size < 10_000
    and (every other in schedule.passes {
      other.name != pass.name
        and (other.end() <= pass.start
          or pass.end() <= other.start
          or (other.priority is not none and pass.priority is not none))
    })
    and every second in pass.start..pass.end() {
      schedule.passes.count(other => other.is_under_way(second)) < 16
    }
}

pub fn Schedule.book(edit self, pass: Frozen<Pass>, now: Time) fails Refusal {
  claim succeeds == can_book(old self, pass, now)
  claim if fails { @passes == old @passes }

  // The pass is added, and no other is lost.
  claim if succeeds {
    any i in 0..@passes.size { @passes[i] == pass and @passes.without(i) == old @passes }
  }

  if pass.start < now { fail Refusal.in_the_past }
  if pass.end() > now + horizon { fail Refusal.too_far_ahead }
  if @passes.any(other => other.name == pass.name) { fail Refusal.name_taken }
  if @passes.any(other => clash(other, pass)) { fail Refusal.overlap }
  if pass.priority is not none and @is_crowded(pass) { fail Refusal.too_crowded }
  if @passes.size >= max_passes { fail Refusal.schedule_full }
  @passes.insert(@passes.count(other => is_listed_before(other, pass)), pass)
}

// Whether any second of the pass has no room for it.
fn Schedule.is_crowded(self, pass: Pass) -> Bool {
  var counts = List.filled(pass.end() - pass.start, 0)
  for other in @passes {
    for second in max(other.start, pass.start)..min(other.end(), pass.end()) {
      counts[second - pass.start] += 1
    }
  }

  counts.any(count => count >= max_under_way)
}

pub fn Schedule.cancel(edit self, name: Str) fails Refusal {
  claim succeeds == (old @passes).any(pass => pass.name == name)
  claim @passes == (old @passes).filter(pass => pass.name != name)

  position = @passes.find_where(pass => pass.name == name) else fail Refusal.no_such_pass
  _ = @passes.remove(position)
}

// It's asked about the near future, so it's quicker to search from the front than by halves.
pub fn Schedule.started_by(self, time: Int) -> [Frozen<Pass>] {
  @passes[..(@passes.find_where(pass => pass.start > time) else @passes.size)]
}

pub fn Schedule.drop_ended(edit self, now: Time) {
  // The passes that are left are exactly those that haven't ended.
  claim every pass in @passes { pass.end() > now and (old @passes).has(pass) }
  claim every pass in old @passes { pass.end() <= now or @passes.has(pass) }

  var at = 0
  while @passes.get(at) is some(pass) and pass.start < now {
    if pass.end() <= now { _ = @passes.remove(at) } else { at += 1 }
  }
}
