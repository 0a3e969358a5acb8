// The passes that are booked and haven't ended.
import ./booking { Booking, is_timed_by }
import ./clock { Time, horizon }
import ./pass { Pass }
import ./refusal { Refusal }
import ./skyline { Skyline }

const max_passes = 10_000
const max_under_way = 16

// The bookings are frozen so that a copy of the schedule is cheap.
pub type Schedule { pub readonly bookings: List<Frozen<Booking>> = [] }
  // Passes are in order of start, and then of name.
  claim every later in 0..@bookings.size, earlier in 0..later {
    (first, second) = (@bookings[earlier].pass, @bookings[later].pass)
    first.start <= second.start and if first.start == second.start { first.name < second.name }
  }
  // A pass without a priority overlaps nothing.
  claim every later in 0..@bookings.size, earlier in 0..later {
    can_share(@bookings[earlier].pass, @bookings[later].pass)
  }
  claim every second: Int { crowd(@bookings, second) <= 16 }
  claim every later in 0..@bookings.size, earlier in 0..later {
    @bookings[earlier].pass.name != @bookings[later].pass.name
  }

// How many of the passes are under way in that second.
spec fn crowd(bookings: [Frozen<Booking>], second: Int) -> Int {
  bookings.count(it => it.pass.start <= second < it.pass.end())
}

spec fn can_share(a: Pass, b: Pass) -> Bool {
  a.end() <= b.start or b.end() <= a.start or (a.priority is not none and b.priority is not none)
}

fn is_listed_before(a: Pass, b: Pass) -> Bool {
  a.start < b.start or (a.start == b.start and a.name < b.name)
}

fn clash(a: Pass, b: Pass) -> Bool {
  a.start < b.end() and b.start < a.end() and (a.priority is none or b.priority is none)
}

pub fn Schedule.new() -> Schedule { Schedule {} }

// Whether the pass is within the next 14 days, and there's room for it, its name and its time.
pub spec fn can_book(schedule: Schedule, pass: Pass, now: Int) -> Bool {
  now <= pass.start
    and pass.end() <= now + 14 * 86_400
    and schedule.bookings.size < 10_000
    and (every other in schedule.bookings {
      other.pass.name != pass.name and can_share(other.pass, pass)
    })
    and every second in pass.start..pass.end() { crowd(schedule.bookings, second) < 16 }
}

pub fn Schedule.book(edit self, booking: Frozen<Booking>, now: Time) fails Refusal {
  claim succeeds == can_book(old self, booking.pass, now)
  claim if fails { @bookings == old @bookings }

  // The pass is added, and no other is lost.
  claim if succeeds {
    any i in 0..@bookings.size {
      @bookings[i] == booking and @bookings.without(i) == old @bookings
    }
  }

  pass = booking.pass
  if pass.start < now { fail Refusal.in_the_past }
  if pass.end() > now + horizon { fail Refusal.too_far_ahead }
  if @bookings.any(other => other.pass.name == pass.name) { fail Refusal.name_taken }
  if @bookings.any(other => clash(other.pass, pass)) { fail Refusal.overlap }
  if pass.priority is not none and @is_crowded(pass) { fail Refusal.too_crowded }
  if @bookings.size >= max_passes { fail Refusal.schedule_full }
  position = @bookings.find_where(other => is_listed_before(pass, other.pass)) else @bookings.size
  @bookings.insert(position, booking)
}

// Whether any second of the pass has no room for it.
fn Schedule.is_crowded(self, pass: Pass) -> Bool {
  claim result == any second in pass.start..pass.end() { crowd(@bookings, second) >= 16 }

  var counts = List.filled(pass.end() - pass.start, 0)
  for other in @bookings {
    for second in max(other.pass.start, pass.start)..min(other.pass.end(), pass.end()) {
      counts[second - pass.start] += 1
    }
  }

  prove every second in pass.start..pass.end() {
    counts[second - pass.start] == crowd(@bookings, second)
  }

  counts.any(count => count >= max_under_way)
}

pub fn Schedule.cancel(edit self, name: Str) fails Refusal {
  claim succeeds == (old @bookings).any(it => it.pass.name == name)
  claim @bookings == (old @bookings).filter(it => it.pass.name != name)

  position = @bookings.find_where(it => it.pass.name == name) else fail Refusal.no_such_pass
  _ = @bookings.remove(position)
}

// Works out afresh when each pass rises and sets.
pub fn Schedule.retime(edit self, skyline: Skyline) {
  claim @bookings.size == old @bookings.size
  claim every i in 0..@bookings.size {
    @bookings[i].pass == (old @bookings)[i].pass
      and @bookings[i].limit == (old @bookings)[i].limit
      and is_timed_by(@bookings[i], skyline)
  }

  for edit booking in @bookings {
    if booking.pass.priority is not none {
      booking = Frozen.of(Booking.new(booking.pass, skyline, booking.limit))
    }
  }
}

// It's asked about the near future, so it's quicker to search from the front than by halves.
pub fn Schedule.started_by(self, time: Int) -> [Frozen<Booking>] {
  claim every it in result { @bookings.has(it) and it.pass.start <= time }
  claim every it in @bookings { it.pass.start > time or result.has(it) }

  @bookings[..(@bookings.find_where(it => it.pass.start > time) else @bookings.size)]
}

pub fn Schedule.drop_ended(edit self, now: Time) {
  // The passes that are left are exactly those that haven't ended.
  claim every booking in @bookings { booking.pass.end() > now and (old @bookings).has(booking) }
  claim every booking in old @bookings { booking.pass.end() <= now or @bookings.has(booking) }

  var at = 0
  while @bookings.get(at) is some(booking) and booking.pass.start < now {
    if booking.pass.end() <= now { _ = @bookings.remove(at) } else { at += 1 }
  }
}
