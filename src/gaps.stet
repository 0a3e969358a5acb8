// Gathers seconds without a link into gaps.
import ./link { Outage }

// It includes the second that begins at `from`, but not the one that begins at `until`.
pub data Gap { from: Int, until: Int, outage: Outage }

// The gaps in the seconds that have been recorded, which end at `until`.
pub type Gaps { pub readonly list: List<Gap> = [], pub readonly until: Int }
  claim every gap in @list { gap.from < gap.until <= @until }
  // Gaps never overlap, and are listed in order.
  claim every later in 0..@list.size, earlier in 0..later {
    @list[earlier].until <= @list[later].from
  }
  // A gap is split only where its reason changes.
  claim every i in 1..@list.size {
    @list[i - 1].until < @list[i].from or @list[i - 1].outage != @list[i].outage
  }

// Whether the second is in a gap with that reason, or in no gap if there's no reason.
pub spec fn reports(gaps: Gaps, second: Int, outage: Outage?) -> Bool {
  match outage {
    some(reason) => any gap in gaps.list { gap.from <= second < gap.until and gap.outage == reason }
    none => every gap in gaps.list { not (gap.from <= second < gap.until) }
  }
}

pub fn Gaps.starting_at(time: Int) -> Gaps { Gaps { until: time } }

// Records the next second. A new gap begins whenever the reason changes.
pub fn Gaps.record(edit self, outage: Outage?) {
  claim @until == old @until + 1 and reports(self, old @until, outage)

  // No earlier second is dropped, added or given another reason.
  claim every earlier: Int, was: Outage? {
    if earlier < old @until and reports(old self, earlier, was) { reports(self, earlier, was) }
  }

  second = @until
  @until += 1
  reason = outage else return
  if edit @list.last() is some(last) and last.until == second and last.outage == reason {
    last.until = @until
  } else {
    @list.push(Gap { from: second, until: @until, outage: reason })
  }
}

pub fn Gaps.seconds(self) -> Int { @list.sum(gap => gap.until - gap.from) }

test "seconds are joined only if they touch and have the same reason" {
  var gaps = Gaps.starting_at(10)
  outages: List<Outage?> = [:wind, :wind, :slewing, none, :slewing, none]
  for outage in outages { gaps.record(outage) }
  expect gaps.list == [
    Gap { from: 10, until: 12, outage: :wind },
    Gap { from: 12, until: 13, outage: :slewing },
    Gap { from: 14, until: 15, outage: :slewing },
  ]
  expect gaps.seconds() == 4
}
