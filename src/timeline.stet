// Gathers the seconds in which the dish follows a pass into stretches.

// As with a gap, `until` is left out. `covered` counts the seconds that have a link.
pub data Stretch { name: Text, from: Int, until: Int, covered: Int }

// The stretches in the seconds that have been recorded, which end at `until`.
pub type Timeline { pub readonly list: List<Stretch> = [], pub readonly until: Int }
  claim every stretch in @list { stretch.from < stretch.until <= @until }
  // No second is given to two passes, and stretches are listed in order.
  claim every later in 0..@list.size, earlier in 0..later {
    @list[earlier].until <= @list[later].from
  }
  // A stretch is split only where the dish stops following its pass.
  claim every i in 1..@list.size {
    @list[i - 1].until < @list[i].from or @list[i - 1].name != @list[i].name
  }

// Whether the second is in a stretch of that pass, or in no stretch if there's no pass.
pub spec fn lists(timeline: Timeline, second: Int, name: Text?) -> Bool {
  match name {
    some(followed) => any it in timeline.list {
      it.from <= second < it.until and it.name == followed
    }
    none => every it in timeline.list { not (it.from <= second < it.until) }
  }
}

pub fn Timeline.starting_at(time: Int) -> Timeline { Timeline { until: time } }

// Records the next second, in which the dish follows no pass.
pub fn Timeline.skip(edit self) { @until += 1 }

// Records the next second, in which the dish follows the named pass.
pub fn Timeline.record(edit self, name: Str, has_link: Bool) {
  claim @until == old @until + 1
  claim any it in @list { it.from <= old @until < it.until and it.name == name }

  // No earlier second is dropped, added or given to another pass.
  claim every earlier: Int, was: Text? {
    if earlier < old @until and lists(old self, earlier, was) { lists(self, earlier, was) }
  }

  second = @until
  @until += 1
  covered = if has_link { 1 } else { 0 }
  if edit @list.last() is some(last) and last.until == second and last.name == name {
    last.until = @until
    last.covered += covered
  } else {
    @list.push(Stretch { name, from: second, until: @until, covered })
  }
}

pub fn Timeline.covered(self) -> Int { @list.sum(stretch => stretch.covered) }

test "seconds are joined only if they touch and are for the same pass" {
  var timeline = Timeline.starting_at(10)
  timeline.record("a", has_link: false)
  timeline.record("a", has_link: true)
  timeline.record("b", has_link: true)
  timeline.skip()
  timeline.record("b", has_link: false)
  expect timeline.list == [
    Stretch { name: "a", from: 10, until: 12, covered: 1 },
    Stretch { name: "b", from: 12, until: 13, covered: 1 },
    Stretch { name: "b", from: 14, until: 15, covered: 0 },
  ]
  expect timeline.covered() == 2
}
