// Where the dish should point as it follows one pass, and when it has to unwind.
import ./angle { Elevation, full_turn }
import ./clock { Time }
import ./dish { Dish, TwistLimit }
import ./pass { Pass }
import ./winding { fits, is_best, twist_for }

// The start of a stretch that's followed on one winding, and the twist that the satellite has then.
pub data Leg { kind: LegKind, time: Int, twist: Int }
pub type LegKind = begin | unwind

// `first` and `aim` are positions in the pass's path: the first that the dish was sent to, and the
// one that it's heading for now.
pub type Course {
  pub readonly pass: Frozen<Pass>,
  pub readonly limit: TwistLimit,
  first: Size,
  aim: Size,
  winding: Int,
  pub readonly leg: Leg,
  pub readonly is_unwinding: Bool = false,
}
  claim @first <= @aim < @pass.path.size
  // The dish is never sent past the twist limit.
  claim -@limit <= @pass.path[@aim].bearing + @winding * full_turn <= @limit
  // A pass that can be followed without unwinding is followed that way.
  claim every other: Int {
    if fits(@pass.path, @first, other, @limit) {
      fits(@pass.path, @first, @winding, @limit) and @leg.kind is :begin and not @is_unwinding
    }
  }

// The dish heads for where the satellite will be in a second, or else where it will first appear.
fn aim_at(pass: Pass, now: Time) -> Size { max(now + 1 - pass.start, 0) }

pub fn Course.new(pass: Frozen<Pass>, now: Time, dish: Dish) -> Course {
  // The way around is chosen for all of the pass that's still to come.
  claim result.first == max(now + 1 - pass.start, 0) and result.pass.path == pass.path
  claim is_best(pass.path, result.aim, result.winding, dish.limits.twist, dish.twist)

  aim = aim_at(pass, now)
  chosen = winding.choose(pass.path, aim, dish.limits.twist, dish.twist)
  leg = Leg { kind: :begin, time: pass.start + aim, twist: twist_for(pass.path[aim], chosen) }
  Course { pass, limit: dish.limits.twist, first: aim, aim, winding: chosen, leg }
}

pub fn Course.twist(self) -> Int { twist_for(@pass.path[@aim], @winding) }

pub fn Course.elevation(self) -> Elevation { @pass.path[@aim].elevation }

// Moves the aim along with the clock. The winding is kept for as long as the limit allows.
pub fn Course.follow(edit self, now: Time, dish: Dish) {
  claim @first == old @first and @limit == old @limit and @pass.path == old @pass.path

  // No change of winding goes unreported.
  claim @winding == old @winding or (@leg.kind is :unwind and @is_unwinding)

  // An unwind goes the way that lasts longest, and of those the nearest.
  claim @winding == old @winding or is_best(@pass.path, @aim, @winding, @limit, dish.twist)

  aim = aim_at(@pass, now)
  if aim <= @aim { return }
  if dish.twist == @twist() { @is_unwinding = false }
  if twist_for(@pass.path[aim], @winding).abs() > @limit {
    @winding = winding.choose(@pass.path, aim, @limit, dish.twist)
    @leg = Leg {
      kind: :unwind,
      time: @pass.start + aim,
      twist: twist_for(@pass.path[aim], @winding),
    }

    @is_unwinding = true
  }

  @aim = aim
}
