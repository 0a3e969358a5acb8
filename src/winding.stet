// Chooses which way around to follow a path.
//
// The dish can face a bearing at any twist that differs from it by whole turns. A "winding" is
// that number of turns, and the dish has to unwind whenever it changes to another.
import ./angle { full_turn }
import ./dish { TwistLimit }
import ./pass { Direction, Pass, block_size }

pub fn twist_for(direction: Direction, winding: Int) -> Int {
  direction.bearing + winding * full_turn
}

// Whether one winding keeps the twist within its limit for all of `path[from..]`.
pub spec fn fits(path: [Direction], from: Int, winding: Int, limit: Int) -> Bool {
  every i in max(from, 0)..path.size { -limit <= path[i].bearing + winding * full_turn <= limit }
}

// The first position from `from` on at which the winding passes the limit, or else the path's size.
spec fn first_beyond(path: [Direction], from: Int, winding: Int, limit: Int) -> Int {
  claim if 0 <= from <= path.size {
    from <= result <= path.size
      and (every i in from..result { (path[i].bearing + winding * full_turn).abs() <= limit })
      and (result == path.size or (path[result].bearing + winding * full_turn).abs() > limit)
  }

  decreases path.size - from

  if from < 0 or from >= path.size { return path.size }
  if (path[from].bearing + winding * full_turn).abs() > limit { return from }
  first_beyond(path, from + 1, winding, limit)
}

// Whether no other winding lasts longer.
spec fn lasts_longest(path: [Direction], from: Int, winding: Int, limit: Int) -> Bool {
  every other: Int {
    first_beyond(path, from, other, limit) <= first_beyond(path, from, winding, limit)
  }
}

// Whether the list has just those windings that last longest.
pub spec fn are_longest_lasting(windings: [Int], path: [Direction], from: Int, limit: Int) -> Bool {
  0 <= from < path.size
    and not windings.is_empty()
    and (every it in windings {
      (path[from].bearing + it * full_turn).abs() <= limit and lasts_longest(path, from, it, limit)
    })
    and every other: Int {
      windings.has(other)
        or first_beyond(path, from, other, limit) < first_beyond(path, from, windings[0], limit)
    }
}

// Whether no other winding lasts longer, or lasts as long and begins nearer to `twist`.
pub spec fn is_best(path: [Direction], from: Int, winding: Int, limit: Int, twist: Int) -> Bool {
  0 <= from < path.size
    and every other: Int { is_no_worse(path, from, winding, other, limit, twist) }
}

spec fn is_no_worse(
  path: [Direction],
  from: Int,
  winding: Int,
  other: Int,
  limit: Int,
  twist: Int,
) -> Bool {
  if not (0 <= from < path.size) { return false }
  (end, other_end) =
    (first_beyond(path, from, winding, limit), first_beyond(path, from, other, limit))
  offset = path[from].bearing - twist
  end > other_end
    or (end == other_end
      and (offset + winding * full_turn).abs() <= (offset + other * full_turn).abs())
}

// Returns the winding that can follow the path furthest from `path[from]`, which leaves the fewest
// unwinds. Of those that tie, it's the one nearest to the dish's present twist.
pub fn choose(pass: Pass, from: Size, limit: TwistLimit, twist: Int) -> Int {
  require from < pass.path.size
  claim -limit <= pass.path[from].bearing + result * full_turn <= limit
  claim every other: Int {
    if fits(pass.path, from, other, limit) { fits(pass.path, from, result, limit) }
  }

  claim is_best(pass.path, from, result, limit, twist)

  nearest(longest_lasting(pass, from, limit), pass.path[from], twist)
}

spec fn is_nearest(windings: [Int], winding: Int, direction: Direction, twist: Int) -> Bool {
  offset = direction.bearing - twist
  windings.has(winding) and every other in windings {
    (offset + winding * full_turn).abs() <= (offset + other * full_turn).abs()
  }
}

// Returns the first of the windings that face the direction nearest to the twist.
pub fn nearest(windings: [Int], direction: Direction, twist: Int) -> Int {
  claim is_nearest(windings, result, direction, twist)

  windings.min_by(it => (twist_for(direction, it) - twist).abs())
    else panic("some winding faces each direction")
}

// Returns the windings that can follow the path furthest from `path[from]`, counterclockwise first.
pub fn longest_lasting(pass: Pass, from: Size, limit: TwistLimit) -> List<Int> {
  require from < pass.path.size
  claim are_longest_lasting(result, pass.path, from, limit)

  lowest = (-limit - pass.path[from].bearing).ceil_div(full_turn)
  highest = (limit - pass.path[from].bearing).floor_div(full_turn)
  var best: List<Int> = [lowest], best_reach = reach(pass, from, lowest, limit)
  for winding in lowest + 1..highest + 1 {
    invariant not best.is_empty() and best_reach > from
    invariant every it in best { first_beyond(pass.path, from, it, limit) == best_reach }
    invariant every other in lowest..winding {
      best.has(other) or first_beyond(pass.path, from, other, limit) < best_reach
    }

    this_reach = reach(pass, from, winding, limit)
    if this_reach > best_reach {
      best.clear()
      best_reach = this_reach
    }

    if this_reach == best_reach { best.push(winding) }
  }

  best
}

// Returns the first position from `from` on that the winding can't reach, or else the path's size.
fn reach(pass: Pass, from: Size, winding: Int, limit: TwistLimit) -> Int {
  claim (result == pass.path.size) == fits(pass.path, from, winding, limit)
  claim result <= pass.path.size
  claim result == first_beyond(pass.path, from, winding, limit)

  var at = from
  while at < pass.path.size {
    invariant from <= at and every i in from..min(at, pass.path.size) {
      (pass.path[i].bearing + winding * full_turn).abs() <= limit
    }

    // A long pass may get the dish back thousands of times, so blocks that fit are skipped whole.
    if pass.extents.get(at / block_size) is some(extent)
        and -limit <= extent.least + winding * full_turn
        and extent.greatest + winding * full_turn <= limit {
      at = (at / block_size + 1) * block_size
    } else if twist_for(pass.path[at], winding).abs() <= limit {
      at += 1
    } else {
      return at
    }
  }

  pass.path.size
}
