// Chooses which way around to follow a path.
//
// The dish can face a bearing at any twist that differs from it by whole turns. A "winding" is
// that number of turns, and the dish has to unwind whenever it changes to another.
import ./angle { full_turn }
import ./dish { TwistLimit }
import ./pass { Direction }

pub fn twist_for(direction: Direction, winding: Int) -> Int {
  direction.bearing + winding * full_turn
}

// Whether one winding keeps the twist within its limit for all of `path[from..]`.
pub spec fn fits(path: [Direction], from: Int, winding: Int, limit: Int) -> Bool {
  every i in max(from, 0)..path.size { -limit <= path[i].bearing + winding * full_turn <= limit }
}

// Returns the winding that can follow the path furthest from `path[from]`, which leaves the fewest
// unwinds. Of those that tie, it's the one nearest to the dish's present twist.
pub fn choose(path: [Direction], from: Size, limit: TwistLimit, twist: Int) -> Int {
  require from < path.size
  claim -limit <= path[from].bearing + result * full_turn <= limit
  claim every other: Int {
    if fits(path, from, other, limit) { fits(path, from, result, limit) }
  }

  lowest = (-limit - path[from].bearing).ceil_div(full_turn)
  highest = (limit - path[from].bearing).floor_div(full_turn)
  var best = lowest, best_reach = reach(path, from, lowest, limit)
  for winding in lowest + 1..highest + 1 {
    invariant lowest <= best <= highest and best_reach <= path.size
    invariant (best_reach == path.size) == fits(path, from, best, limit)
    invariant every other in lowest..winding {
      if fits(path, from, other, limit) { best_reach == path.size }
    }

    this_reach = reach(path, from, winding, limit)
    is_nearer =
      (twist_for(path[from], winding) - twist).abs() < (twist_for(path[from], best) - twist).abs()
    if this_reach > best_reach or (this_reach == best_reach and is_nearer) {
      best = winding
      best_reach = this_reach
    }
  }

  best
}

// Returns the first position from `from` on that the winding can't reach, or else the path's size.
fn reach(path: [Direction], from: Size, winding: Int, limit: TwistLimit) -> Int {
  claim (result == path.size) == fits(path, from, winding, limit)
  claim result <= path.size

  for i in from..path.size {
    if twist_for(path[i], winding).abs() > limit { return i }
  }

  path.size
}
