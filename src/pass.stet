// A satellite's path across the sky.
import ./angle { Azimuth, Elevation, full_turn, half_turn }
import ./clock { Time, day }
import ./refusal { Refusal }

// One of the timed directions that a caller uploads.
pub data Point { time: Time, azimuth: Azimuth, elevation: Elevation }

// A bearing is an azimuth that keeps counting past north, so a path from 350° to 10° ends at 370°.
pub data Direction { bearing: Int, elevation: Elevation }

// The higher, the more a pass matters.
pub type Priority = Int where 1 <= it <= 9

// The least and the greatest bearing in one block of a path.
pub data Extent { least: Int, greatest: Int }

pub const block_size = 256

// `path` has the satellite's direction at each whole second, from the start to the end. `extents`
// has one for each whole block of it.
pub type Pass {
  pub readonly name: Text,
  pub readonly priority: Priority?,
  pub readonly start: Time,
  pub readonly path: List<Direction>,
  pub readonly extents: List<Extent>,
}
  claim @path.size >= 2
  claim are_extents_of(@extents, @path)
  // A jump at north would make a pass seem to need unwinding, or hide that it does.
  claim never_jumps(@path)

spec fn are_extents_of(extents: [Extent], path: [Direction]) -> Bool {
  extents.size * block_size <= path.size and every i in 0..extents.size * block_size {
    extents[i / block_size].least <= path[i].bearing <= extents[i / block_size].greatest
  }
}

spec fn never_jumps(path: [Direction]) -> Bool {
  every i in 1..path.size {
    -half_turn < path[i].bearing - path[i - 1].bearing <= half_turn
  }
}

spec fn is_in_order(points: [Point]) -> Bool {
  every i in 1..points.size { points[i - 1].time < points[i].time }
}

// Whether a path that begins at `start` has the point's direction at the point's time.
spec fn meets(path: [Direction], start: Int, point: Point) -> Bool {
  at = point.time - start
  0 <= at < path.size
    and (path[at].bearing - point.azimuth).floor_mod(full_turn) == 0
    and path[at].elevation == point.elevation
}

// Whether the path moves steadily between two positions, the shorter way around.
spec fn goes_directly(path: [Direction], from: Int, to: Int) -> Bool {
  if not (0 <= from < to < path.size) { return false }
  turn = path[to].bearing - path[from].bearing
  climb = path[to].elevation - path[from].elevation
  -half_turn < turn <= half_turn and every i in from..=to {
    path[i].bearing == path[from].bearing + turn * (i - from) / (to - from)
      and path[i].elevation == path[from].elevation + climb * (i - from) / (to - from)
  }
}

spec fn joins(path: [Direction], start: Int, points: [Point]) -> Bool {
  (every point in points { meets(path, start, point) }) and every i in 1..points.size {
    goes_directly(path, points[i - 1].time - start, points[i].time - start)
  }
}

pub fn Pass.new(name: Str, points: [Point], priority: Priority? = none) -> Pass fails Refusal {
  claim succeeds
    == (points.size >= 2
      and is_in_order(points)
      and points[points.size - 1].time - points[0].time <= 86_400)
  claim if succeeds {
    result.name == name
      and result.priority == priority
      and result.start == points[0].time
      and result.end() == points[points.size - 1].time
  }

  // The path goes through each point, and moves steadily to the next, the shorter way around.
  claim if succeeds { joins(result.path, result.start, points) }

  if points.size < 2 { fail Refusal.too_few_points }
  for i in 1..points.size {
    if points[i].time <= points[i - 1].time { fail Refusal.out_of_order }
  }

  start = points[0].time
  if points[points.size - 1].time - start > day { fail Refusal.longer_than_a_day }
  path = path_through(points)
  Pass { name, priority, start, extents: extents_of(path), path }
}

fn extents_of(path: [Direction]) -> List<Extent> {
  claim are_extents_of(result, path)

  List.filled_by(path.size / block_size, block => extent_of(path, block * block_size))
}

fn extent_of(path: [Direction], from: Size) -> Extent {
  var least = path[from].bearing, greatest = path[from].bearing
  for i in from..from + block_size {
    least = min(least, path[i].bearing)
    greatest = max(greatest, path[i].bearing)
  }

  Extent { least, greatest }
}

// Joins the points with steady motion, the shorter way around.
fn path_through(points: [Point]) -> List<Direction> {
  proved require points.size >= 1 and is_in_order(points)
  claim result.size == points[points.size - 1].time - points[0].time + 1
  claim never_jumps(result) and joins(result, points[0].time, points)

  var bearing: Int = points[0].azimuth
  var path: List<Direction> = [Direction { bearing, elevation: points[0].elevation }]
  for i in 1..points.size {
    invariant path.size == points[i - 1].time - points[0].time + 1 and path.size >= 1
    invariant path[path.size - 1].bearing == bearing
    invariant never_jumps(path)
    invariant every j in 0..i { meets(path, points[0].time, points[j]) }
    invariant every j in 1..i {
      goes_directly(path, points[j - 1].time - points[0].time, points[j].time - points[0].time)
    }

    (from, to) = (points[i - 1], points[i])
    seconds = to.time - from.time
    turn = angle.shorter_turn(from.azimuth, to.azimuth)
    climb = to.elevation - from.elevation
    spec before = path
    for second in 1..seconds + 1 {
      invariant path.size == before.size + second - 1
      invariant path[path.size - 1].bearing == bearing + turn * (second - 1) / seconds
      invariant every j in before.size - 1..path.size {
        path[j].bearing == bearing + turn * (j - (before.size - 1)) / seconds
          and path[j].elevation == from.elevation + climb * (j - (before.size - 1)) / seconds
      }

      proof prove_steps_are_small(turn, second, seconds)
      path.push(Direction {
        bearing: bearing + turn * second / seconds,
        elevation: from.elevation + climb * second / seconds,
      })
    }

    prove path[path.size - 1].bearing == bearing + turn
    prove path[path.size - 1].elevation == to.elevation
    prove meets(before, points[0].time, from)
    prove goes_directly(path, before.size - 1, path.size - 1)
    bearing += turn
  }

  path
}

// One second's part of a turn is never more than the whole turn, however it's rounded.
proof fn prove_steps_are_small(turn: Int, second: Int, seconds: Int) {
  require 1 <= second <= seconds
  claim min(turn, 0) <= turn * second / seconds - turn * (second - 1) / seconds <= max(turn, 0)
}

pub fn Pass.end(self) -> Int { @start + @path.size - 1 }

pub fn Pass.rank(self) -> Int {
  // A pass without a priority comes before all that have one.
  claim if @priority is some(number) { result == number } else { result > 9 }

  @priority else 10
}

pub fn Pass.direction_at(self, time: Int) -> Direction { @path[time - @start] }
