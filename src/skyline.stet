// The sheds and hills around the dish.
import ./angle { Azimuth, Elevation, full_turn }
import ./pass { Direction, Pass }
import ./refusal { Refusal }

const max_obstacles = 1000

// Hides whatever is lower than `height`, clockwise from `from` to `to`. Both edges are included.
pub data Obstacle { from: Azimuth, to: Azimuth, height: Elevation }

// A part of the horizon, which runs from the part before it through the azimuth `last`. `tallest`
// is the position of its tallest obstacle.
data Section { last: Int, tallest: Size? }

// Obstacles may overlap, and be in any order. `outline` runs clockwise from north.
pub type Skyline { pub readonly obstacles: List<Obstacle>, outline: List<Section> }

pub fn Skyline.flat() -> Skyline { Skyline { obstacles: [], outline: [] } }

pub fn Skyline.new(obstacles: [Obstacle]) -> Skyline fails Refusal {
  claim succeeds == (obstacles.size <= 1000)
  claim if succeeds { result.obstacles == obstacles }

  if obstacles.size > max_obstacles { fail Refusal.too_many_obstacles }
  Skyline { obstacles: copy obstacles, outline: outline_of(obstacles) }
}

// Cuts the horizon at each obstacle's edges.
fn outline_of(obstacles: [Obstacle]) -> List<Section> {
  var ends = List<Int>()
  for obstacle in obstacles {
    ends.push((obstacle.from - 1).floor_mod(full_turn))
    ends.push(obstacle.to.floor_mod(full_turn))
  }

  ends.sort()
  ends.dedup()
  ends.map(last => {
    var tallest: Size? = none, height: Elevation = 0
    for position, obstacle in obstacles {
      if obstacle.blocks(Sweep { left: last, right: last, lowest: height }) {
        tallest = position
        height = obstacle.height
      }
    }

    Section { last, tallest }
  })
}

spec fn spans(obstacle: Obstacle, azimuth: Int) -> Bool {
  if obstacle.from <= obstacle.to {
    obstacle.from <= azimuth <= obstacle.to or (azimuth == 0 and obstacle.to == full_turn)
  } else {
    azimuth >= obstacle.from or azimuth <= obstacle.to
  }
}

// What it means to point below the skyline.
pub spec fn is_below(skyline: Skyline, bearing: Int, elevation: Int) -> Bool {
  any obstacle in skyline.obstacles {
    elevation < obstacle.height and spans(obstacle, bearing.floor_mod(full_turn))
  }
}

// Whether any bearing that's crossed in a second is hidden at the lowest elevation reached in it.
pub spec fn is_hidden(skyline: Skyline, from: Direction, to: Direction) -> Bool {
  any bearing in min(from.bearing, to.bearing)..=max(from.bearing, to.bearing) {
    is_below(skyline, bearing, min(from.elevation, to.elevation))
  }
}

// The patch of sky that something crosses in a second: these bearings, from `lowest` upward.
pub data Sweep { left: Int, right: Int, lowest: Elevation }

pub fn Sweep.between(from: (Int, Elevation), to: (Int, Elevation)) -> Sweep {
  Sweep { left: min(from.0, to.0), right: max(from.0, to.0), lowest: min(from.1, to.1) }
}

// Looks at the whole sweep, since a thin mast can lie between two directions that are both clear.
pub fn Skyline.blocks(self, sweep: Sweep) -> Bool {
  claim if not result {
    every bearing in sweep.left..=sweep.right { not is_below(self, bearing, sweep.lowest) }
  }

  claim if result and sweep.left <= sweep.right {
    any bearing in sweep.left..=sweep.right { is_below(self, bearing, sweep.lowest) }
  }

  // The outline is only a shortcut, so the transmitter's silence doesn't depend on it.
  @outline_blocks(sweep) or @obstacles.any(obstacle => obstacle.blocks(sweep))
}

// Tries just the tallest obstacle of each section that's crossed. Finding when thousands of passes
// rise means looking at millions of hidden seconds, which is too many to try every obstacle for.
fn Skyline.outline_blocks(self, sweep: Sweep) -> Bool {
  claim if result {
    any obstacle in @obstacles { obstacle.blocks(sweep) }
  }

  left = sweep.left.floor_mod(full_turn)
  first = @outline.partition_point(section => section.last < left)
  for step in 0..@outline.size {
    section = @outline[(first + step) % @outline.size]
    if section.tallest is some(position) and @obstacles[position].blocks(sweep) { return true }
    if (section.last - left).floor_mod(full_turn) >= sweep.right - sweep.left { break }
  }

  false
}

// Whether the satellite is hidden in a second in which its pass is under way.
pub fn Skyline.hides(self, pass: Pass, second: Int) -> Bool {
  claim result == is_hidden(self, pass.direction_at(second), pass.direction_at(second + 1))

  (from, to) = (pass.direction_at(second), pass.direction_at(second + 1))
  @blocks(Sweep.between((from.bearing, from.elevation), (to.bearing, to.elevation)))
}

fn Obstacle.blocks(self, sweep: Sweep) -> Bool {
  claim if not result and sweep.lowest < @height {
    every bearing in sweep.left..=sweep.right { not spans(self, bearing.floor_mod(full_turn)) }
  }

  claim if result and sweep.left <= sweep.right {
    sweep.lowest < @height
      and any bearing in sweep.left..=sweep.right { spans(self, bearing.floor_mod(full_turn)) }
  }

  if sweep.lowest >= @height { return false }
  width = if @from <= @to { @to - @from } else { @to - @from + full_turn }
  past_edge = (sweep.left - @from).floor_mod(full_turn)

  // The sweep either begins inside the obstacle, or runs on until it meets the first edge.
  prove if past_edge <= width { spans(self, sweep.left.floor_mod(full_turn)) }
  prove spans(self, (sweep.left + full_turn - past_edge).floor_mod(full_turn))
  past_edge <= width or past_edge + sweep.right - sweep.left >= full_turn
}
