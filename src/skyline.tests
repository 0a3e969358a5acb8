import ./angle { degree }

// All angles here are in degrees.
fn blocks(obstacle: (Int, Int, Int), left: Int, right: Int, lowest: Int) -> Bool {
  (from, to, height) = obstacle
  skyline =
    Skyline.new([Obstacle { from: from * degree, to: to * degree, height: height * degree }])
  skyline.blocks(Sweep { left: left * degree, right: right * degree, lowest: lowest * degree })
}

test "an obstacle includes its edges, but not its top" {
  expect blocks((10, 20, 5), 10, 10, 4) and blocks((10, 20, 5), 20, 20, 4)
  expect not blocks((10, 20, 5), 0, 9, 4) and not blocks((10, 20, 5), 21, 30, 4)
  expect not blocks((10, 20, 5), 15, 15, 5)
}

test "an obstacle can cross north, or go all the way around" {
  expect blocks((350, 10, 5), each(-365, -5, 0, 5, 360), 360, 0)
  expect not blocks((350, 10, 5), 11, 349, 0)
  expect blocks((350, 360, 5), 0, 0, 0)
  expect blocks((0, 360, 5), 123, 123, 0)
}

test "a sweep is blocked exactly when a walk along it meets the obstacle" {
  for from in 0..=360 by 60 {
    for to in 0..=360 by 60 {
      // Walk clockwise from one edge to the other.
      var hidden = List<Int>()
      for azimuth in from..=(if to < from { to + 360 } else { to }) { hidden.push(azimuth % 360) }
      for left in -390..=390 by 30 {
        for width in [0, 29, 30, 90] {
          is_met = hidden.any(azimuth => (azimuth - left).floor_mod(360) <= width)
          expect blocks((from, to, 5), left, left + width, 0) == is_met
        }
      }
    }
  }
}

test "a skyline has at most 1000 obstacles" {
  shed = Obstacle { from: 0, to: 1, height: 1 }
  expect Skyline.new(List.filled(1000, shed)).obstacles.size == 1000
  expect Skyline.new(List.filled(1001, shed)) fails :too_many_obstacles
}

// These are in steps of 30°, give or take the least angle, so that edges often meet.
type Step = Int where 0 <= it <= 12
type Nudge = Int where -1 <= it <= 1
type Height = Int where 0 <= it <= 3

test "the outline finds an obstacle whenever one blocks the sweep" (
  sheds: List<(Step, Step, Height)>,
  from: Step,
  nudge: Nudge,
  width: Height,
  lowest: Height,
) {
  step = 30 * degree
  skyline = Skyline.new(sheds.first_items(8)
    .map(it => Obstacle { from: it.0 * step, to: it.1 * step, height: it.2 * step }))
  left = from * step + nudge + each(-full_turn, 0)
  sweep = Sweep { left, right: left + width * step, lowest: lowest * step }
  expect skyline.outline_blocks(sweep) == skyline.obstacles.any(it => it.blocks(sweep))
}
