import ./angle { degree }
import ./pass { Point }

// Returns a pass that goes through the bearings at a degree a second. All angles here are in
// degrees.
fn pass_through(bearings: [Int]) -> Pass {
  var steps: List<Int> = [bearings[0]], at = bearings[0]
  for bearing in bearings {
    while at != bearing {
      at += (bearing - at).sign()
      steps.push(at)
    }
  }

  Pass.new("a", List.filled_by(steps.size, time => Point {
    time,
    azimuth: steps[time].floor_mod(360) * degree,
    elevation: 0,
  }))
}

// Returns the twist at which a dish would begin such a pass.
fn first_twist(bearings: [Int], limit: Int, twist: Int) -> Int {
  pass = pass_through(bearings)
  twist_for(pass.path[0], choose(pass, 0, limit * degree, twist * degree)) / degree
}

test "the way that needs no unwinding wins, however far off it is" {
  expect first_twist([200, 250, 300], limit: 270, twist: 200) == -160
  expect first_twist([160, 110, 60], limit: 270, twist: -200) == 160
}

test "a path may touch the limit" {
  expect first_twist([200, 270], limit: 270, twist: 200) == 200
  expect first_twist([200, 271], limit: 270, twist: 200) == -160
  expect first_twist([180, 0, -180], limit: 180, twist: -180) == 180
}

test "if both ways work, the nearer one wins" {
  expect first_twist([170, 190], limit: 270, twist: 0) == 170
  expect first_twist([170, 190], limit: 270, twist: -20) == -190
  expect first_twist([180, 190], limit: 270, twist: 0) == -180
}

test "if neither way works, the one that lasts longer wins" {
  expect first_twist([200, 300, 500, 700], limit: 270, twist: 200) == -160
}

test "a winding reaches as far as a walk along the path does, wherever it begins" {
  pass = pass_through([0, 270, -270, 200, -271, 100, 0, 271, 0])
  for from in 0..pass.path.size {
    beyond = pass.path[from..].find_where(it => it.bearing.abs() > 270 * degree)
    expect reach(pass, from, 0, 270 * degree) == (beyond.map(it => from + it) else pass.path.size)
  }
}
