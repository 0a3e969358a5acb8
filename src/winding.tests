import ./angle { degree }

// Returns the twist at which a dish would begin a path. All angles here are in degrees.
fn first_twist(bearings: [Int], limit: Int, twist: Int) -> Int {
  path = bearings.map(bearing => Direction { bearing: bearing * degree, elevation: 0 })
  twist_for(path[0], choose(path, 0, limit * degree, twist * degree)) / degree
}

test "the way that needs no unwinding wins, however far off it is" {
  expect first_twist([200, 250, 300], limit: 270, twist: 200) == -160
  expect first_twist([160, 110, 60], limit: 270, twist: -200) == 160
}

test "a path may touch the limit" {
  expect first_twist([200, 270], limit: 270, twist: 200) == 200
  expect first_twist([200, 271], limit: 270, twist: 200) == -160
  expect first_twist([180, 0, -180], limit: 180, twist: -180) == 180
}

test "if both ways work, the nearer one wins" {
  expect first_twist([170, 190], limit: 270, twist: 0) == 170
  expect first_twist([170, 190], limit: 270, twist: -20) == -190
  expect first_twist([180, 190], limit: 270, twist: 0) == -180
}

test "if neither way works, the one that lasts longer wins" {
  expect first_twist([200, 300, 500, 700], limit: 270, twist: 200) == -160
}
