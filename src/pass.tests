import ./angle { degree, full_turn }

test "a path keeps counting past north" {
  pass = Pass.new("a", [
    Point { time: 10, azimuth: 350 * degree, elevation: 0 },
    Point { time: 12, azimuth: 10 * degree, elevation: 30 * degree },
    Point { time: 13, azimuth: 355 * degree, elevation: 20 * degree },
  ])

  expect (pass.start, pass.end()) == (10, 13)
  expect pass.path.map(it => it.bearing / degree) == [350, 360, 370, 355]
  expect pass.path.map(it => it.elevation / degree) == [0, 15, 30, 20]
}

test "a path crosses north either way, whether a point there says 0 or 360" {
  north = each(0, full_turn)
  pass = Pass.new("a", [
    Point { time: 0, azimuth: 10 * degree, elevation: 0 },
    Point { time: 2, azimuth: north, elevation: 0 },
    Point { time: 3, azimuth: 350 * degree, elevation: 0 },
    Point { time: 4, azimuth: north, elevation: 0 },
    Point { time: 5, azimuth: full_turn - north, elevation: 0 },
    Point { time: 7, azimuth: 180 * degree, elevation: 0 },
  ])

  expect pass.path.map(it => it.bearing / degree) == [10, 5, 0, -10, 0, 0, 90, 180]
}

type Pause = Int where 1 <= it <= 20

test "a path goes through every point" (steps: List<(Pause, Azimuth, Elevation)>) {
  var points = List<Point>(), time = 0
  for (pause, azimuth, elevation) in steps {
    time += pause
    points.push(Point { time, azimuth, elevation })
  }

  if points.size < 2 {
    expect Pass.new("a", points) fails :too_few_points
    return
  }

  pass = Pass.new("a", points)
  expect pass.end() == time
  for point in points {
    direction = pass.path[point.time - pass.start]
    expect (direction.bearing - point.azimuth) % full_turn == 0
    expect direction.elevation == point.elevation
  }
}
