// A satellite's path across the sky.
import ./angle { Azimuth, Elevation }
import ./clock { Time, day }
import ./refusal { Refusal }

// One of the timed directions that a caller uploads.
pub data Point { time: Time, azimuth: Azimuth, elevation: Elevation }

// A bearing is an azimuth that keeps counting past north, so a path from 350° to 10° ends at 370°.
pub data Direction { bearing: Int, elevation: Elevation }

// `path` has the satellite's direction at each whole second, from the start to the end.
pub type Pass {
  pub readonly name: Text,
  pub readonly start: Time,
  pub readonly path: List<Direction>,
}

pub fn Pass.new(name: Str, points: [Point]) -> Pass fails Refusal {
  if points.size < 2 { fail Refusal.too_few_points }
  for i in 1..points.size {
    if points[i].time <= points[i - 1].time { fail Refusal.out_of_order }
  }

  start = points[0].time
  if points[points.size - 1].time - start > day { fail Refusal.longer_than_a_day }
  Pass { name, start, path: path_through(points) }
}

// Joins the points with steady motion, the shorter way around.
fn path_through(points: [Point]) -> List<Direction> {
  var bearing: Int = points[0].azimuth
  var path: List<Direction> = [Direction { bearing, elevation: points[0].elevation }]
  for i in 1..points.size {
    (from, to) = (points[i - 1], points[i])
    seconds = to.time - from.time
    turn = angle.shorter_turn(from.azimuth, to.azimuth)
    climb = to.elevation - from.elevation
    for second in 1..=seconds {
      path.push(Direction {
        bearing: bearing + turn * second / seconds,
        elevation: from.elevation + climb * second / seconds,
      })
    }

    bearing += turn
  }

  path
}

pub fn Pass.end(self) -> Int { @start + @path.size - 1 }
