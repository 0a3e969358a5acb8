import ./angle { Azimuth, Elevation, half_turn }
import ./dish { Limits }

fn dish_at(twist: Int, elevation: Elevation) -> Dish {
  var dish = Dish.new(Limits { twist: full_turn, azimuth_speed: 90_000, elevation_speed: 90_000 })
  for _ in 0..4 { dish = dish.turned_toward(twist, elevation) }
  dish
}

fn error(twist: Int, elevation: Elevation, bearing: Int, satellite_elevation: Elevation) -> Int {
  pointing_error(dish_at(twist, elevation), Direction { bearing, elevation: satellite_elevation })
}

test "the error is measured across the sky" {
  expect error(0, 0, 1, 0) == 1
  expect error(0, 0, half_turn, 0) == half_turn
  expect error(-10_000, 30_000, 710_000, 30_000) == 0
  expect error(0, 60_000, 2000, 60_000) == 1000
  expect error(0, 89_500, half_turn, 89_500) == 1000
  expect error(0, 90_000, 123_000, 90_000) == 0
}

test "the error agrees with a dot product" (
  a: Azimuth,
  up_a: Elevation,
  b: Azimuth,
  up_b: Elevation,
) {
  (x, y, apart) = (F64(up_a) / 1000.0, F64(up_b) / 1000.0, F64(a - b) / 1000.0)
  cosine = x.to_radians().sin() * y.to_radians().sin()
    + x.to_radians().cos() * y.to_radians().cos() * apart.to_radians().cos()
  expected = cosine.clamp(-1.0, 1.0).acos().to_degrees() * 1000.0
  expect (F64(error(a, up_a, b, up_b)) - expected).abs() <= 0.51
}

test "the link holds to the beam's edge, where the signal is down 3 dB" {
  expect holds(dish_at(0, 30_000), Direction { bearing: 0, elevation: 31_000 })
  expect not holds(dish_at(0, 30_000), Direction { bearing: 0, elevation: 31_001 })
  expect (signal(0), signal(500), signal(1000)) == (15.0, 14.25, 12.0)
}
