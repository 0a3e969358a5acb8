// How far off the satellite the dish points, and what that costs in signal.
import ./angle { degree, full_turn }
import ./dish { Dish }
import ./pass { Direction }

// The signal has half its power this far from the beam's center, and beyond it the link is lost.
const edge = 1 * degree
const loss_at_edge_db = 3.0
const peak_signal_db = 15.0

// Returns the angle across the sky between the dish and the satellite, by the haversine formula.
// Near the zenith that's much less than the difference between their azimuths.
pub fn pointing_error(dish: Dish, satellite: Direction) -> Int {
  across = haversine((satellite.bearing - dish.twist).floor_mod(full_turn))
    * radians(dish.elevation).cos() * radians(satellite.elevation).cos()
  sum = haversine(satellite.elevation - dish.elevation) + across

  // Rounding can take the sum just past 1 for opposite directions.
  error = 2.0 * min(sum, 1.0).sqrt().asin().to_degrees()
  (error * F64(degree)).round().to_int() else panic("an angle is finite")
}

pub fn holds(dish: Dish, satellite: Direction) -> Bool { pointing_error(dish, satellite) <= edge }

// Returns the signal-to-noise ratio, in decibels.
pub fn signal(pointing_error: Int) -> F64 {
  peak_signal_db - loss_at_edge_db * (F64(pointing_error) / F64(edge)).powi(2)
}

fn radians(angle: Int) -> F64 { (F64(angle) / F64(degree)).to_radians() }

fn haversine(angle: Int) -> F64 { (radians(angle) / 2.0).sin().powi(2) }
