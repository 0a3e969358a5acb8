// The dish's two axes, and what they can do in a second.
import ./angle { Elevation, degree, full_turn, half_turn, zenith }

// At least half a turn each way, so that every azimuth can be reached.
pub type TwistLimit = Int where half_turn <= it <= 2 * full_turn

// In thousandths of a degree per second.
pub type Speed = Int where 1 <= it <= 90 * degree

pub data Limits { twist: TwistLimit, azimuth_speed: Speed, elevation_speed: Speed }

// `twist` is how far the dish has turned clockwise from north, where its cables hang straight.
pub type Dish {
  pub readonly limits: Limits,
  pub readonly twist: Int = 0,
  pub readonly elevation: Elevation = zenith,
}
  // The cable twist never passes its limit.
  claim -@limits.twist <= @twist <= @limits.twist

pub fn Dish.new(limits: Limits) -> Dish { Dish { limits } }

pub fn Dish.azimuth(self) -> Int { @twist.floor_mod(full_turn) }

// Returns the dish after a second of turning toward a position.
pub fn Dish.turned_toward(self, twist: Int, elevation: Elevation) -> Dish {
  proved require -@limits.twist <= twist <= @limits.twist
  claim result.limits == @limits
  claim (result.twist - @twist).abs() <= @limits.azimuth_speed
  claim (result.elevation - @elevation).abs() <= @limits.elevation_speed

  Dish {
    limits: @limits,
    twist: approach(@twist, twist, @limits.azimuth_speed),
    elevation: approach(@elevation, elevation, @limits.elevation_speed),
  }
}

// How many seconds of turning it takes to be exactly at a position.
pub spec fn seconds_to(dish: Dish, twist: Int, elevation: Int) -> Int {
  opaque
  max(
    (twist - dish.twist).abs().ceil_div(dish.limits.azimuth_speed),
    (elevation - dish.elevation).abs().ceil_div(dish.limits.elevation_speed),
  )
}

// The claims on being in time for a pass are all worded with `seconds_to`, and this is what ties
// that to how the dish really turns: each second takes one off, and it's there when none is left.
// It needs no caller, since `stet prove` checks it as it stands.
pub proof fn prove_counts_down(dish: Dish, twist: Int, elevation: Elevation) {
  require -dish.limits.twist <= twist <= dish.limits.twist
  claim seconds_to(dish.turned_toward(twist, elevation), twist, elevation)
    == max(seconds_to(dish, twist, elevation) - 1, 0)
  claim (seconds_to(dish, twist, elevation) == 0)
    == (dish.twist == twist and dish.elevation == elevation)
}

pub spec fn is_one_second_on(next: Dish, dish: Dish) -> Bool {
  next.limits == dish.limits
    and (next.twist - dish.twist).abs() <= dish.limits.azimuth_speed
    and (next.elevation - dish.elevation).abs() <= dish.limits.elevation_speed
}

pub proof fn prove_strays_by_a_second(dish: Dish, next: Dish, twist: Int, elevation: Int) {
  require is_one_second_on(next, dish)
  claim seconds_to(next, twist, elevation) <= seconds_to(dish, twist, elevation) + 1
}

pub fn Dish.slew_to(self, twist: Int, elevation: Elevation) -> Int {
  claim result == seconds_to(self, twist, elevation)

  max(
    (twist - @twist).abs().ceil_div(@limits.azimuth_speed),
    (elevation - @elevation).abs().ceil_div(@limits.elevation_speed),
  )
}

pub fn Dish.longest_slew(self) -> Int {
  claim every twist: Int, elevation: Elevation {
    if twist.abs() <= @limits.twist { seconds_to(self, twist, elevation) <= result }
  }

  max((2 * @limits.twist).ceil_div(@limits.azimuth_speed), zenith.ceil_div(@limits.elevation_speed))
}

fn approach(from: Int, to: Int, speed: Speed) -> Int {
  if from < to { min(from + speed, to) } else { max(from - speed, to) }
}

test "each axis turns at its own speed, and stops on its target" {
  var dish = Dish.new(Limits { twist: half_turn, azimuth_speed: 6000, elevation_speed: 3000 })
  expect dish.slew_to(-12_000, 84_000) == 2 and dish.slew_to(0, zenith) == 0
  expect dish.slew_to(-12_001, 84_000) == 3 and dish.slew_to(-12_000, 83_999) == 3
  dish = dish.turned_toward(-10_000, 80_000)
  expect (dish.twist, dish.azimuth(), dish.elevation) == (-6000, 354_000, 87_000)
  dish = dish.turned_toward(-10_000, 88_000)
  expect (dish.twist, dish.azimuth(), dish.elevation) == (-10_000, 350_000, 88_000)
}
