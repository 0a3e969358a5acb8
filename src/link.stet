// Decides whether the link is up, and so the transmitter on, for the second that's about to run.
import ./beam
import ./mount { Mount }
import ./skyline { Sweep, is_below }

// Why there is no link.
pub type Outage = no_pass | wind | skyline | unwinding | slewing

// If several reasons apply, it gives one that a faster dish wouldn't cure.
pub fn outage(mount: Mount) -> Outage? {
  satellite = mount.satellite() else return :no_pass
  if mount.must_stow() { return :wind }

  satellite_sweep = Sweep.between(
    (satellite.now.bearing, satellite.now.elevation),
    (satellite.next.bearing, satellite.next.elevation),
  )
  if mount.skyline.blocks(satellite_sweep) { return :skyline }

  (dish, next) = (mount.dish, mount.next_dish())
  if not (beam.holds(dish, satellite.now) and beam.holds(next, satellite.next)) {
    return if mount.mode() is :unwinding { :unwinding } else { :slewing }
  }

  // A dish that lags a little can still face a shed that the satellite has cleared.
  dish_sweep = Sweep.between((dish.twist, dish.elevation), (next.twist, next.elevation))
  if mount.skyline.blocks(dish_sweep) { :skyline } else { none }
}

spec fn is_between(value: Int, a: Int, b: Int) -> Bool { a <= value <= b or b <= value <= a }

pub fn is_transmitting(mount: Mount) -> Bool {
  // The transmitter is silent if the dish points below the skyline at any moment of the second.
  claim if result {
    every twist: Int, elevation: Int {
      if is_between(twist, mount.dish.twist, mount.next_dish().twist)
          and is_between(elevation, mount.dish.elevation, mount.next_dish().elevation) {
        not is_below(mount.skyline, twist, elevation)
      }
    }
  }

  // It's silent in high wind, and through the wait that follows.
  claim if mount.wind.speed >= 70 or mount.wind.requires_stow(mount.now) { not result }

  outage(mount) is none
}

// Returns none between passes.
pub fn pointing_error(mount: Mount) -> Int? {
  beam.pointing_error(mount.dish, (try mount.satellite()).now)
}

// Returns none if there is no link.
pub fn signal(mount: Mount) -> F64? {
  if outage(mount) is none { beam.signal(try pointing_error(mount)) } else { none }
}
