// Decides whether the link is up, and so the transmitter on, for the second that's about to run.
import ./beam
import ./mount { Mount }

// Why there is no link.
pub type Outage = no_pass | unwinding | slewing

pub fn outage(mount: Mount) -> Outage? {
  satellite = mount.satellite() else return :no_pass
  if not (beam.holds(mount.dish, satellite.now) and beam.holds(mount.next_dish(), satellite.next)) {
    return if mount.mode() is :unwinding { :unwinding } else { :slewing }
  }

  none
}

pub fn is_transmitting(mount: Mount) -> Bool { outage(mount) is none }

// Returns none between passes.
pub fn pointing_error(mount: Mount) -> Int? {
  beam.pointing_error(mount.dish, (try mount.satellite()).now)
}

// Returns none if there is no link.
pub fn signal(mount: Mount) -> F64? {
  if outage(mount) is none { beam.signal(try pointing_error(mount)) } else { none }
}
