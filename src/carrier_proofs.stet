// Proves that a test carrier changes no answer but the transmitter's, now or later. The carrier
// itself is in `Mount.set_carrier` and `link.transmitter`.
//
// Nothing imports this module. It's here for its claims, which `stet prove` checks.
import ./link
import ./mount { Mount, after, is_same_but_for_carrier }
import ./pass { Pass }
import ./refusal { Refusal }
import ./skyline { Skyline }
import ./wind { WindSpeed }

// These are what the replies are made of, besides the mount's own fields.
pub proof fn prove_changes_no_report(a: Mount, b: Mount, pass: Pass) {
  require is_same_but_for_carrier(a, b)
  claim a.mode() == b.mode() and a.reported() == b.reported() and a.followed() == b.followed()
  claim link.outage(a) == link.outage(b) and link.outage_for(a, pass) == link.outage_for(b, pass)
  claim link.pointing_error(a) == link.pointing_error(b)
  claim identical(link.signal(a), link.signal(b))
}

pub proof fn prove_changes_no_future(a: Mount, b: Mount, seconds: Int) {
  require is_same_but_for_carrier(a, b)
  claim if after(a, seconds) is some(later_a) and after(b, seconds) is some(later_b) {
    is_same_but_for_carrier(later_a, later_b)
  }

  if seconds > 0 { prove_changes_no_future(a, b, seconds - 1) }
}

// The commands that change the mount, apart from its clock and its carrier.
pub type Change =
  | book(Frozen<Pass>)
  | cancel(Text)
  | set_skyline(Frozen<Skyline>)
  | set_wind(WindSpeed)

fn apply(edit mount: Mount, change: Change) -> Refusal? {
  {
    match change {
      :book(pass) => mount.book(pass)
      :cancel(name) => mount.cancel(name)
      :set_skyline(skyline) => mount.set_skyline(skyline)
      :set_wind(speed) => mount.set_wind(speed)
    }
  } catch refusal {
    return refusal
  }

  none
}

// A change is accepted or refused alike with any carrier, and leaves the mounts alike too. This
// isn't a `proof fn` only because those can't call a method that edits.
pub fn prove_changes_no_later_request(edit a: Mount, edit b: Mount, change: Change) -> Bool {
  proved require is_same_but_for_carrier(a, b)
  claim result and is_same_but_for_carrier(a, b)

  apply(edit a, change) == apply(edit b, change)
}
