// Shares out the server's memory, so that whatever is booked can be listed and forecast.
import runtime
import tasks
import server/config
import server/listener

// With less than this, a report would leave little room for passes.
pub const least_megabytes = 48

// Enough to build the longest reply, a plan with an unwind and a gap for each second of a day.
// Its lists take up to 6 MB, and its text up to 8.
const for_report = 14 << 20

// What can be added once the last pass is booked: a skyline, a connection's buffers, and freed
// memory that still counts as in use.
const margin = 6 << 20

// The listener grants a reservation only if that and the memory in use fit in this share of the
// limit. The share isn't documented, and was found by measuring. If it's too high here, a full
// server has no room for a report, and each list or forecast waits for good. If it's too low,
// passes that would fit are refused. test/memory.stet fills servers of many sizes to check it.
fn reservable(limit: Int) -> Int { limit / 64 * 47 }

pub fn is_enough_to_start() -> Bool {
  limit = runtime.read(:memory_limit) else return true
  limit >= least_megabytes << 20
}

// Whether the passes, with one that has just been read, leave room for a report.
pub fn has_room_to_book() -> Bool {
  limit = runtime.read(:memory_limit) else return true
  in_use = runtime.read(:memory_long_lived) else panic("memory that has a limit is measured")
  config.has_memory_for_growth() and in_use + margin + for_report <= reservable(limit)
}

// Waits for as long as other clients' requests hold the room. The listener alone would give up.
pub fn reserve_for_report(edit connection: listener.Connection) {
  loop {
    connection.reserve_memory(for_report) catch :full {
      if tasks.sleep(100ms) is :woke { continue }
      fail listener.EndReason.aborted
    }

    return
  }
}
