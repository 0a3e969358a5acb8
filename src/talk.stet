// Handles one connection: it reads each request, runs it on the mount, and sends the reply.
import cores
import net
import semaphore { Semaphore }
import serving
import shared_state { SharedState }
import tasks
import server/listener
import ./command { Command }
import ./forecast
import ./memory
import ./mount { Mount }
import ./refusal { Refusal }
import ./reply

const max_line_size = 1 << 20

// All connections share one mount, which each change replaces.
pub shared port Station = SharedState<Frozen<Mount>>

// Changes take turns, since each begins from the mount that the one before it left.
pub shared port TurnToChange = Semaphore

pub const options: listener.Options = listener.Options {
  idle_timeout: 1h,  // A scheduler may have nothing to say between passes.
  read_timeout: 60s,
  shutdown_timeout: 4s,
  files_per_connection: 0,
  // A request may take as long as it needs. The limits on its size bound its work.
  limits: tasks.Limits { cpu: :per_slice(forever), memory: 64 * max_line_size },
}

pub fn handle_connection(edit connection: listener.Connection) {
  loop {
    connection.mark_idle()  // A shutdown doesn't wait for a connection that is between requests.
    line = connection.read_line(max_line_size)

    // `send` holds replies back while more requests are waiting. They mustn't wait for a slow one.
    if command.may_be_slow(line) { connection.flush() }
    answer = run(edit connection, command.parse(line)) catch Refusal(refusal) {
      // The client may be speaking some other protocol, so nothing more of it is run.
      if refusal is :unknown_command { return connection.send(refusal.reply()) }
      refusal.reply()
    }

    connection.send(answer)
  }
}

fn run(edit connection: listener.Connection, request: Command) -> Text {
  match request {
    :status => shared_state.read(Station, mount => reply.status(mount))
    :advance(seconds) => change_with_reply(mount => {
      mount.advance(seconds)
      "ok time={mount.now}\n"
    })
    :reset(now) => change(mount => { mount = Mount.new(mount.dish.limits, now) })
    :book(pass) => {
      if not memory.has_room_to_book() { fail Refusal.server_full }
      change(mount => mount.book(pass))
    }
    :cancel(name) => change(mount => mount.cancel(name))
    :passes => report(edit connection, mount => reply.passes(mount))
    :set_skyline(skyline) => change(mount => mount.set_skyline(skyline))
    :set_wind(speed) => change(mount => mount.set_wind(speed))
    :set_carrier(seconds) => change_with_reply(mount => {
      mount.set_carrier(seconds)
      "ok until={mount.carrier_until}\n"
    })
    :gaps(from, until) =>
      report(edit connection, mount => reply.gaps(forecast.gaps_between(mount, from, until)))
    :timeline(from, until) => report(
      edit connection,
      mount => reply.timeline(forecast.timeline_between(mount, from, until)),
    )
    :plan(name) => report(edit connection, mount => reply.plan(forecast.plan(mount, name)))
  }
}

// Makes a change whose reply is a plain "ok".
fn change(apply: pure fn(edit Mount) fails Refusal) -> Text {
  change_with_reply(mount => {
    apply(edit mount)
    "ok\n"
  })
}

// A change runs on a draft, so a refused one leaves no trace. A long one pauses for other clients,
// who see the mount as it was.
fn change_with_reply(apply: pure fn(edit Mount) -> Text fails Refusal) -> Text {
  semaphore.with_permit(TurnToChange, () => {
    var draft = shared_state.read(Station, mount => mount.value)
    answer = serving.yielding(() => apply(edit draft))
    changed = Frozen.of(draft)
    shared_state.change(Station, (mount, _) => { mount = changed })
    answer
  }) catch tasks.CancelReason(_) {
    fail listener.EndReason.aborted
  }
}

// Builds a long reply from a copy of the mount, so that other clients needn't wait for it.
fn report(
  edit connection: listener.Connection,
  describe: pure fn(Mount) -> Text fails Refusal,
) -> Text {
  memory.reserve_for_report(edit connection)
  snapshot = shared_state.read(Station, mount => mount)
  cores.compute(() => describe(snapshot)) else fail listener.EndReason.aborted
}

// The listener calls this whenever a connection ends, unless handle_connection returned normally.
pub fn send_goodbye(socket: net.Conn, reason: listener.EndReason) {
  match reason {
    :full => _ = Net.write(socket, Refusal.server_full.reply())
    :too_long => _ = Net.write(socket, Refusal.line_too_long.reply())
    :draining | :idle | :stopped(_) | :closed | :aborted => {}
  }
}
