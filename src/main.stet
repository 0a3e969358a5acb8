// A TCP server that plays a satellite dish's mount. README.md gives its protocol.
import cli
import net
import semaphore { Semaphore }
import shared_state
import tasks
import server/listener
import ./angle { Degrees }
import ./dish { Limits }
import ./memory
import ./mount { Mount }
import ./talk { Station, TurnToChange }

type TwistDegrees = Degrees where 180 <= it <= 720
type DegreesPerSecond = Degrees where 0.001 <= it <= 90

// Plays a satellite dish's mount over TCP.
data Options is cli.Cli {
  listen: net.Address,  // where clients connect
  twist_limit: TwistDegrees = 270,  // how far the dish may turn each way from north, in degrees
  azimuth_speed: DegreesPerSecond = 6,  // in degrees per second
  elevation_speed: DegreesPerSecond = 3,  // in degrees per second
}

// The exit code is 2 for a bad option, and 1 for any other failure.
fn main() {
  options = cli.read<Options>("dish")
  if not memory.is_enough_to_start() {
    Log.line("the server needs at least {memory.least_megabytes} MB of memory (see STET_MEMORY)")
    tasks.quit(1)
  }

  limits = Limits {
    twist: options.twist_limit.units,
    azimuth_speed: options.azimuth_speed.units,
    elevation_speed: options.elevation_speed.units,
  }

  with Station = shared_state.new(Frozen.of(Mount.new(limits, 0))),
      TurnToChange = Semaphore.new(1) {
    has_listened = listener.serve(
      options.listen.host,
      options.listen.port,
      talk.options,
      port => Console.line("listening on {options.listen.line_with_port(port)}"),
      connection => talk.handle_connection(edit connection),
      talk.send_goodbye,
    )
    if not has_listened { tasks.quit(1) }
  }
}
