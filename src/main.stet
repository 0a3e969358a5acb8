// A TCP server that plays a satellite dish's mount. README.md gives its protocol.
import cli
import net
import shared_state
import tasks
import server/listener
import ./mount { Mount }
import ./talk { Station }

// Plays a satellite dish's mount over TCP.
data Options is cli.Cli {
  listen: net.Address,  // where clients connect
}

// The exit code is 2 for a bad option, and 1 for any other failure.
fn main() {
  options = cli.read<Options>("dish")
  with Station = shared_state.new(Mount.new(0)) {
    has_listened = listener.serve(
      options.listen.host,
      options.listen.port,
      talk.options,
      port => Console.line("listening on {options.listen.line_with_port(port)}"),
      connection => talk.handle_connection(edit connection),
      talk.send_goodbye,
    )
    if not has_listened { tasks.quit(1) }
  }
}
