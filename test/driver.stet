// Starts the built server and talks to it, for the scripts.
import exec
import net
import settings

pub const day = 86_400
pub const two_weeks = 14 * day
pub const slowest_dish: List<Text> = ["--azimuth-speed", "0.001", "--twist-limit", "720"]

fn server_port() -> net.Port { settings.port("PORT") else panic("PORT isn't set") }

pub fn command(options: List<Text>) -> exec.Command {
  program = Env.get("PROGRAM") else panic("PROGRAM isn't set")
  exec.any_program(program, ["--listen", "127.0.0.1:{server_port()}"] + options)
}

pub fn with_memory(megabytes: Int?) -> exec.Start {
  limit = megabytes else return exec.Start {}
  exec.Start { env: [exec.Variable { name: "STET_MEMORY", value: "{limit}M" }] }
}

pub fn start(options: List<Text> = [], megabytes: Int? = none) -> exec.Child {
  how = exec.Start { ..with_memory(megabytes), output: :pipe, error: :inherit }
  :started(server) = exec.start(command(options), how) else panic("the server didn't start")
  if Exec.stream(server, :output)?.next() is none { panic("the server didn't start") }
  server
}

pub fn stop(take server: exec.Child) {
  if exec.stop(server, :term, 10s) is not :exited(0) { panic("the server didn't stop cleanly") }
}

pub fn connect() -> net.Conn { net.connect("127.0.0.1", server_port()) }

fn last_line(lines: Str) -> Str { lines.cut_last('\n').1 else lines }

// Reads a reply, and returns it without its last newline.
pub fn receive(client: net.Conn) -> Text {
  var text = ""
  loop {
    text.add((client.next() else panic("the server closed the connection")).utf8_lossy())
    lines = text.strip_suffix("\n") else continue
    last = last_line(lines)
    if last.starts_with("ok") or last.starts_with("error") { return lines }
  }
}

pub fn reply_to(client: net.Conn, request: Str) -> Text {
  client.add("{request}\n".bytes)
  receive(client)
}

pub fn ask(client: net.Conn, request: Str, expected: Str = "ok") {
  reply = reply_to(client, request)
  last = last_line(reply)
  if not last.starts_with(expected) { panic("{request.first_bytes(40)} got {last}") }
}
