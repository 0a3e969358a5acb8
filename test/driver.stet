// Starts the built server and talks to it, for the scripts.
import exec
import net
import settings

pub const day = 86_400
pub const two_weeks = 14 * day
pub const slowest_dish: List<Text> = ["--azimuth-speed", "0.001", "--twist-limit", "720"]

fn server_port() -> net.Port { settings.port("PORT") else panic("PORT isn't set") }

pub fn command(options: List<Text>) -> exec.Command {
  program = Env.get("PROGRAM") else panic("PROGRAM isn't set")
  exec.any_program(program, ["--listen", "127.0.0.1:{server_port()}"] + options)
}

pub fn with_memory(megabytes: Int?) -> exec.Start {
  limit = megabytes else return exec.Start {}
  exec.Start { env: [exec.Variable { name: "STET_MEMORY", value: "{limit}M" }] }
}

pub fn start(options: List<Text> = [], megabytes: Int? = none) -> exec.Child {
  how = exec.Start { ..with_memory(megabytes), output: :pipe, error: :inherit }
  :started(server) = exec.start(command(options), how) else panic("the server didn't start")
  if Exec.stream(server, :output)?.next() is none { panic("the server didn't start") }
  server
}

pub fn stop(take server: exec.Child) {
  if exec.stop(server, :term, 10s) is not :exited(0) { panic("the server didn't stop cleanly") }
}

pub fn connect() -> net.Conn { net.connect("127.0.0.1", server_port()) }

fn last_line(lines: Str) -> Str { lines.cut_last('\n').1 else lines }

// Reads a reply, and returns it without its last newline.
pub fn receive(client: net.Conn) -> Text {
  var text = ""
  loop {
    text.add((client.next() else panic("the server closed the connection")).utf8_lossy())
    lines = text.strip_suffix("\n") else continue
    last = last_line(lines)
    if last.starts_with("ok") or last.starts_with("error") { return lines }
  }
}

// Sends a request, and doesn't wait for its reply.
pub fn post(client: net.Conn, request: Str) { client.add("{request}\n".bytes) }

// Sends a request, and returns its reply.
pub fn ask(client: net.Conn, request: Str) -> Text {
  post(client, request)
  receive(client)
}

// Expects the next reply to be exactly this.
pub fn expect_received(client: net.Conn, expected: Str) {
  reply = receive(client)
  if reply != expected {
    panic("expected {expected.last_bytes(200)}, and got {reply.last_bytes(200)}")
  }
}

pub fn expect_reply(client: net.Conn, request: Str, expected: Str) {
  post(client, request)
  expect_received(client, expected)
}

// Sends a request, and expects a plain "ok".
pub fn send(client: net.Conn, request: Str) {
  reply = ask(client, request)
  if reply != "ok" { panic("{request.first_bytes(40)} got {reply}") }
}

// Sends a request, and checks just how the last line of its reply begins.
pub fn expect_last_line(client: net.Conn, request: Str, beginning: Str) {
  reply = ask(client, request)
  last = last_line(reply)
  if not last.starts_with(beginning) { panic("{request.first_bytes(40)} got {last}") }
}

// Connects that many clients, which then all ask at once for the clock to move a second.
pub fn post_advances(count: Int) -> List<net.Conn> {
  var clients = List<net.Conn>()
  for _ in 0..count { clients.push(connect()) }
  for client in clients { post(client, "advance 1") }
  clients
}

// Expects each of those clients to have been given a second of its own, counting on from a time.
pub fn expect_each_advanced(clients: [net.Conn], from: Int) {
  var replies = Set<Text>()
  for client in clients { replies.add(receive(client)) }
  if replies != Set.of(List.filled_by(clients.size, i => "ok time={from + i + 1}")) {
    panic("the clients that advanced from {from} got {replies.keys()}")
  }
}
