// How a scene talks to the server.
import server/scenarios { write_bytes }

// Sends a request on the named connection, and returns the reply without its last newline.
pub fn ask_as(connection: Str, request: Str) -> Text {
  write_bytes(connection, "{request}\n", 1s).bytes().utf8_lossy().trim_suffix("\n")
}

pub fn ask(request: Str) -> Text { ask_as("scheduler", request) }

// Returns the code in a refusal, or else the whole reply.
pub fn refusal_of(request: Str) -> Text {
  reply = ask(request)
  if reply.words().list() is ["error", code, ..] { code } else { reply }
}

// Returns just the named fields of the status, as in "time=0 mode=idle".
pub fn status(names: Str) -> Text {
  reply = ask("status")
  reply.words().filter(field => names.words().has(field.cut('=').0)).join(" ")
}

// Sends each request in turn, and expects a plain "ok".
pub fn send(requests: [Str]) {
  for request in requests { expect (request, ask(request)) == (request, "ok") }
}

pub fn advance(seconds: Int) { expect ask("advance {seconds}").starts_with("ok") }

pub fn carrier(seconds: Int) { expect ask("carrier {seconds}").starts_with("ok until=") }
