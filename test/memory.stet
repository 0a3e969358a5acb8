// Runs the built server under memory limits, since a scene has none.
import exec
import net
import tasks
import ./driver { ask, connect, day, reply_to, start, stop }

// Unlike a wait for memory, each request here takes far less than this.
fn prompt_reply(client: net.Conn, request: Str) -> Text {
  tasks.limit_waits(10s, () => reply_to(client, request))
}

fn expect_reply(client: net.Conn, request: Str, expected: Str) {
  if prompt_reply(client, request) != expected { panic("{request} got a wrong reply") }
}

// Returns false if there's no room.
fn book(client: net.Conn, request: Str) -> Bool {
  reply = prompt_reply(client, request)
  if reply != "ok" and not reply.starts_with("error server_full") { panic("a pass got {reply}") }
  reply == "ok"
}

fn try_ten_minute_passes(client: net.Conn) {
  var rows = List<Text>()
  for i in 0..10_000 {
    (from, until) = (120 * i, 120 * i + 600)
    if book(client, "pass p{i} priority=1 {from},0,10 {until},90,40") {
      rows.push("pass p{i} {from} {until} priority=1\n")
    } else if i < 2000 {
      panic("pass {i} was refused")
    }

    if i is not 2999 | 9999 { continue }
    expect_reply(client, "gaps 0 1", "gap 0 1 slewing\nok gaps=1 lost=1")
    plan = "begin 1 0.150\ngap 0 26 slewing\nok unwinds=0 gaps=1 lost=26 covered=574"
    expect_reply(client, "plan p0", plan)
    expect_reply(client, "timeline 0 600", "follow p0 0 600 574\nok stretches=1 covered=574")
    expect_reply(client, "passes", "{rows.join("")}ok passes={rows.size}")
    ask(client, "gaps 0 {day}", "ok gaps=")
  }
}

fn try_day_long_passes(client: net.Conn) {
  for d in 0..14 {
    for n in 0..16 {
      ask(client, "pass d{d}n{n} priority=5 {d * day},0,10 {(d + 1) * day},90,40")
    }
  }

  expect_reply(client, "gaps 0 {day}", "gap 0 27 slewing\nok gaps=1 lost=27")
}

fn try_too_little_memory(megabytes: Int) {
  run = exec.run(driver.command([]), driver.with_memory(megabytes), timeout: 10s)
  if run.status is not :exited(1) or not run.error.contains("at least 48 MB") {
    panic("{megabytes} MB wasn't refused")
  }
}

fn main() {
  small = start(megabytes: 64)
  try_ten_minute_passes(connect())
  stop(small)

  large = start(megabytes: 512)
  try_day_long_passes(connect())
  stop(large)

  for megabytes in [32, 47] { try_too_little_memory(megabytes) }
}
