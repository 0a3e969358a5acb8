// Runs the built server under memory limits, since a scene has none.
import exec
import net
import random { Rng }
import tasks
import ./driver { ask, connect, day, expect_last_line, expect_reply, send, start, stop }

// A request that has to wait for memory takes longer than this. The rest take far less.
const patience = 10s

// Returns false if there's no room.
fn book(client: net.Conn, request: Str) -> Bool {
  reply = tasks.limit_waits(patience, () => ask(client, request))
  if reply != "ok" and not reply.starts_with("error server_full") { panic("a pass got {reply}") }
  reply == "ok"
}

fn try_ten_minute_passes(client: net.Conn) {
  var rows = List<Text>()
  for i in 0..10_000 {
    (from, until) = (120 * i, 120 * i + 600)
    if book(client, "pass p{i} priority=1 {from},0,10 {until},90,40") {
      rows.push("pass p{i} {from} {until} priority=1\n")
    } else if i < 2000 {
      panic("pass {i} was refused")
    }

    if i is not 2999 | 9999 { continue }
    tasks.limit_waits(patience, () => {
      expect_reply(client, "gaps 0 1", "gap 0 1 slewing\nok gaps=1 lost=1")
      plan = "begin 1 0.150\ngap 0 26 slewing\nok unwinds=0 gaps=1 lost=26 covered=574"
      expect_reply(client, "plan p0", plan)
      expect_reply(client, "timeline 0 600", "follow p0 0 600 574\nok stretches=1 covered=574")
      expect_reply(client, "passes", "{rows.join("")}ok passes={rows.size}")
    })

    expect_last_line(client, "gaps 0 {day}", "ok gaps=")
  }
}

fn try_day_long_passes(client: net.Conn) {
  for d in 0..14 {
    for n in 0..16 {
      send(client, "pass d{d}n{n} priority=5 {d * day},0,10 {(d + 1) * day},90,40")
    }
  }

  tasks.limit_waits(patience, () => {
    expect_reply(client, "gaps 0 {day}", "gap 0 27 slewing\nok gaps=1 lost=27")
  })
}

// Books passes of drawn lengths, after the first day, until even the shortest is refused. They go
// end to end in sixteen lanes, which are free from `ends` on.
fn fill(client: net.Conn, edit rng: Rng, edit names: List<Text>, edit ends: [Int], longest: Int) {
  var most = longest
  while most > 0 and names.size < 9999 {
    lane = ends.find_min_by(end => end) else panic("there are lanes")
    (from, until) = (ends[lane], ends[lane] + 1 + rng.below(most))
    name = "p{lane}-{from}".pad_end(64, '_')
    if book(client, "pass {name} priority={1 + rng.below(9)} {from},0,10 {until},90,40") {
      names.push(name)
      ends[lane] = until
    } else {
      most /= 2
    }
  }
}

// Whatever fills the server, the longest requests and replies still have room. The first pass
// crosses the twist limit every second, and dips behind the skyline every third.
fn try_full_server(client: net.Conn, edit rng: Rng, longest: Int) {
  points = List.filled_by(day + 1, time => "{time},{179 + time % 2 * 2},{time % 3 * 4}").join(" ")
  send(client, "pass worst {points}")
  var names = List<Text>(), ends = List.filled(16, day)
  for _ in 0..3 {
    fill(client, edit rng, edit names, edit ends, longest)
    tasks.limit_waits(20s, () => {
      send(client, "skyline {List.filled(1000, "170,190,1").join(" ")}")
      expect_last_line(client, "pass again {points}", "error ")
      expect_last_line(client, "passes", "ok passes={names.size + 1}")
      expect_last_line(client, "plan worst", "ok unwinds=86399 gaps=57601 ")
      expect_last_line(client, "gaps 0 {day}", "ok gaps=57601 ")
      expect_last_line(client, "timeline {day} {2 * day}", "ok stretches=")
      expect_last_line(client, "gaps {13 * day} {14 * day}", "ok gaps=")
    })

    rng.shuffle(edit names)
    for name in names.split_off(names.size / 2) { send(client, "cancel {name}") }
  }

  send(client, "reset")
  send(client, "pass worst {points}")
}

// Passes of this length take the most memory for their time, so they can fill even 512 MB.
fn try_large_full_server(client: net.Conn) {
  var count = 0
  while book(
    client,
    "pass p{count} priority=1 {count / 16 * 4097},0,10 {(count / 16 + 1) * 4097},90,40",
  ) {
    count += 1
  }

  tasks.limit_waits(20s, () => {
    send(client, "skyline {List.filled(1000, "170,190,1").join(" ")}")
    expect_last_line(client, "passes", "ok passes={count}")
  })
}

fn try_too_little_memory(megabytes: Int) {
  run = exec.run(driver.command([]), driver.with_memory(megabytes), timeout: 10s)
  if run.status is not :exited(1) or not run.error.contains("at least 48 MB") {
    panic("{megabytes} MB wasn't refused")
  }
}

fn main() {
  var rng = random.new(1)
  for megabytes in [48, 49 + rng.below(50), 100 + rng.below(200)] {
    for longest in [150, 3000, day] {
      server = start(["--twist-limit", "180"], megabytes)
      try_full_server(connect(), edit rng, longest)
      stop(server)
    }
  }

  for megabytes in 320..=512 by 32 {
    server = start(megabytes: megabytes)
    try_large_full_server(connect())
    stop(server)
  }

  small = start(megabytes: 64)
  try_ten_minute_passes(connect())
  stop(small)

  large = start(megabytes: 512)
  try_day_long_passes(connect())
  stop(large)

  for megabytes in [32, 47] { try_too_little_memory(megabytes) }
}
