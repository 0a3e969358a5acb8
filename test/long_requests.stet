// Runs the built server on requests that take seconds, since work takes no time in a scene.
import net
import ./driver {
  ask, connect, day, expect_each_advanced, expect_last_line, expect_received, post, post_advances,
  send, start, stop,
}

// With the slowest dish, each second until 180000 then has to look at the whole schedule.
fn book_for_slow_seconds(client: net.Conn) {
  for i in 0..9990 {
    send(client, "pass p{i} priority=1 {200_000 + 20 * i},0,30 {200_020 + 20 * i},0,30")
  }

  send(client, "pass h1 priority=5 180000,180,30 180100,180,30")
  send(client, "pass h2 priority=9 180001,180,30 180100,180,30")
}

// Each second of these passes sweeps over a hundred of the slow skyline's obstacles.
fn book_for_slow_skyline(client: net.Conn, days: Int) {
  for d in 0..days {
    points = List.filled_by(day / 4 + 1, i => "{d * day + 4 * i},{i % 2 * 170},10").join(" ")
    for n in 0..16 { send(client, "pass d{d}n{n} priority=5 {points}") }
  }
}

fn slow_skyline() -> Text {
  obstacles = List.filled_by(1000, i => {
    from = 0.36 * F64(i)
    height = if i is 116 | 234 | 352 | 470 { 40 } else { 5 }
    "{from.to_fixed(2)},{(from + 0.3).to_fixed(2)},{height}"
  })

  "skyline {obstacles.join(" ")}"
}

// The wind's reply has to come by itself, while the long request is still running.
fn post_with_wind(client: net.Conn, request: Str) {
  post(client, "wind 10\n{request}")
  expect_received(client, "ok")
}

fn try_long_advance(client: net.Conn) {
  send(client, "reset")
  book_for_slow_seconds(client)
  post_with_wind(client, "advance 180000")
  expect_received(client, "ok time=180000")
  status = "ok time=180000 mode=tracking pass=h1 azimuth=180.000 elevation=30.000 twist=-180.000"
    + " pointing_error=0.000 signal=15.0 transmitter=on outage=- wind=10"
  expect_last_line(client, "status", status)
}

fn try_long_skyline(client: net.Conn) {
  send(client, "reset")
  book_for_slow_skyline(client, days: 14)
  post_with_wind(client, slow_skyline())
  expect_received(client, "ok")
  status = "ok time=0 mode=idle pass=- azimuth=0.000 elevation=90.000 twist=0.000"
    + " pointing_error=- signal=- transmitter=off outage=skyline wind=10"
  expect_last_line(client, "status", status)
}

// Whatever takes long, the reply before it comes first. Others can read the mount meanwhile, and
// see none of the request's work. Their changes are all answered, and none is lost.
fn try_among_others(client: net.Conn, request: Str, expected: Str, time_after: Int = 0) {
  send(client, "wind 10")
  before = ask(client, "status")
  post_with_wind(client, request)
  expect_last_line(connect(), "status", before)

  others = post_advances(10)
  expect_received(client, expected)
  expect_each_advanced(others, from: time_after)
  expect_last_line(client, "status", "ok time={time_after + 10} ")
}

fn try_each_way_of_running_ahead(client: net.Conn) {
  for (request, expected, time_after) in [
    ("advance 30000", "ok time=30000", 30_000),
    ("gaps 30000 30001", "gap 30000 30001 no_pass\nok gaps=1 lost=1", 0),
    ("timeline 0 30000", "ok stretches=0 covered=0", 0),
    ("plan early", "gap 29990 30000 busy\nok unwinds=0 gaps=1 lost=10 covered=0", 0),
  ] {
    send(client, "reset")
    book_for_slow_seconds(client)
    send(client, "pass early priority=1 29990,0,30 30000,0,30")
    try_among_others(client, request, expected, time_after)
  }
}

fn try_skyline_among_others(client: net.Conn) {
  send(client, "reset")
  book_for_slow_skyline(client, days: 2)
  try_among_others(client, slow_skyline(), "ok")
  expect_last_line(client, "status", "ok time=10 mode=idle ")
}

// There's memory for one report at a time. The listener gives up a wait for it after 30 seconds, or
// at once if the client has finished sending, which is quicker to test.
fn try_waiting_for_memory(client: net.Conn) {
  book_for_slow_seconds(client)
  post_with_wind(client, "timeline 0 30000")
  other = connect()
  post(other, "gaps 0 1")
  Net.shutdown(other)
  expect_received(other, "gap 0 1 no_pass\nok gaps=1 lost=1")
  expect_received(client, "ok stretches=0 covered=0")
}

fn main() {
  small = start(driver.slowest_dish, megabytes: 48)
  try_waiting_for_memory(connect())
  stop(small)

  slow = start(driver.slowest_dish)
  try_each_way_of_running_ahead(connect())
  try_long_advance(connect())
  stop(slow)

  server = start()
  try_skyline_among_others(connect())
  try_long_skyline(connect())
  stop(server)
}
