// Runs the built server with bad options, many clients, and the largest requests that it allows.
import exec
import net
import ./driver {
  connect, day, expect_each_advanced, expect_last_line, expect_reply, post, post_advances, receive,
  send, start, stop, two_weeks,
}

fn try_many_clients() { expect_each_advanced(post_advances(100), from: 0) }

fn try_most_passes(client: net.Conn) {
  send(client, "reset")
  for i in 0..10_000 {
    send(client, "pass p{i} {i * 120},0,20 {i * 120 + 120},10,30")
  }

  expect_last_line(client, "pass extra 1200000,0,20 1200001,0,20", "error schedule_full")
  expect_last_line(client, "passes", "ok passes=10000")
  expect_last_line(client, "plan p9999", "ok unwinds=0 gaps=1 lost=3 covered=117")
  expect_last_line(client, "advance {two_weeks}", "ok time={two_weeks}")
  expect_last_line(client, "passes", "ok passes=0")
}

// Sixteen passes are under way at most times, and every ninth has the highest priority.
fn try_most_overlapping_passes(client: net.Conn) {
  send(client, "reset")
  for i in 0..10_000 {
    send(client, "pass p{i} priority={1 + i % 9} {i * 120},0,90 {i * 120 + 1920},0,90")
  }

  expect_last_line(client, "pass extra priority=1 600000,0,20 600001,0,20", "error too_crowded")
  expect_last_line(client, "passes", "ok passes=10000")
  expect_last_line(client, "plan p9999", "ok unwinds=0 gaps=1 lost=1800 covered=120")
  expect_last_line(client, "gaps 1100000 {1_100_000 + day}", "ok gaps=0 lost=0")
  expect_last_line(client, "timeline 1080000 {1_080_000 + day}", "ok stretches=81 covered={day}")
  expect_last_line(client, "advance {two_weeks}", "ok time={two_weeks}")
  expect_last_line(client, "passes", "ok passes=0")
}

// Each pass lasts a day and circles 240 times, in a request of nearly 1 MiB.
fn try_longest_passes(client: net.Conn) {
  send(client, "reset")
  for i in 0..14 {
    points = List.filled_by(day / 2 + 1, step => "{i * day + 2 * step},{2 * step % 360}.000,10.000")
    send(client, "pass p{i} {points.join(" ")}")
  }

  send(client, "skyline {List.filled(1000, "100,110,20").join(" ")}")
  expect_last_line(client, "carrier 600", "ok until=600")
  expect_last_line(client, "status", "ok time=0 mode=tracking pass=p0 ")
  expect_last_line(client, "plan p13", "ok unwinds=240 ")
  expect_last_line(client, "gaps {two_weeks - day} {two_weeks}", "ok gaps=")
  expect_last_line(client, "advance {two_weeks}", "ok time={two_weeks}")
}

// A pass that lasts a day gets the dish back after each of the others.
fn try_most_handovers(client: net.Conn) {
  send(client, "reset")
  send(client, "pass long priority=1 0,0,90 {day},0,90")
  for i in 1..10_000 {
    send(client, "pass p{i} priority=2 {i * 8},0,90 {i * 8 + 1},0,90")
  }

  expect_last_line(client, "timeline 0 {day}", "ok stretches=19999 covered={day}")
  expect_last_line(client, "plan long", "ok unwinds=0 gaps=9999 lost=9999 ")
}

// Sixteen passes are under way for two weeks, and the largest skyline hides all of them.
fn try_most_hidden_seconds(client: net.Conn) {
  send(client, "reset")
  for i in 0..14 * 16 {
    points =
      List.filled_by(day / 100 + 1, step => "{i / 16 * day + 100 * step},{100 * step % 360},10")
    send(client, "pass p{i} priority={1 + i % 9} {points.join(" ")}")
  }

  fence = List.filled_by(1000, i => "{i * 36 / 100},{i * 36 / 100 + 1},{20 + i % 7}")
  send(client, "skyline {fence.join(" ")}")
  expect_last_line(client, "gaps {two_weeks - day} {two_weeks}", "ok gaps=1 lost={day}")
  expect_last_line(client, "timeline {two_weeks - day} {two_weeks}", "ok stretches=0 covered=0")
  send(client, "skyline")
  expect_last_line(client, "timeline {two_weeks - day} {two_weeks}", "ok stretches=1 ")
}

// The satellite steps behind a mast and out again, which makes a gap every three seconds.
fn try_many_gaps(client: net.Conn) {
  send(client, "reset")
  send(client, "skyline 1,1,90")
  points = List.filled_by(day + 1, time => "{time},{if time % 3 == 1 { 1 } else { 0 }},89")
  send(client, "pass a {points.join(" ")}")
  rows = List.filled_by(day / 3, i => "gap {3 * i} {3 * i + 2} skyline\n")
  expect_reply(client, "gaps 0 {day}", "{rows.join("")}ok gaps=28800 lost=57600")
}

// These plans are slow, with so many obstacles. The reply to the wind mustn't wait for all of them.
fn try_requests_sent_together(client: net.Conn) {
  send(client, "reset")
  send(client, "pass a 0,0,10 {day},90,20")
  send(client, "skyline {List.filled(1000, "200,210,80").join(" ")}")
  post(client, "wind 10{"\nplan a".repeat(3)}")
  plan = "\nbegin 1 0.001\ngap 0 27 slewing\nok unwinds=0 gaps=1 lost=27 covered=86373"
  expected = "ok{plan.repeat(3)}"
  var replies = receive(client)
  if replies == expected {
    panic("a reply was held back until later requests were done")
  }

  while replies.size < expected.size { replies.add("\n{receive(client)}") }
  if replies != expected { panic("wrong replies") }
}

fn try_bad_options() {
  for (option, value) in [
    ("--twist-limit", "179.999"),
    ("--twist-limit", "720.001"),
    ("--twist-limit", "270.0001"),
    ("--azimuth-speed", "0"),
    ("--azimuth-speed", "90.001"),
    ("--elevation-speed", "0"),
    ("--elevation-speed", "90.001"),
  ] {
    run = exec.run(driver.command([option, value]), timeout: 10s)
    if run.status is not :exited(2) or not run.error.contains(option) {
      panic("{option} {value} wasn't refused")
    }
  }
}

fn main() {
  try_bad_options()

  server = start()
  try_many_clients()
  client = connect()
  try_most_passes(client)
  try_longest_passes(client)
  try_most_handovers(client)
  try_most_hidden_seconds(client)
  try_many_gaps(client)
  try_requests_sent_together(client)
  expect_last_line(client, "status{" ".repeat((1 << 20) - 6)}", "ok time=")
  expect_last_line(client, "status{" ".repeat((1 << 20) - 5)}", "error line_too_long")
  stop(server)

  // So slow a dish has to look two weeks ahead for the passes that it could be late for.
  slow = start(driver.slowest_dish)
  try_most_overlapping_passes(connect())
  stop(slow)
}
