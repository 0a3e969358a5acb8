// A scene is a test that runs the real main on a simulated network. Those here are about starting
// and stopping, and src/scenes has a file for each other subject.
import random
import server/scenarios { checkpoint, send_sigterm }
import ./callers
import ./model { degrees }
import ./scenes/client { advance, ask, send, status }

pub fn with_options(options: List<Text>, scene: fn()) {
  scenarios.run(main, settings: ["--listen", "127.0.0.1:8090"] + options, scene)
}

pub fn with_server(scene: fn()) { with_options([], scene) }

test "a shutdown doesn't wait for an idle client" with scenarios {
  with_server(() => {
    expect ask("advance 1") == "ok time=1"
    since = checkpoint()
    send_sigterm()
    expect since.exit_codes() == [0]
    elapsed_ms = checkpoint().at - since.at
    expect elapsed_ms < 1000
  })
}

test "options set the mount's limits, which a reset keeps" with scenarios {
  with_options(
    ["--twist-limit", "360", "--azimuth-speed", "2.5", "--elevation-speed", "0.5"],
    () => {
      send(["reset", "pass a 100,100,10 200,200,60 300,300,10"])
      advance(10)
      expect status("twist elevation") == "elevation=85.000 twist=25.000"
    },
  )
}

// Compares each reply with the model's, and the status and the timeline after it.
fn compare_with_model(
  seed: u64,
  has_priorities: Bool,
  has_carriers: Bool = false,
  has_rivals: Bool = false,
) {
  var rng = random.new(seed)
  var mount = callers.some_mount(edit rng)
  if has_rivals { mount.azimuth_speed /= 5 }  // So that the dish has to leave well ahead.
  options: List<Text> = [
    "--twist-limit",
    degrees(mount.limit),
    "--azimuth-speed",
    degrees(mount.azimuth_speed),
    "--elevation-speed",
    degrees(mount.elevation_speed),
  ]

  with_options(options, () => {
    for _ in 0..callers.run_size {
      exchange = if has_rivals and rng.below(3) != 0 {
        callers.book_rival(edit rng, edit mount)
      } else {
        callers.some_exchange(edit rng, edit mount, has_priorities, has_carriers)
      }

      reply = ask(exchange.request)
      brief = if reply.words().list() is ["error", code, ..] { "error {code}" } else { reply }
      expect (exchange.request, brief) == (exchange.request, exchange.reply)
      expect (exchange.request, ask("status")) == (exchange.request, mount.status())
      (from, until) = (mount.now + 1, mount.now + 100)
      expect (exchange.request, ask("timeline {from} {until}"))
        == (exchange.request, mount.timeline(from, until))
    }
  })
}

test "every reply agrees with a plain model of the mount" (seed: u64) with scenarios {
  compare_with_model(seed, has_priorities: false)
}

test "every reply agrees with the model in runs that are known to reach the rare cases"
    with scenarios {
  compare_with_model(u64(each(0..callers.known_seeds)), has_priorities: false)
}

test "with priorities, every reply agrees with the model" (seed: u64) with scenarios {
  compare_with_model(seed, has_priorities: true)
}

test "with priorities, every reply agrees with the model in the known runs" with scenarios {
  compare_with_model(u64(each(0..callers.known_seeds)), has_priorities: true)
}

test "with carriers, every reply agrees with the model" (seed: u64) with scenarios {
  compare_with_model(seed, has_priorities: true, has_carriers: true)
}

test "with carriers, every reply agrees with the model in the known runs" with scenarios {
  compare_with_model(u64(each(0..callers.known_seeds)), has_priorities: true, has_carriers: true)
}

test "with many short rivals, every reply agrees with the model" (seed: u64) with scenarios {
  compare_with_model(seed, has_priorities: true, has_rivals: true)
}

test "with many short rivals, every reply agrees with the model in the known runs" with scenarios {
  compare_with_model(u64(each(0..callers.known_seeds)), has_priorities: true, has_rivals: true)
}
