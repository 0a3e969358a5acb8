// A scene is a test that runs the real main on a simulated network. Those here are about starting
// and stopping, and src/scenes has a file for each other subject.
import server/scenarios { checkpoint, send_sigterm }
import ./scenes/client { advance, ask, send, status }

pub fn with_options(options: List<Text>, scene: fn()) {
  scenarios.run(main, settings: ["--listen", "127.0.0.1:8090"] + options, scene)
}

pub fn with_server(scene: fn()) { with_options([], scene) }

test "a shutdown doesn't wait for an idle client" with scenarios {
  with_server(() => {
    expect ask("advance 1") == "ok time=1"
    since = checkpoint()
    send_sigterm()
    expect since.exit_codes() == [0]
    elapsed_ms = checkpoint().at - since.at
    expect elapsed_ms < 1000
  })
}

test "options set the mount's limits, which a reset keeps" with scenarios {
  with_options(
    ["--twist-limit", "360", "--azimuth-speed", "2.5", "--elevation-speed", "0.5"],
    () => {
      send(["reset", "pass a 100,100,10 200,200,60 300,300,10"])
      advance(10)
      expect status("twist elevation") == "elevation=85.000 twist=25.000"
    },
  )
}
