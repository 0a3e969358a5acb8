// A scene is a test that runs the real main on a simulated network. Those here are about starting
// and stopping, and src/scenes has a file for each other subject.
import random
import server/scenarios { checkpoint, send_sigterm }
import ./callers
import ./model { degrees }
import ./scenes/client { advance, ask, send, status }
import ./scenes/passes { routine, urgent }

pub fn with_options(options: List<Text>, scene: fn()) {
  scenarios.run(main, settings: ["--listen", "127.0.0.1:8090"] + options, scene)
}

pub fn with_server(scene: fn()) { with_options([], scene) }

test "a shutdown doesn't wait for an idle client" with scenarios {
  with_server(() => {
    expect ask("advance 1") == "ok time=1"
    since = checkpoint()
    send_sigterm()
    expect since.exit_codes() == [0]
    elapsed_ms = checkpoint().at - since.at
    expect elapsed_ms < 1000
  })
}

test "the dish turns to an earlier pass, and stops when none is left" with scenarios {
  with_server(() => {
    send(["pass late 500,90,30 600,100,30"])
    advance(20)
    send(["pass early 100,10,30 200,20,30"])
    advance(20)
    expect status("pass twist") == "pass=early twist=10.000"
    send(["cancel early"])
    advance(1)
    expect status("pass twist") == "pass=late twist=16.000"
    send(["cancel late"])
    advance(1)
    expect status("mode twist") == "mode=idle twist=16.000"
  })
}

test "options set the mount's limits, which a reset keeps" with scenarios {
  with_options(
    ["--twist-limit", "360", "--azimuth-speed", "2.5", "--elevation-speed", "0.5"],
    () => {
      send(["reset", "pass a 100,100,10 200,200,60 300,300,10"])
      advance(10)
      expect status("twist elevation") == "elevation=85.000 twist=25.000"
    },
  )
}

test "among equals the dish keeps its pass, and else takes the last to set" with scenarios {
  with_server(() => {
    send([
      "pass a priority=5 100,10,30 300,30,30",
      "pass b priority=5 150,60,30 400,60,30",
      "pass c priority=5 200,90,30 500,90,30",
    ])
    expect ask("timeline 0 600")
      == "follow a 100 300 200\nfollow c 300 500 190\nok stretches=2 covered=390"
    expect ask("plan b") == "gap 150 400 busy\nok unwinds=0 gaps=1 lost=250 covered=0"
  })
}

test "among equals it's the last to set, and not the last to end" with scenarios {
  with_server(() => {
    send([
      "skyline 80,100,40",
      "pass first priority=5 50,0,30 100,0,30",
      "pass a priority=5 100,0,30 200,100,30",
      "pass b priority=5 100,10,30 190,10,30",
    ])
    expect ask("timeline 0 300")
      == "follow first 50 100 50\nfollow b 100 190 88\nok stretches=2 covered=138"
  })
}

test "names go by their bytes, in a list and in a tie" with scenarios {
  with_server(() => {
    send([
      "pass first priority=5 50,0,30 100,0,30",
      "pass a priority=5 100,0,30 200,0,30",
      "pass Z priority=5 100,0,30 200,0,30",
    ])
    expect ask("passes") == """
      pass first 50 100 priority=5
      pass Z 100 200 priority=5
      pass a 100 200 priority=5
      ok passes=3
      """

    expect ask("timeline 100 200") == "follow Z 100 200 100\nok stretches=1 covered=100"
  })
}

test "after a stow, the dish has no pass to keep among equals" with scenarios {
  with_server(() => {
    send(["pass a priority=5 100,0,30 600,0,30", "pass b priority=5 120,60,30 700,60,30"])
    advance(150)
    expect status("mode pass") == "mode=tracking pass=a"
    send(["wind 70", "wind 0"])
    expect ask("timeline 150 800") == "follow b 450 700 230\nok stretches=1 covered=230"
  })
}

test "of passes that rise together, the dish waits for the one that it would follow"
    with scenarios {
  with_server(() => {
    send(["pass d priority=5 100,10,30 200,10,30", "pass c priority=5 100,20,30 300,20,30"])
    send(["pass b priority=5 100,30,30 300,30,30", "pass a priority=5 100,40,30 250,40,30"])
    expect status("mode pass") == "mode=preparing pass=d"
    send(["pass top priority=6 100,50,30 110,50,30"])
    expect status("pass") == "pass=top"
    send(["cancel top"])
    expect status("pass") == "pass=b"

    // The wait for d was given up, so it has no begin.
    expect ask("plan d") == "gap 100 200 busy\nok unwinds=0 gaps=1 lost=100 covered=0"
  })
}

test "a pass with a priority gets no dish time before it rises or after it sets" with scenarios {
  with_server(() => {
    send(["skyline 0,20,40 50,52,40 80,100,40", "pass hill priority=9 100,0,30 200,100,30"])
    expect ask("gaps 90 210") == """
      gap 90 100 no_pass
      gap 100 121 skyline
      gap 149 153 skyline
      gap 179 200 skyline
      gap 200 210 no_pass
      ok gaps=5 lost=66
      """

    fields = "mode pass twist pointing_error outage"
    advance(120)
    expect status(fields) == "mode=preparing pass=hill twist=21.000 pointing_error=- outage=skyline"
    advance(30)
    expect status(fields)
      == "mode=tracking pass=hill twist=50.000 pointing_error=0.000 outage=skyline"
    advance(35)
    expect status(fields) == "mode=idle pass=- twist=79.000 pointing_error=- outage=skyline"

    // It hasn't set after all, once the skyline is lower.
    send(["skyline"])
    expect ask("plan hill").starts_with("begin 186 86.000\n")
  })
}

test "a pass that's hidden throughout never gets the dish" with scenarios {
  with_server(() => {
    send(["skyline 0,360,40", routine])
    expect status("mode pass") == "mode=idle pass=-"
    expect ask("plan routine") == "gap 100 400 skyline\nok unwinds=0 gaps=1 lost=300 covered=0"
    expect ask("timeline 0 500") == "ok stretches=0 covered=0"
  })
}

test "the dish decides afresh if a skyline moves the rising that it's waiting for" with scenarios {
  with_server(() => {
    send(["pass a priority=5 100,0,30 200,100,30", "pass b priority=5 100,0,30 250,150,30"])
    send(["skyline 90,100,40"])
    expect status("pass") == "pass=a"
    send(["skyline 0,10,40"])
    expect status("pass") == "pass=b"

    // A rising that's past doesn't matter, unless it's moved into the future.
    advance(150)
    send(["skyline 0,20,40"])
    expect ask("plan b").starts_with("begin 111 11.000\n")
    send(["skyline 0,120,40"])
    expect status("mode pass") == "mode=preparing pass=b"
    expect ask("plan b").starts_with("begin 221 121.000\n")
  })
}

test "the dish leaves a pass early to be on time for a higher one, and goes back" with scenarios {
  with_server(() => {
    send([routine, urgent])
    expect ask("timeline 0 500") == """
      follow routine 100 179 79
      follow urgent 200 260 60
      follow routine 260 400 120
      ok stretches=3 covered=259
      """

    expect ask("gaps 100 400") == "gap 179 200 handover\ngap 260 280 slewing\nok gaps=2 lost=41"
    expect ask("plan routine") == """
      begin 100 90.000
      begin 261 106.100
      gap 179 260 busy
      gap 260 280 slewing
      ok unwinds=0 gaps=2 lost=101 covered=199
      """

    expect ask("plan urgent") == "begin 200 220.000\nok unwinds=0 gaps=0 lost=0 covered=60"
  })
}

test "a handover is given up as soon as its pass is canceled" with scenarios {
  with_server(() => {
    send([routine, urgent])
    advance(190)
    expect ask("status")
      == "ok time=190 mode=preparing pass=urgent azimuth=163.900 elevation=30.000 twist=163.900"
        + " pointing_error=- signal=- transmitter=off outage=handover wind=0"
    send(["cancel urgent"])
    expect ask("plan routine")
      == "begin 191 99.100\ngap 190 201 slewing\nok unwinds=0 gaps=1 lost=11 covered=199"
  })
}

test "a higher pass keeps the dish behind a pole, but not at its hidden ends" with scenarios {
  with_server(() => {
    send([
      "skyline 0,20,40 50,52,40 80,100,40",
      "pass hill priority=9 100,0,30 200,100,30",
      "pass open priority=1 50,120,30 300,120,30",
    ])
    expect ask("timeline 0 400") == """
      follow open 50 104 54
      follow hill 121 179 54
      follow open 179 300 114
      ok stretches=3 covered=222
      """

    expect ask("plan hill") == """
      begin 121 21.000
      gap 100 121 skyline
      gap 149 153 skyline
      gap 179 200 skyline
      ok unwinds=0 gaps=3 lost=46 covered=54
      """

    send(["skyline"])
    expect ask("timeline 0 400") == """
      follow open 50 80 30
      follow hill 100 200 100
      follow open 200 300 96
      ok stretches=3 covered=226
      """
  })
}

test "the dish leaves early for a pass without a priority" with scenarios {
  with_server(() => {
    send([routine, "pass fixed 400,0,30 500,0,30"])
    expect ask("timeline 0 600")
      == "follow routine 100 380 280\nfollow fixed 400 500 100\nok stretches=2 covered=380"
  })
}

test "the dish leaves at once for a higher pass that it's too late for" with scenarios {
  with_server(() => {
    send([routine])
    advance(150)
    send(["pass rush priority=2 155,215,30 200,215,30"])
    expect status("mode pass outage") == "mode=preparing pass=rush outage=handover"
    expect ask("plan rush")
      == "begin 155 215.000\ngap 155 170 slewing\nok unwinds=0 gaps=1 lost=15 covered=30"
  })
}

test "the dish leaves its wait for a pass, which then has no begin" with scenarios {
  with_server(() => {
    send(["pass brief priority=1 100,0,30 105,0,30", "pass far priority=2 110,120,30 200,120,30"])
    advance(89)
    expect status("pass outage") == "pass=brief outage=no_pass"
    expect ask("plan brief") == "gap 100 105 busy\nok unwinds=0 gaps=1 lost=5 covered=0"
    advance(1)
    expect status("pass outage") == "pass=far outage=no_pass"
  })
}

test "of equals that call at once, the first to rise wins" with scenarios {
  with_server(() => {
    send([
      "pass base priority=1 100,0,30 400,0,30",
      "pass x priority=5 200,60,30 300,60,30",
      "pass y priority=5 210,120,30 300,120,30",
    ])
    advance(189)
    expect status("mode pass") == "mode=tracking pass=base"
    advance(1)
    expect status("mode pass") == "mode=preparing pass=x"
    expect ask("timeline 190 400")
      == "follow x 200 300 100\nfollow base 300 400 90\nok stretches=2 covered=190"
  })
}

test "of passes that call at once, the highest wins, though it rises later" with scenarios {
  with_server(() => {
    send([
      "pass base priority=1 100,0,30 400,0,30",
      "pass x priority=5 200,60,30 300,60,30",
      "pass y priority=9 210,120,30 300,120,30",
    ])
    advance(190)
    expect status("mode pass") == "mode=preparing pass=y"
    expect ask("timeline 190 400")
      == "follow y 210 300 90\nfollow base 300 400 80\nok stretches=2 covered=170"
  })
}

test "turning to one pass never makes the dish late for a still higher one" with scenarios {
  with_server(() => {
    // At 190 only mid calls, but one second toward it would leave top out of reach.
    send([
      "pass base priority=1 100,0,30 300,0,30",
      "pass mid priority=2 200,60,30 300,60,30",
      "pass top priority=3 201,300,30 250,300,30",
    ])
    advance(190)
    expect status("pass twist") == "pass=top twist=0.000"
    expect ask("plan top") == "begin 201 -60.000\nok unwinds=0 gaps=0 lost=0 covered=49"
  })
}

test "a pass that the dish left early for keeps it from an equal that rises sooner" with scenarios {
  with_server(() => {
    send(["pass near 200,0,30 205,0,30", "pass far 210,120,30 300,120,30"])
    expect ask("timeline 0 400")
      == "follow near 200 205 5\nfollow far 210 300 75\nok stretches=2 covered=80"
    send(["pass base priority=1 100,0,30 200,0,30"])
    expect ask("timeline 0 400")
      == "follow base 100 190 90\nfollow far 210 300 90\nok stretches=2 covered=180"
  })
}

test "a pass no longer counts as up once a skyline moves its rising" with scenarios {
  with_server(() => {
    send([routine, urgent])
    advance(185)
    send(["skyline 300,310,40"])
    expect status("pass") == "pass=urgent"
    send(["skyline 220,224,40"])
    expect status("pass") == "pass=routine"
  })
}

// Low and high are in the north, and mid is in the south, which is 30 seconds' turn away.
const low = "pass low priority=1 100,0,30 200,0,30"
const mid = "pass mid priority=5 210,180,30 300,180,30"
const high = "pass high priority=9 200,0,30 400,0,30"

test "the dish doesn't leave early for a pass that rises while a higher one is up" with scenarios {
  with_server(() => {
    send([low, high, mid])
    expect ask("timeline 0 500")
      == "follow low 100 200 100\nfollow high 200 400 200\nok stretches=2 covered=300"
    expect ask("plan low") == "begin 100 0.000\nok unwinds=0 gaps=0 lost=0 covered=100"
    expect ask("plan mid") == "gap 210 300 busy\nok unwinds=0 gaps=1 lost=90 covered=0"
    advance(190)
    expect status("mode pass") == "mode=tracking pass=low"
    send(["cancel high"])
    expect status("mode pass") == "mode=preparing pass=mid"
    expect ask("plan mid")
      == "begin 210 -180.000\ngap 210 220 slewing\nok unwinds=0 gaps=1 lost=10 covered=80"
  })
}

test "a pass is no longer overruled once a skyline hides the higher one" with scenarios {
  with_server(() => {
    send([low, "pass high priority=9 205,30,30 400,30,30", mid])
    advance(190)
    expect status("mode pass") == "mode=tracking pass=low"
    send(["skyline 20,40,40"])
    expect status("mode pass") == "mode=preparing pass=mid"
    expect ask("plan mid")
      == "begin 210 -180.000\ngap 210 220 slewing\nok unwinds=0 gaps=1 lost=10 covered=80"
  })
}

test "the higher pass has to be up in the very second that the other rises" with scenarios {
  (rise, set, stretches, covered) = each(
    (200, 211, "low 100 200 100,high 200 211 11,mid 211 300 59", 170),
    (200, 210, "low 100 180 80,high 200 210 10,mid 210 300 60", 150),
    (210, 400, "low 100 200 100,high 210 400 190", 290),
    (211, 400, "low 100 180 80,high 211 400 189", 269),
  )

  with_server(() => {
    send([low, mid, "pass high priority=9 {rise},0,30 {set},0,30"])
    rows = stretches.split(',').map(stretch => "follow {stretch}\n")
    expect ask("timeline 0 500") == "{rows.join("")}ok stretches={rows.size} covered={covered}"
  })
}

test "the dish leaves early for a pass that rises while an equal is up" with scenarios {
  with_server(() => {
    send([low, mid, "pass high priority=5 200,0,30 400,0,30"])
    expect ask("timeline 0 500")
      == "follow low 100 180 80\nfollow mid 210 300 90\nfollow high 300 400 70\n"
        + "ok stretches=3 covered=240"
  })
}

test "the dish leaves early for a pass though a higher one is under way, if that's never up"
    with scenarios {
  with_server(() => {
    send([low, mid])
    send(["skyline 80,100,40", "pass high priority=9 200,90,30 400,90,30"])
    expect ask("timeline 0 500")
      == "follow low 100 180 80\nfollow mid 210 300 90\nok stretches=2 covered=170"
  })
}

test "a higher pass that starts later counts, if it's up by the other's rising" with scenarios {
  with_server(() => {
    send(["skyline 170,190,30", "pass mid priority=5 190,180,10 210,180,30 300,180,30"])
    send([low, high])
    expect ask("timeline 0 500")
      == "follow low 100 200 100\nfollow high 200 400 200\nok stretches=2 covered=300"
  })
}

test "a pass that the dish has already left for keeps it when a higher one is booked"
    with scenarios {
  with_server(() => {
    send([low, mid])
    advance(185)
    send([high])
    expect ask("status")
      == "ok time=185 mode=preparing pass=mid azimuth=330.000 elevation=30.000 twist=-30.000"
        + " pointing_error=- signal=- transmitter=off outage=handover wind=0"
    expect ask("timeline 185 500") == "follow high 200 400 200\nok stretches=1 covered=200"
  })
}

test "the dish may leave for a pass, and be called on before that rises" with scenarios {
  with_server(() => {
    send([low, mid, "pass high priority=9 211,0,30 400,0,30"])
    advance(185)
    expect status("pass outage") == "pass=mid outage=handover"
    expect ask("plan mid") == "gap 210 300 busy\nok unwinds=0 gaps=1 lost=90 covered=0"
  })
}

// Compares each reply with the model's, and the status and the timeline after it.
fn compare_with_model(
  seed: u64,
  has_priorities: Bool,
  has_carriers: Bool = false,
  has_rivals: Bool = false,
) {
  var rng = random.new(seed)
  var mount = callers.some_mount(edit rng)
  if has_rivals { mount.azimuth_speed /= 5 }  // So that the dish has to leave well ahead.
  options: List<Text> = [
    "--twist-limit",
    degrees(mount.limit),
    "--azimuth-speed",
    degrees(mount.azimuth_speed),
    "--elevation-speed",
    degrees(mount.elevation_speed),
  ]

  with_options(options, () => {
    for _ in 0..callers.run_size {
      exchange = if has_rivals and rng.below(3) != 0 {
        callers.book_rival(edit rng, edit mount)
      } else {
        callers.some_exchange(edit rng, edit mount, has_priorities, has_carriers)
      }

      reply = ask(exchange.request)
      brief = if reply.words().list() is ["error", code, ..] { "error {code}" } else { reply }
      expect (exchange.request, brief) == (exchange.request, exchange.reply)
      expect (exchange.request, ask("status")) == (exchange.request, mount.status())
      (from, until) = (mount.now + 1, mount.now + 100)
      expect (exchange.request, ask("timeline {from} {until}"))
        == (exchange.request, mount.timeline(from, until))
    }
  })
}

test "every reply agrees with a plain model of the mount" (seed: u64) with scenarios {
  compare_with_model(seed, has_priorities: false)
}

test "every reply agrees with the model in runs that are known to reach the rare cases"
    with scenarios {
  compare_with_model(u64(each(0..callers.known_seeds)), has_priorities: false)
}

test "with priorities, every reply agrees with the model" (seed: u64) with scenarios {
  compare_with_model(seed, has_priorities: true)
}

test "with priorities, every reply agrees with the model in the known runs" with scenarios {
  compare_with_model(u64(each(0..callers.known_seeds)), has_priorities: true)
}

test "with carriers, every reply agrees with the model" (seed: u64) with scenarios {
  compare_with_model(seed, has_priorities: true, has_carriers: true)
}

test "with carriers, every reply agrees with the model in the known runs" with scenarios {
  compare_with_model(u64(each(0..callers.known_seeds)), has_priorities: true, has_carriers: true)
}

test "with many short rivals, every reply agrees with the model" (seed: u64) with scenarios {
  compare_with_model(seed, has_priorities: true, has_rivals: true)
}

test "with many short rivals, every reply agrees with the model in the known runs" with scenarios {
  compare_with_model(u64(each(0..callers.known_seeds)), has_priorities: true, has_rivals: true)
}
