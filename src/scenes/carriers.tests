// Sending a test carrier, and what silences it.
import server/scenarios
import ../main { with_server }
import ./client { advance, ask, carrier, refusal_of, send, status }
import ./passes { routine, urgent }

test "an idle dish sends a carrier for just the time that's asked for" with scenarios {
  with_server(() => {
    expect ask("carrier 10") == "ok until=10"
    expect ask("status")
      == "ok time=0 mode=idle pass=- azimuth=0.000 elevation=90.000 twist=0.000"
        + " pointing_error=- signal=- transmitter=carrier outage=no_pass wind=0"
    advance(9)
    expect status("transmitter") == "transmitter=carrier"
    advance(1)
    expect status("transmitter") == "transmitter=off"
  })
}

test "a carrier is sent while the dish prepares, and gives way to a link" with scenarios {
  with_server(() => {
    send([routine])
    advance(5)
    expect ask("carrier 200") == "ok until=205"
    expect ask("status")
      == "ok time=5 mode=preparing pass=routine azimuth=30.000 elevation=75.000 twist=30.000"
        + " pointing_error=- signal=- transmitter=carrier outage=no_pass wind=0"
    advance(95)
    expect ask("status")
      == "ok time=100 mode=tracking pass=routine azimuth=90.000 elevation=30.000 twist=90.000"
        + " pointing_error=0.000 signal=15.0 transmitter=on outage=- wind=0"
  })
}

test "a carrier is sent while the dish is off target" with scenarios {
  with_server(() => {
    send([routine, urgent])
    advance(170)
    carrier(100)
    advance(95)
    expect ask("status")
      == "ok time=265 mode=tracking pass=routine azimuth=196.000 elevation=30.000 twist=196.000"
        + " pointing_error=75.135 signal=- transmitter=carrier outage=slewing wind=0"
    advance(5)
    expect status("transmitter outage") == "transmitter=off outage=slewing"
  })
}

test "a carrier ends no gap, and covers no second" with scenarios {
  with_server(() => {
    send([routine, urgent])
    plan = ask("plan routine")
    carrier(600)
    expect ask("timeline 0 500") == """
      follow routine 100 179 79
      follow urgent 200 260 60
      follow routine 260 400 120
      ok stretches=3 covered=259
      """

    expect ask("gaps 100 400") == "gap 179 200 handover\ngap 260 280 slewing\nok gaps=2 lost=41"
    expect ask("plan routine") == plan
  })
}

test "a shorter carrier replaces the one before, and a reset ends it" with scenarios {
  with_server(() => {
    carrier(600)
    advance(10)
    expect ask("carrier 5") == "ok until=15"
    advance(5)
    expect status("transmitter") == "transmitter=off"

    for ending in ["carrier 0", "reset"] {
      send(["reset"])
      carrier(60)
      expect ask(ending).starts_with("ok")
      expect status("transmitter") == "transmitter=off"
    }
  })
}

test "a carrier that's refused leaves the one before" with scenarios {
  with_server(() => {
    carrier(10)
    for word in ["601", "-1", "1.5", "on", "99999999999999999999"] {
      expect refusal_of("carrier {word}") == "bad_carrier"
    }

    expect refusal_of("carrier") == "bad_arguments"
    expect refusal_of("carrier 0 0") == "bad_arguments"
    expect status("transmitter") == "transmitter=carrier"
  })
}

test "a carrier may run past the clock's end" with scenarios {
  with_server(() => {
    send(["reset 99999999999"])
    expect ask("carrier 600") == "ok until=100000000599"
    advance(1)
    expect status("transmitter") == "transmitter=carrier"
  })
}

test "a carrier is silent while an idle dish points below the skyline" with scenarios {
  with_server(() => {
    send(["pass a 100,90,30 110,90,30", "skyline 80,100,30.001"])
    advance(110)
    expect ask("carrier 10") == "ok until=120"
    expect status("mode transmitter outage") == "mode=idle transmitter=off outage=no_pass"

    // Its time runs all the same.
    advance(9)
    send(["skyline 80,100,30"])
    expect status("transmitter") == "transmitter=carrier"
    advance(1)
    expect status("transmitter") == "transmitter=off"
  })
}

test "a carrier is silent while the dish sweeps past a thin mast" with scenarios {
  with_server(() => {
    // The dish goes from 30° to 36° in the second that begins at 5, on its way or already late.
    (pass, outage) = each((routine, "no_pass"), ("pass late 0,90,30 100,90,30", "slewing"))
    send([pass, "skyline 32,33,80"])
    carrier(60)
    advance(4)
    for transmitter in ["carrier", "off", "carrier"] {
      expect status("transmitter outage") == "transmitter={transmitter} outage={outage}"
      advance(1)
    }
  })
}

test "a carrier is sent if only the satellite is hidden" with scenarios {
  with_server(() => {
    send(["pass a 0,0,10 100,0,10", "skyline 0,360,20"])
    carrier(60)
    advance(22)
    expect status("elevation transmitter outage")
      == "elevation=24.000 transmitter=carrier outage=skyline"
    advance(1)
    expect status("elevation transmitter") == "elevation=21.000 transmitter=off"
  })
}

test "a carrier is silent in high wind, and through the wait that follows" with scenarios {
  with_server(() => {
    carrier(60)
    send(["wind 69"])
    expect status("transmitter") == "transmitter=carrier"
    send(["wind 70"])
    expect status("mode transmitter outage") == "mode=stowed transmitter=off outage=no_pass"
    expect ask("carrier 301") == "ok until=301"
    send(["wind 0"])
    advance(299)
    for transmitter in ["off", "carrier", "off"] {
      expect status("transmitter") == "transmitter={transmitter}"
      advance(1)
    }
  })
}
