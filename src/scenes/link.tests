// The signal, the skyline, and the reason that a second has no link.
import server/scenarios
import ../main { with_server }
import ./client { advance, ask, refusal_of, send, status }
import ./passes { overwinding }

const link = "pointing_error signal transmitter outage"

test "the signal fades as a satellite outruns the dish, and then the link is lost" with scenarios {
  with_server(() => {
    send(["pass a 100,0,10 110,0,43"])
    advance(99)
    expect status(link) == "pointing_error=- signal=- transmitter=off outage=no_pass"
    advance(1)
    expect status(link) == "pointing_error=0.000 signal=15.0 transmitter=on outage=-"
    advance(2)
    expect status(link) == "pointing_error=0.600 signal=13.9 transmitter=on outage=-"
    advance(1)
    expect status(link) == "pointing_error=0.900 signal=- transmitter=off outage=slewing"
    advance(7)
    expect status(link) == "pointing_error=- signal=- transmitter=off outage=no_pass"
  })
}

test "a new skyline takes effect at once, and a refused one doesn't" with scenarios {
  with_server(() => {
    send(["pass a 100,0,10 200,100,10"])
    advance(150)
    send(["skyline 0,360,2 40,60,10.001"])
    expect status(link) == "pointing_error=0.000 signal=- transmitter=off outage=skyline"
    expect refusal_of("skyline 0,360,2 40,60") == "bad_obstacle"
    expect refusal_of("skyline 0,361,2") == "bad_azimuth"
    expect refusal_of("skyline 0,360,91") == "bad_elevation"
    expect status("transmitter") == "transmitter=off"
    send(["skyline"])
    expect status("transmitter") == "transmitter=on"
  })
}

test "the last obstacle of the largest skyline silences the transmitter" with scenarios {
  with_server(() => {
    send(["pass a 100,50,10 200,50,10"])
    advance(100)
    others = "200,210,20 ".repeat(999)
    expect refusal_of("skyline {others}200,210,20 40,60,20") == "too_many_obstacles"
    expect status("transmitter") == "transmitter=on"
    send(["skyline {others}40,60,20"])
    expect status("transmitter") == "transmitter=off"
  })
}

test "the transmitter is silent while the dish sweeps past a thin mast" with scenarios {
  with_server(() => {
    send(["skyline 50.4,50.6,20", "pass a 100,0,10 200,100,10"])
    advance(149)
    for transmitter in ["on", "off", "on"] {
      expect status("transmitter") == "transmitter={transmitter}"
      advance(1)
    }
  })
}

test "the transmitter is silent while the dish lags behind a hill" with scenarios {
  with_server(() => {
    send(["skyline 0,360,16.5", "pass a 100,0,10 110,0,43"])
    advance(102)  // The satellite is at 16.6°, and in the beam.
    expect status("elevation transmitter outage")
      == "elevation=16.000 transmitter=off outage=skyline"
  })
}

test "a satellite that sets or rises in a second is hidden for all of it" with scenarios {
  with_server(() => {
    send(["skyline 0,360,7.5", "pass late 0,0,10 5,0,5 10,0,10"])
    expect ask("gaps 0 10")
      == "gap 0 2 slewing\ngap 2 8 skyline\ngap 8 10 slewing\nok gaps=3 lost=10"
  })
}

test "a second with several reasons for a gap is given the first of them" with scenarios {
  with_server(() => {
    // The dish is late, and the satellite is behind a mast at the end of one second and the start
    // of the next.
    send(["skyline 105,105,20", "pass late 0,100,10 10,110,10"])
    expect ask("gaps 0 10")
      == "gap 0 4 slewing\ngap 4 6 skyline\ngap 6 10 slewing\nok gaps=3 lost=10"

    // The dish sweeps through a tower that the satellite never meets.
    send(["skyline 10,50,89"])
    expect ask("gaps 0 10") == "gap 0 10 slewing\nok gaps=1 lost=10"

    send(["skyline 0,360,90", "wind 70"])
    expect ask("gaps 0 20") == "gap 0 10 wind\ngap 10 20 no_pass\nok gaps=2 lost=20"
  })
}

test "a hidden satellite comes before unwinding, and that before a hidden aim" with scenarios {
  with_server(() => {
    // The dish swings back through both sheds, and the satellite passes behind the second.
    send(["skyline 200,210,35 280,290,35", overwinding])
    expect ask("gaps 360 430")
      == "gap 370 379 unwinding\ngap 379 391 skyline\ngap 391 422 unwinding\nok gaps=3 lost=52"
  })
}
