// Stowing for high wind.
import server/scenarios
import ../main { with_server }
import ./client { advance, ask, ask_as, refusal_of, send, status }
import ./passes { routine }

test "high wind stows the dish, which takes up the pass again once it's calm" with scenarios {
  with_server(() => {
    send(["pass a 100,0,30 1100,100,30"])
    advance(200)
    expect refusal_of("wind {each("-1", "501", "70.5")}") == "bad_wind"
    expect ask_as("weather", "wind 70") == "ok"
    expect status("mode transmitter outage wind")
      == "mode=stowing transmitter=off outage=wind wind=70"
    advance(20)
    expect status("mode elevation twist pointing_error")
      == "mode=stowed elevation=90.000 twist=10.000 pointing_error=60.000"
    expect ask_as("weather", "wind 20") == "ok"
    advance(299)
    expect status("mode outage") == "mode=stowed outage=wind"
    advance(1)
    expect status("mode outage") == "mode=tracking outage=slewing"
    advance(20)
    expect status("twist transmitter") == "twist=44.000 transmitter=on"
  })
}

test "the transmitter stays silent after a gust, though the dish is still on the satellite"
    with scenarios {
  with_server(() => {
    // The satellite climbs as fast as the dish stows, so the beam would hold all the way up.
    send(["pass a 100,0,30 120,0,90 500,0,90"])
    advance(100)
    expect status("transmitter") == "transmitter=on"
    send(["wind 70", "wind {each(0, 49)}"])
    expect status("mode pointing_error signal transmitter outage")
      == "mode=stowing pointing_error=0.000 signal=- transmitter=off outage=wind"
    expect ask("gaps 100 500") == "gap 100 400 wind\nok gaps=1 lost=300"
    advance(299)
    expect status("mode transmitter") == "mode=stowed transmitter=off"
    advance(1)
    expect status("mode transmitter") == "mode=tracking transmitter=on"
  })
}

test "a stow reports on the first pass listed, and the highest gets the dish after it"
    with scenarios {
  with_server(() => {
    send([routine, "pass high priority=9 350,220,30 600,220,30"])
    advance(150)
    send(["wind 70", "wind 0"])
    expect ask("timeline 150 600") == "follow high 450 600 129\nok stretches=1 covered=129"
    expect ask("gaps 150 600") == "gap 150 450 wind\ngap 450 471 slewing\nok gaps=2 lost=321"
    advance(220)
    expect status("mode pass pointing_error") == "mode=stowed pass=routine pointing_error=60.000"
  })
}
