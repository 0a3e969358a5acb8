// The exception to leaving early: a pass that rises while a still higher one is up.
import server/scenarios
import ../main { with_server }
import ./client { advance, ask, send, status }

// Low and high are in the north, and mid is in the south, which is 30 seconds' turn away.
const low = "pass low priority=1 100,0,30 200,0,30"
const mid = "pass mid priority=5 210,180,30 300,180,30"
const high = "pass high priority=9 200,0,30 400,0,30"

test "the dish doesn't leave early for a pass that rises while a higher one is up" with scenarios {
  with_server(() => {
    send([low, high, mid])
    expect ask("timeline 0 500")
      == "follow low 100 200 100\nfollow high 200 400 200\nok stretches=2 covered=300"
    expect ask("plan low") == "begin 100 0.000\nok unwinds=0 gaps=0 lost=0 covered=100"
    expect ask("plan mid") == "gap 210 300 busy\nok unwinds=0 gaps=1 lost=90 covered=0"
    advance(190)
    expect status("mode pass") == "mode=tracking pass=low"
    send(["cancel high"])
    expect status("mode pass") == "mode=preparing pass=mid"
    expect ask("plan mid")
      == "begin 210 -180.000\ngap 210 220 slewing\nok unwinds=0 gaps=1 lost=10 covered=80"
  })
}

test "the higher pass has to be up in the very second that the other rises" with scenarios {
  (rise, set, stretches, covered) = each(
    (200, 211, "low 100 200 100,high 200 211 11,mid 211 300 59", 170),
    (200, 210, "low 100 180 80,high 200 210 10,mid 210 300 60", 150),
    (210, 400, "low 100 200 100,high 210 400 190", 290),
    (211, 400, "low 100 180 80,high 211 400 189", 269),
  )

  with_server(() => {
    send([low, mid, "pass high priority=9 {rise},0,30 {set},0,30"])
    rows = stretches.split(',').map(stretch => "follow {stretch}\n")
    expect ask("timeline 0 500") == "{rows.join("")}ok stretches={rows.size} covered={covered}"
  })
}

test "the dish leaves early for a pass that rises while an equal is up" with scenarios {
  with_server(() => {
    send([low, mid, "pass high priority=5 200,0,30 400,0,30"])
    expect ask("timeline 0 500")
      == "follow low 100 180 80\nfollow mid 210 300 90\nfollow high 300 400 70\n"
        + "ok stretches=3 covered=240"
  })
}

test "the dish leaves early for a pass though a higher one is under way, if that's never up"
    with scenarios {
  with_server(() => {
    send([low, mid])
    send(["skyline 80,100,40", "pass high priority=9 200,90,30 400,90,30"])
    expect ask("timeline 0 500")
      == "follow low 100 180 80\nfollow mid 210 300 90\nok stretches=2 covered=170"
  })
}

test "a pass is no longer overruled once a skyline hides the higher one" with scenarios {
  with_server(() => {
    send([low, "pass high priority=9 205,30,30 400,30,30", mid])
    advance(190)
    expect status("mode pass") == "mode=tracking pass=low"
    send(["skyline 20,40,40"])
    expect status("mode pass") == "mode=preparing pass=mid"
    expect ask("plan mid")
      == "begin 210 -180.000\ngap 210 220 slewing\nok unwinds=0 gaps=1 lost=10 covered=80"
  })
}

test "a higher pass that starts later counts, if it's up by the other's rising" with scenarios {
  with_server(() => {
    send(["skyline 170,190,30", "pass mid priority=5 190,180,10 210,180,30 300,180,30"])
    send([low, high])
    expect ask("timeline 0 500")
      == "follow low 100 200 100\nfollow high 200 400 200\nok stretches=2 covered=300"
  })
}

test "a pass that the dish has already left for keeps it when a higher one is booked"
    with scenarios {
  with_server(() => {
    send([low, mid])
    advance(185)
    send([high])
    expect ask("status")
      == "ok time=185 mode=preparing pass=mid azimuth=330.000 elevation=30.000 twist=-30.000"
        + " pointing_error=- signal=- transmitter=off outage=handover wind=0"
    expect ask("timeline 185 500") == "follow high 200 400 200\nok stretches=1 covered=200"
  })
}

test "the dish may leave for a pass, and be called on before that rises" with scenarios {
  with_server(() => {
    send([low, mid, "pass high priority=9 211,0,30 400,0,30"])
    advance(185)
    expect status("pass outage") == "pass=mid outage=handover"
    expect ask("plan mid") == "gap 210 300 busy\nok unwinds=0 gaps=1 lost=90 covered=0"
  })
}
