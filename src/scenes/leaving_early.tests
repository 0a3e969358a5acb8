// Leaving a pass early, to be on time for a higher one.
import server/scenarios
import ../main { with_server }
import ./client { advance, ask, send, status }
import ./passes { routine, urgent }

test "the dish leaves a pass early to be on time for a higher one, and goes back" with scenarios {
  with_server(() => {
    send([routine, urgent])
    expect ask("timeline 0 500") == """
      follow routine 100 179 79
      follow urgent 200 260 60
      follow routine 260 400 120
      ok stretches=3 covered=259
      """

    expect ask("gaps 100 400") == "gap 179 200 handover\ngap 260 280 slewing\nok gaps=2 lost=41"
    expect ask("plan routine") == """
      begin 100 90.000
      begin 261 106.100
      gap 179 260 busy
      gap 260 280 slewing
      ok unwinds=0 gaps=2 lost=101 covered=199
      """

    expect ask("plan urgent") == "begin 200 220.000\nok unwinds=0 gaps=0 lost=0 covered=60"
  })
}

test "a handover is given up as soon as its pass is canceled" with scenarios {
  with_server(() => {
    send([routine, urgent])
    advance(190)
    expect ask("status")
      == "ok time=190 mode=preparing pass=urgent azimuth=163.900 elevation=30.000 twist=163.900"
        + " pointing_error=- signal=- transmitter=off outage=handover wind=0"
    send(["cancel urgent"])
    expect ask("plan routine")
      == "begin 191 99.100\ngap 190 201 slewing\nok unwinds=0 gaps=1 lost=11 covered=199"
  })
}

test "the dish leaves early for a pass without a priority" with scenarios {
  with_server(() => {
    send([routine, "pass fixed 400,0,30 500,0,30"])
    expect ask("timeline 0 600")
      == "follow routine 100 380 280\nfollow fixed 400 500 100\nok stretches=2 covered=380"
  })
}

test "the dish leaves at once for a higher pass that it's too late for" with scenarios {
  with_server(() => {
    send([routine])
    advance(150)
    send(["pass rush priority=2 155,215,30 200,215,30"])
    expect status("mode pass outage") == "mode=preparing pass=rush outage=handover"
    expect ask("plan rush")
      == "begin 155 215.000\ngap 155 170 slewing\nok unwinds=0 gaps=1 lost=15 covered=30"
  })
}

test "the dish leaves its wait for a pass, which then has no begin" with scenarios {
  with_server(() => {
    send(["pass brief priority=1 100,0,30 105,0,30", "pass far priority=2 110,120,30 200,120,30"])
    advance(89)
    expect status("pass outage") == "pass=brief outage=no_pass"
    expect ask("plan brief") == "gap 100 105 busy\nok unwinds=0 gaps=1 lost=5 covered=0"
    advance(1)
    expect status("pass outage") == "pass=far outage=no_pass"
  })
}

test "of equals that call at once, the first to rise wins" with scenarios {
  with_server(() => {
    send([
      "pass base priority=1 100,0,30 400,0,30",
      "pass x priority=5 200,60,30 300,60,30",
      "pass y priority=5 210,120,30 300,120,30",
    ])
    advance(189)
    expect status("mode pass") == "mode=tracking pass=base"
    advance(1)
    expect status("mode pass") == "mode=preparing pass=x"
    expect ask("timeline 190 400")
      == "follow x 200 300 100\nfollow base 300 400 90\nok stretches=2 covered=190"
  })
}

test "of passes that call at once, the highest wins, though it rises later" with scenarios {
  with_server(() => {
    send([
      "pass base priority=1 100,0,30 400,0,30",
      "pass x priority=5 200,60,30 300,60,30",
      "pass y priority=9 210,120,30 300,120,30",
    ])
    advance(190)
    expect status("mode pass") == "mode=preparing pass=y"
    expect ask("timeline 190 400")
      == "follow y 210 300 90\nfollow base 300 400 80\nok stretches=2 covered=170"
  })
}

test "turning to one pass never makes the dish late for a still higher one" with scenarios {
  with_server(() => {
    // At 190 only mid calls, but one second toward it would leave top out of reach.
    send([
      "pass base priority=1 100,0,30 300,0,30",
      "pass mid priority=2 200,60,30 300,60,30",
      "pass top priority=3 201,300,30 250,300,30",
    ])
    advance(190)
    expect status("pass twist") == "pass=top twist=0.000"
    expect ask("plan top") == "begin 201 -60.000\nok unwinds=0 gaps=0 lost=0 covered=49"
  })
}

test "a pass that the dish left early for keeps it from an equal that rises sooner" with scenarios {
  with_server(() => {
    send(["pass near 200,0,30 205,0,30", "pass far 210,120,30 300,120,30"])
    expect ask("timeline 0 400")
      == "follow near 200 205 5\nfollow far 210 300 75\nok stretches=2 covered=80"
    send(["pass base priority=1 100,0,30 200,0,30"])
    expect ask("timeline 0 400")
      == "follow base 100 190 90\nfollow far 210 300 90\nok stretches=2 covered=180"
  })
}

test "a pass no longer counts as up once a skyline moves its rising" with scenarios {
  with_server(() => {
    send([routine, urgent])
    advance(185)
    send(["skyline 300,310,40"])
    expect status("pass") == "pass=urgent"
    send(["skyline 220,224,40"])
    expect status("pass") == "pass=routine"
  })
}
