// Which way around the dish follows a pass, and when it unwinds.
import server/scenarios
import ../main { with_options, with_server }
import ./client { advance, ask, send, status }
import ./passes { overwinding }

test "the dish goes the long way around to begin a pass that would overwind it" with scenarios {
  with_server(() => {
    expect status("mode pass twist elevation") == "mode=idle pass=- elevation=90.000 twist=0.000"
    send(["pass a 100,100,10 200,200,60 300,300,10"])
    advance(10)
    expect status("mode pass twist elevation")
      == "mode=preparing pass=a elevation=60.000 twist=-60.000"
    advance(90)
    expect status("mode azimuth twist") == "mode=tracking azimuth=100.000 twist=-260.000"
    advance(150)
    expect status("mode twist elevation") == "mode=tracking elevation=35.000 twist=-110.000"
    advance(100)
    expect status("mode pass twist elevation") == "mode=idle pass=- elevation=10.000 twist=-60.000"
  })
}

test "if both ways around will do, the dish takes the one nearer to where it is" with scenarios {
  with_server(() => {
    // The way that's nearer to north is the wrong one each time.
    (earlier, later, begin) = each(
      ("100,100,30 200,160,30", "300,190,30 400,200,30", "190.000"),
      ("100,260,30 200,200,30", "300,170,30 400,160,30", "-190.000"),
    )
    send(["pass earlier {earlier}", "pass later {later}"])
    expect ask("plan later") == "begin 300 {begin}\nok unwinds=0 gaps=0 lost=0 covered=100"
    advance(300)
    expect status("pass twist") == "pass=later twist={begin}"
  })
}

test "the dish unwinds at the limit if no way around is enough" with scenarios {
  with_server(() => {
    send([overwinding])
    advance(369)
    expect status("mode twist") == "mode=tracking twist=269.000"
    advance(1)
    expect status("mode twist outage") == "mode=unwinding twist=270.000 outage=unwinding"
    advance(51)
    expect status("mode twist") == "mode=unwinding twist=-36.000"
    advance(1)
    expect status("mode twist") == "mode=tracking twist=-38.000"
  })
}

test "a dish that may turn far unwinds by one turn, if that will do" with scenarios {
  with_options(["--twist-limit", "540"], () => {
    // The satellite turns 1200° at 1° a second, from the limit on one side to 120° past the other.
    sign = each(1, -1)
    points = List.filled_by(11, i => "{100 + 120 * i},{(180 + sign * 120 * i).floor_mod(360)},30")
    send(["pass a {points.join(" ")}"])
    expect ask("plan a")
      .starts_with("begin 100 {sign * -540}.000\nunwind 1181 {sign * 181}.000\ngap")
    advance(1300)
    expect status("twist") == "twist={sign * 300}.000"
  })
}

test "the way around is chosen from the rising point, for all the rest of the pass" with scenarios {
  with_server(() => {
    send(["skyline 80,100,40", "pass a priority=1 100,85,30 200,185,30 300,285,30"])
    expect ask("plan a")
      == "begin 116 -259.000\ngap 100 116 skyline\nok unwinds=0 gaps=1 lost=16 covered=184"

    // 170° would last until b sets, but not if the skyline is lowered.
    send(["reset", "skyline 260,360,40", "pass b priority=1 100,170,30 250,320,30"])
    advance(150)
    send(["skyline"])
    expect ask("plan b") == "begin 100 -190.000\nok unwinds=0 gaps=0 lost=0 covered=100"
  })
}

test "after a stow, what's left of a pass is followed without unwinding if it can be"
    with scenarios {
  with_server(() => {
    send(["pass a 100,0,30 400,150,30 700,300,30 1000,90,30"])
    advance(150)
    expect status("twist") == "twist=25.000"
    send(["wind 90", "wind 0"])
    advance(450)
    expect status("twist transmitter") == "twist=-110.000 transmitter=on"
  })
}

test "each handover chooses its way around by the cables, and from where the dish is"
    with scenarios {
  with_server(() => {
    send(["pass a priority=1 100,170,30 400,320,30", "pass b priority=2 200,100,30 260,100,30"])
    expect ask("plan b") == "begin 200 -260.000\nok unwinds=0 gaps=0 lost=0 covered=60"
    expect ask("plan a") == """
      begin 100 -190.000
      begin 261 -109.500
      gap 181 260 busy
      gap 260 288 slewing
      ok unwinds=0 gaps=2 lost=107 covered=193
      """
  })
}
