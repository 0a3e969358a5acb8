// What `plan`, `gaps` and `timeline` reply.
import server/scenarios
import ../main { with_server }
import ./client { advance, ask, refusal_of, send, status }
import ./passes { overwinding }

test "a plan gives the way around, each unwind and each gap" with scenarios {
  with_server(() => {
    send(["skyline 20,30,35", overwinding, "pass b 560,100,30 660,200,30 760,300,30"])
    expect ask("plan overwinding") == """
      begin 100 0.000
      unwind 371 -89.000
      gap 119 131 skyline
      gap 370 422 unwinding
      gap 479 491 skyline
      ok unwinds=1 gaps=3 lost=76 covered=374
      """

    // The dish is at 90° when the first pass ends. It gives up the start of b so that it needn't
    // unwind.
    expect ask("plan b") == """
      begin 560 -260.000
      gap 560 602 slewing
      ok unwinds=0 gaps=1 lost=42 covered=158
      """

    expect status("time twist") == "time=0 twist=0.000"
    advance(580)
    expect ask("plan b").ends_with("gap 580 602 slewing\nok unwinds=0 gaps=1 lost=22 covered=158")
    expect refusal_of("plan overwinding") == "no_such_pass"
  })
}

test "the plan of a pass that's under way starts with the leg that the dish is on" with scenarios {
  with_server(() => {
    send([overwinding])
    advance(200)
    expect ask("plan overwinding") == """
      begin 100 0.000
      unwind 371 -89.000
      gap 370 422 unwinding
      ok unwinds=1 gaps=1 lost=52 covered=298
      """

    advance(300)
    expect ask("plan overwinding") == "begin 371 -89.000\nok unwinds=0 gaps=0 lost=0 covered=50"
  })
}

test "a plan counts an unwind until it's over, and no longer" with scenarios {
  with_server(() => {
    send(["{overwinding} 700,240,30 850,30,30"])
    advance(421)
    expect status("mode") == "mode=unwinding"
    expect ask("plan overwinding") == """
      unwind 371 -89.000
      unwind 731 -89.000
      gap 421 422 unwinding
      gap 730 782 unwinding
      ok unwinds=2 gaps=2 lost=53 covered=376
      """

    advance(1)
    expect status("mode") == "mode=tracking"
    expect ask("plan overwinding") == """
      begin 371 -89.000
      unwind 731 -89.000
      gap 730 782 unwinding
      ok unwinds=1 gaps=1 lost=52 covered=376
      """
  })
}

test "gaps include the time between passes, and take the wind to stay as it is" with scenarios {
  with_server(() => {
    send(["pass a 100,0,87 500,40,87"])
    expect ask("gaps 50 600") == "gap 50 100 no_pass\ngap 500 600 no_pass\nok gaps=2 lost=150"
    expect ask("gaps 100 500") == "ok gaps=0 lost=0"
    send(["wind 80"])
    expect ask("plan a") == "gap 100 500 wind\nok unwinds=0 gaps=1 lost=400 covered=0"
    send(["wind 10"])

    // A second after it comes out, the dish is 14° off in azimuth, which is 0.74° across the sky.
    expect ask("gaps 100 500") == "gap 100 300 wind\ngap 300 301 slewing\nok gaps=2 lost=201"
  })
}

test "a timeline lists the stretches in which each pass is followed, cut to the span"
    with scenarios {
  with_server(() => {
    expect ask("timeline 0 100") == "ok stretches=0 covered=0"
    send(["pass a 100,0,30 200,10,30", "pass b 200,70,30 300,70,30"])
    expect ask("timeline 0 400")
      == "follow a 100 200 100\nfollow b 200 300 90\nok stretches=2 covered=190"
    expect ask("timeline 150 205")
      == "follow a 150 200 50\nfollow b 200 205 0\nok stretches=2 covered=50"
  })
}

test "gaps and timelines are predicted for at most a day, within the next two weeks"
    with scenarios {
  with_server(() => {
    verb = each("gaps", "timeline")
    send(["reset 10"])
    expect refusal_of("{verb} 10") == "bad_arguments"
    expect refusal_of("{verb} 9 20") == "in_the_past"
    expect refusal_of("{verb} 20 20") == "out_of_order"
    expect refusal_of("{verb} 10 86411") == "longer_than_a_day"
    expect refusal_of("{verb} 1209600 1209611") == "too_far_ahead"
  })
}
