// When a pass with a priority rises and sets.
import server/scenarios
import ../main { with_server }
import ./client { advance, ask, send, status }
import ./passes { routine }

test "a pass with a priority gets no dish time before it rises or after it sets" with scenarios {
  with_server(() => {
    send(["skyline 0,20,40 50,52,40 80,100,40", "pass hill priority=9 100,0,30 200,100,30"])
    expect ask("gaps 90 210") == """
      gap 90 100 no_pass
      gap 100 121 skyline
      gap 149 153 skyline
      gap 179 200 skyline
      gap 200 210 no_pass
      ok gaps=5 lost=66
      """

    fields = "mode pass twist pointing_error outage"
    advance(120)
    expect status(fields) == "mode=preparing pass=hill twist=21.000 pointing_error=- outage=skyline"
    advance(30)
    expect status(fields)
      == "mode=tracking pass=hill twist=50.000 pointing_error=0.000 outage=skyline"
    advance(35)
    expect status(fields) == "mode=idle pass=- twist=79.000 pointing_error=- outage=skyline"

    // It hasn't set after all, once the skyline is lower.
    send(["skyline"])
    expect ask("plan hill").starts_with("begin 186 86.000\n")
  })
}

test "a pass that's hidden throughout never gets the dish" with scenarios {
  with_server(() => {
    send(["skyline 0,360,40", routine])
    expect status("mode pass") == "mode=idle pass=-"
    expect ask("plan routine") == "gap 100 400 skyline\nok unwinds=0 gaps=1 lost=300 covered=0"
    expect ask("timeline 0 500") == "ok stretches=0 covered=0"
  })
}

test "a higher pass keeps the dish behind a pole, but not at its hidden ends" with scenarios {
  with_server(() => {
    send([
      "skyline 0,20,40 50,52,40 80,100,40",
      "pass hill priority=9 100,0,30 200,100,30",
      "pass open priority=1 50,120,30 300,120,30",
    ])
    expect ask("timeline 0 400") == """
      follow open 50 104 54
      follow hill 121 179 54
      follow open 179 300 114
      ok stretches=3 covered=222
      """

    expect ask("plan hill") == """
      begin 121 21.000
      gap 100 121 skyline
      gap 149 153 skyline
      gap 179 200 skyline
      ok unwinds=0 gaps=3 lost=46 covered=54
      """

    send(["skyline"])
    expect ask("timeline 0 400") == """
      follow open 50 80 30
      follow hill 100 200 100
      follow open 200 300 96
      ok stretches=3 covered=226
      """
  })
}

test "the dish decides afresh if a skyline moves the rising that it's waiting for" with scenarios {
  with_server(() => {
    send(["pass a priority=5 100,0,30 200,100,30", "pass b priority=5 100,0,30 250,150,30"])
    send(["skyline 90,100,40"])
    expect status("pass") == "pass=a"
    send(["skyline 0,10,40"])
    expect status("pass") == "pass=b"

    // A rising that's past doesn't matter, unless it's moved into the future.
    advance(150)
    send(["skyline 0,20,40"])
    expect ask("plan b").starts_with("begin 111 11.000\n")
    send(["skyline 0,120,40"])
    expect status("mode pass") == "mode=preparing pass=b"
    expect ask("plan b").starts_with("begin 221 121.000\n")
  })
}
