// Which pass the dish takes when none is higher, and how ties are settled.
import server/scenarios
import ../main { with_server }
import ./client { advance, ask, send, status }

test "the dish turns to an earlier pass, and stops when none is left" with scenarios {
  with_server(() => {
    send(["pass late 500,90,30 600,100,30"])
    advance(20)
    send(["pass early 100,10,30 200,20,30"])
    advance(20)
    expect status("pass twist") == "pass=early twist=10.000"
    send(["cancel early"])
    advance(1)
    expect status("pass twist") == "pass=late twist=16.000"
    send(["cancel late"])
    advance(1)
    expect status("mode twist") == "mode=idle twist=16.000"
  })
}

test "among equals the dish keeps its pass, and else takes the last to set" with scenarios {
  with_server(() => {
    send([
      "pass a priority=5 100,10,30 300,30,30",
      "pass b priority=5 150,60,30 400,60,30",
      "pass c priority=5 200,90,30 500,90,30",
    ])
    expect ask("timeline 0 600")
      == "follow a 100 300 200\nfollow c 300 500 190\nok stretches=2 covered=390"
    expect ask("plan b") == "gap 150 400 busy\nok unwinds=0 gaps=1 lost=250 covered=0"
  })
}

test "among equals it's the last to set, and not the last to end" with scenarios {
  with_server(() => {
    send([
      "skyline 80,100,40",
      "pass first priority=5 50,0,30 100,0,30",
      "pass a priority=5 100,0,30 200,100,30",
      "pass b priority=5 100,10,30 190,10,30",
    ])
    expect ask("timeline 0 300")
      == "follow first 50 100 50\nfollow b 100 190 88\nok stretches=2 covered=138"
  })
}

test "names go by their bytes, in a list and in a tie" with scenarios {
  with_server(() => {
    send([
      "pass first priority=5 50,0,30 100,0,30",
      "pass a priority=5 100,0,30 200,0,30",
      "pass Z priority=5 100,0,30 200,0,30",
    ])
    expect ask("passes") == """
      pass first 50 100 priority=5
      pass Z 100 200 priority=5
      pass a 100 200 priority=5
      ok passes=3
      """

    expect ask("timeline 100 200") == "follow Z 100 200 100\nok stretches=1 covered=100"
  })
}

test "after a stow, the dish has no pass to keep among equals" with scenarios {
  with_server(() => {
    send(["pass a priority=5 100,0,30 600,0,30", "pass b priority=5 120,60,30 700,60,30"])
    advance(150)
    expect status("mode pass") == "mode=tracking pass=a"
    send(["wind 70", "wind 0"])
    expect ask("timeline 150 800") == "follow b 450 700 230\nok stretches=1 covered=230"
  })
}

test "of passes that rise together, the dish waits for the one that it would follow"
    with scenarios {
  with_server(() => {
    send(["pass d priority=5 100,10,30 200,10,30", "pass c priority=5 100,20,30 300,20,30"])
    send(["pass b priority=5 100,30,30 300,30,30", "pass a priority=5 100,40,30 250,40,30"])
    expect status("mode pass") == "mode=preparing pass=d"
    send(["pass top priority=6 100,50,30 110,50,30"])
    expect status("pass") == "pass=top"
    send(["cancel top"])
    expect status("pass") == "pass=b"

    // The wait for d was given up, so it has no begin.
    expect ask("plan d") == "gap 100 200 busy\nok unwinds=0 gaps=1 lost=100 covered=0"
  })
}
