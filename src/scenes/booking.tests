// Booking, listing and canceling passes.
import server/scenarios
import ../main { with_server }
import ./client { advance, ask, refusal_of, send }
import ./passes { routine, urgent }

test "passes are listed in order of time, until they end or are canceled" with scenarios {
  with_server(() => {
    send([
      "pass late 300,0,10 400,20,10",
      "pass early 100,0,10 150,5.125,45 200,20,10",
      "pass between 200,0,10 300,360,90",
    ])
    expect ask("passes")
      == "pass early 100 200\npass between 200 300\npass late 300 400\nok passes=3"
    send(["cancel between"])
    expect ask("advance 200") == "ok time=200"
    expect ask("passes") == "pass late 300 400\nok passes=1"
    expect refusal_of("cancel early") == "no_such_pass"
  })
}

test "passes with a priority may overlap, and are listed by start and then name" with scenarios {
  with_server(() => {
    send([urgent, routine])
    expect ask("passes")
      == "pass routine 100 400 priority=1\npass urgent 200 260 priority=9\nok passes=2"
    send(["pass a9 priority=5 100,0,30 150,0,30", "pass a10 priority=2 100,0,30 500,0,30"])
    send(["pass fixed 500,0,30 600,0,30"])
    advance(149)
    expect ask("passes") == """
      pass a10 100 500 priority=2
      pass a9 100 150 priority=5
      pass routine 100 400 priority=1
      pass urgent 200 260 priority=9
      pass fixed 500 600
      ok passes=5
      """

    // A pass is dropped as it ends, wherever it is in the list.
    advance(251)
    expect ask("passes") == "pass a10 100 500 priority=2\npass fixed 500 600\nok passes=2"
  })
}

test "a name is free just as its pass ends" with scenarios {
  with_server(() => {
    send(["pass a 100,0,30 200,0,30"])
    advance(199)
    expect refusal_of("pass a 200,0,30 300,0,30") == "name_taken"
    advance(1)
    send(["pass a 200,0,30 300,0,30"])
    expect ask("plan a") == "begin 201 0.000\nok unwinds=0 gaps=0 lost=0 covered=100"
  })
}

test "a pass that's refused changes nothing" with scenarios {
  with_server(() => {
    send(["reset 50", "pass a 100,0,10 200,20,10"])
    expect refusal_of("pass") == "bad_arguments"
    expect refusal_of("pass 300,0,10 400,0,10") == "bad_name"
    expect refusal_of("pass - 300,0,10 400,0,10") == "bad_name"
    expect refusal_of("pass {"b".repeat(65)} 300,0,10 400,0,10") == "bad_name"
    expect refusal_of("pass b 300,0,10") == "too_few_points"
    expect refusal_of("pass b 300,0,10 400,0") == "bad_point"
    expect refusal_of("pass b 300,0,10 400.5,0,10") == "bad_time"
    expect refusal_of("pass b 300,0,10 400,360.001,10") == "bad_azimuth"
    expect refusal_of("pass b 300,0,10 400,0.0001,10") == "bad_azimuth"
    expect refusal_of("pass b 300,0,10 400,0,-0.001") == "bad_elevation"
    expect refusal_of("pass b 300,0,10 300,1,10") == "out_of_order"
    expect refusal_of("pass b 300,0,10 86701,1,10") == "longer_than_a_day"
    expect refusal_of("pass b 49,0,10 60,1,10") == "in_the_past"
    expect refusal_of("pass b 1209600,0,10 1209651,1,10") == "too_far_ahead"
    expect refusal_of("pass a 300,0,10 400,1,10") == "name_taken"
    expect refusal_of("pass b 199,0,10 400,1,10") == "overlap"
    expect refusal_of("pass b 50,0,10 400,1,10") == "overlap"
    expect ask("passes") == "pass a 100 200\nok passes=1"
  })
}

test "a priority is 1 to 9, and a pass without one overlaps nothing" with scenarios {
  with_server(() => {
    send([routine, "pass fixed 400,0,30 500,0,30"])
    expect refusal_of("pass x 399,0,30 400,0,30") == "overlap"
    expect refusal_of("pass y priority=9 499,0,30 600,0,30") == "overlap"
    for priority in ["0", "10", "", "-1", "1.5", "high"] {
      expect refusal_of("pass z priority={priority} 700,0,30 800,0,30") == "bad_priority"
    }

    expect refusal_of("pass priority=1 700,0,30 800,0,30") == "bad_name"
    expect refusal_of("pass z priority=1") == "too_few_points"
    expect refusal_of("pass z 700,0,30 800,0,30 priority=1") == "bad_point"
    expect ask("passes") == "pass routine 100 400 priority=1\npass fixed 400 500\nok passes=2"
  })
}

test "at most 16 passes are under way in any second" with scenarios {
  with_server(() => {
    for i in 0..16 { send(["pass p{i} priority=3 1000,0,30 1100,0,30"]) }
    expect refusal_of("pass x priority=9 1099,0,30 1200,0,30") == "too_crowded"
    expect refusal_of("pass x priority=9 900,0,30 1001,0,30") == "too_crowded"
    expect refusal_of("pass x priority=9 900,0,30 1200,0,30") == "too_crowded"
    expect refusal_of("pass x 1000,0,30 1100,0,30") == "overlap"
    send(["pass x priority=9 1100,0,30 1200,0,30", "pass y priority=9 900,0,30 1000,0,30"])

    // This overlaps 17 passes, but only 15 at a time.
    send(["cancel p0", "pass z priority=1 900,0,30 1200,0,30"])
  })
}
