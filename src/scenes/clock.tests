// Moving the clock, and starting afresh.
import server/scenarios
import ../main { with_server }
import ./client { advance, ask, ask_as, refusal_of, send, status }

test "clients share a clock, which moves only when it's told to" with scenarios {
  with_server(() => {
    expect ask_as("other", "advance 90") == "ok time=90"
    scenarios.wait(10s)
    expect status("time") == "time=90"
    send(["reset 1800000000"])
    expect ask("advance 1") == "ok time=1800000001"
    send(["reset"])
    expect status("time") == "time=0"
  })
}

test "the clock can't go back, leap too far or run off its end" with scenarios {
  with_server(() => {
    expect refusal_of("advance") == "bad_arguments"
    expect refusal_of("advance -1") == "bad_time"
    expect refusal_of("advance 99999999999999999999") == "bad_time"
    expect refusal_of("advance 1209601") == "too_far_ahead"
    send(["reset 99999999999"])
    expect refusal_of("advance 2") == "too_far_ahead"
    expect ask("advance 1") == "ok time=100000000000"
    expect status("time") == "time=100000000000"
  })
}

test "a reset forgets the passes, the skyline and the wind" with scenarios {
  with_server(() => {
    fresh = ask("status")
    send(["pass a 100,90,30 200,100,30", "skyline 0,360,90"])
    advance(150)
    send(["wind 70", "reset"])
    expect ask("status") == fresh
    send(["pass a 100,90,30 200,100,30"])
    expect ask("gaps 100 200") == "ok gaps=0 lost=0"
  })
}
