// Clients that act at the same time.
import tasks
import server/scenarios
import ../main { with_server }
import ./client { advance, ask, ask_as, send, status }

// Sends each request on a connection of its own, in any order, and returns the reply to each.
fn ask_at_once(requests: List<Text>) -> List<Text> {
  simulate(only: [], () => tasks.map_index(requests.size, i => ask_as("client-{i}", requests[i])))
}

test "clients that advance at once each move the clock" with scenarios {
  with_server(() => {
    replies = ask_at_once(["advance 1", "advance 1", "advance 1"])
    expect replies.sorted() == ["ok time=1", "ok time=2", "ok time=3"]
  })
}

test "of the clients that book the same time at once, only one gets it" with scenarios {
  with_server(() => {
    replies = ask_at_once(List.filled_by(3, i => "pass p{i} 100,0,10 200,20,10"))

    expect replies.count(reply => reply == "ok") == 1
    expect replies.count(reply => reply.starts_with("error overlap")) == 2
  })
}

test "of the clients that book a second's last places at once, only so many get one"
    with scenarios {
  with_server(() => {
    for i in 0..14 { send(["pass p{i} priority=3 100,0,30 200,0,30"]) }
    replies = ask_at_once(List.filled_by(3, i => "pass q{i} priority=5 199,0,10 300,20,10"))

    expect replies.count(reply => reply == "ok") == 2
    expect replies.count(reply => reply.starts_with("error too_crowded")) == 1
  })
}

test "a plan that's made as the wind rises is of the mount before that, or after" with scenarios {
  with_server(() => {
    send(["pass a 100,0,30 200,10,30"])
    calm = "begin 100 0.000\nok unwinds=0 gaps=0 lost=0 covered=100"
    windy = "gap 100 200 wind\nok unwinds=0 gaps=1 lost=100 covered=0"
    replies = ask_at_once(["plan a", "wind 70", "advance 50"])
    expect replies[0] == calm or replies[0] == windy
    expect replies[1..] == ["ok", "ok time=50"]
    expect ask("plan a") == windy
  })
}

test "a carrier that's asked for as another client advances ends when its reply says"
    with scenarios {
  with_server(() => {
    replies = ask_at_once(["carrier 10", "advance 4"])
    expect replies[0] == "ok until=10" or replies[0] == "ok until=14"
    advance(if replies[0] == "ok until=10" { 5 } else { 9 })
    expect status("transmitter") == "transmitter=carrier"
    advance(1)
    expect status("transmitter") == "transmitter=off"
  })
}
