// Line endings, and how a connection ends.
import server/scenarios { write_bytes }
import ../main { with_server }
import ./client { ask, status }

test "a line that isn't a command closes the connection" with scenarios {
  with_server(() => {
    reply = write_bytes("stranger", "{each("hello", "")}\nadvance 5\n", 1s)
    expect reply.bytes() == "error unknown_command that isn't a command\n"
    expect reply.is_closed()
    expect status("time") == "time=0"
  })
}

test "a line may end in CR LF, but an empty one isn't a command" with scenarios {
  with_server(() => {
    expect write_bytes("terminal", "advance 5\r\n", 1s).bytes() == "ok time=5\n"
    reply = write_bytes("terminal", "\nadvance 5\n", 1s)
    expect reply.bytes() == "error unknown_command that isn't a command\n"
    expect reply.is_closed()
    expect status("time") == "time=5"
  })
}

test "an upload that's cut off books nothing" with scenarios {
  with_server(() => {
    expect write_bytes("dropped", "pass a 100,0,10 200,20,1", 1s).bytes() == ""
    scenarios.close("dropped")
    scenarios.wait(1s)
    expect ask("passes") == "ok passes=0"
  })
}

test "a connection is closed after an hour's silence, and not before" with scenarios {
  with_server(() => {
    expect ask("advance 1") == "ok time=1"
    expect not write_bytes("scheduler", "", 59m).is_closed()
    expect write_bytes("scheduler", "", 2m).is_closed()
  })
}
