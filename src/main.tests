// These tests run the real main on a simulated network and clock.
import tasks
import server/scenarios { checkpoint, close, send_sigterm, wait, write_bytes }

// Starts the server with an operator on the connection "op".
fn with_server(scenario: fn()) {
  scenarios.run(main, settings: ["--port", "8090"], () => {
    expect send("op", "OPERATOR\n").starts_with("OK\n")
    scenario()
  })
}

// Sends text on the named connection, which stays open, and returns what arrives within a second.
fn send(connection: Str, text: Str) -> Text {
  write_bytes(connection, text, 1s).bytes().utf8_lossy()
}

fn receive(connection: Str) -> Text { send(connection, "") }

test "the dock holds one shirt, which is unloaded by name" with scenarios {
  with_server(() => {
    expect send("op", "UNLOAD red\n") == "ERR not_at_dock\n"
    expect send("op", "LOAD red\nLOAD blue\n") == "OK\nERR occupied\n"
    expect send("op", "STATUS\r\n").starts_with("DOCK red\n")
    expect send("op", "UNLOAD blue\nUNLOAD red\n") == "ERR not_at_dock\nOK\n"
    expect send("op", "STATUS\n").starts_with("DOCK -\n")
  })
}

test "a typo is refused, and a line that's too long ends the connection" with scenarios {
  with_server(() => {
    expect send("op", "LAOD red\n\n") == "ERR syntax\nERR syntax\n"
    reply = write_bytes("op", "LOAD {"x".repeat(300)}\n", 1s)
    expect reply.bytes() == "BYE too_long\n"
    expect reply.is_closed()
  })
}

test "a shutdown doesn't wait for an idle client" with scenarios {
  with_server(() => {
    since = checkpoint()
    send_sigterm()
    expect since.exit_codes() == [0]
    expect checkpoint().at - since.at < 1000
    expect receive("op") == "BYE shutdown\n"
  })
}

test "a connection that doesn't say who it is gets closed" with scenarios {
  with_server(() => {
    reply = write_bytes("stranger", "LOAD red\nOPERATOR\n", 1s)
    expect reply.bytes() == "ERR syntax\n"
    expect reply.is_closed()
  })
}

test "a station can't use the operator's commands" with scenarios {
  with_server(() => {
    _ = send("one", "STATION 1\n")
    expect send("one", "{each("LOAD red", "UNLOAD red")}\n") == "ERR not_allowed\n"
  })
}

// The last word of a station's line in STATUS.
fn link_of(station: Int) -> Text {
  status = send("op", "STATUS\n")
  line = status.lines().first_where(line => line.starts_with("STATION {station} "))
    else panic("STATUS left out a station")
  line.cut_last(' ').1 else panic("the line has one word")
}

test "a station has one connection at a time" with scenarios {
  with_server(() => {
    replies = simulate(only: [], () => tasks.map_index(3, i => send("rival-{i}", "STATION 2\n")))
    expect replies.count(reply => reply == "ERR taken\n") == 2
    expect link_of(2) == "connected" and link_of(1) == "disconnected"

    winner = replies.find_where(reply => reply.starts_with("OK\n")) else panic("nobody joined")
    close("rival-{winner}")
    wait(1s)
    expect link_of(2) == "disconnected"
    expect send("next", "STATION 2\n").starts_with("OK\n")
  })
}

test "a hundred operators can join, and they don't keep a station out" with scenarios {
  with_server(() => {
    for i in 1..100 { expect send("op-{i}", "OPERATOR\n").starts_with("OK\n") }
    expect send("extra", "OPERATOR\n") == "ERR taken\n"
    expect send("one", "STATION 1\n").starts_with("OK\n")
    close("op-1")
    wait(1s)
    expect send("next", "OPERATOR\n").starts_with("OK\n")
  })
}

test "a quiet station stays connected, but not one that stops in the middle of a line"
    with scenarios {
  with_server(() => {
    _ = send("one", "STATION 1\n")
    _ = send("two", "STATION 2\nSTAT")
    wait(8h)
    expect link_of(1) == "connected" and link_of(2) == "disconnected"
    expect receive("two") == "BYE idle\n"
  })
}
