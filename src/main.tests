// These tests run the real main on a simulated network and clock.
import server/scenarios { checkpoint, send_sigterm, write_bytes }

fn with_server(scenario: fn()) { scenarios.run(main, settings: ["--port", "8090"], scenario) }

// Sends text on the named connection, which stays open, and returns what arrives within a second.
fn send(connection: Str, text: Str) -> Text {
  write_bytes(connection, text, 1s).bytes().utf8_lossy()
}

fn receive(connection: Str) -> Text { send(connection, "") }

test "the dock holds one shirt, which is unloaded by name" with scenarios {
  with_server(() => {
    expect send("op", "UNLOAD red\n") == "ERR not_at_dock\n"
    expect send("op", "LOAD red\nLOAD blue\n") == "OK\nERR occupied\n"
    expect send("op", "STATUS\r\n").starts_with("DOCK red\n")
    expect send("op", "UNLOAD blue\nUNLOAD red\n") == "ERR not_at_dock\nOK\n"
    expect send("op", "STATUS\n").starts_with("DOCK -\n")
  })
}

test "a typo is refused, and a line that's too long ends the connection" with scenarios {
  with_server(() => {
    expect send("op", "LAOD red\n\n") == "ERR syntax\nERR syntax\n"
    reply = write_bytes("op", "LOAD {"x".repeat(300)}\n", 1s)
    expect reply.bytes() == "BYE too_long\n"
    expect reply.is_closed()
  })
}

test "a shutdown doesn't wait for an idle client" with scenarios {
  with_server(() => {
    _ = send("op", "STATUS\n")
    since = checkpoint()
    send_sigterm()
    expect since.exit_codes() == [0]
    expect checkpoint().at - since.at < 1000
    expect receive("op") == "BYE shutdown\n"
  })
}
