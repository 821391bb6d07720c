// What the scenes share. A scene runs the real main on a simulated network and clock.
//
// Connections are known by name. The operator's is "op", and a station's is its number, as in "2".
// Any other is named for its part in the scene, such as "rival" or "spare".
import server/scenarios { write_bytes }
import ../main

// ## Talking to the server

// Sends text on the named connection, which stays open, and returns all that arrives within a
// second, notices included.
pub fn send(connection: Str, text: Str) -> Text {
  write_bytes(connection, text, 1s).bytes().utf8_lossy()
}

pub fn receive(connection: Str) -> Text { send(connection, "") }

// Sends one line, and returns its reply without any notices.
pub fn ask(connection: Str, line: Str) -> Text {
  send(connection, "{line}\n")
    .lines()
    .filter(reply => not reply.starts_with("ROTATION "))
    .join("\n")
}

pub fn expect_accepted(connection: Str, lines: [Str]) {
  for line in lines { expect ask(connection, line) == "OK" }
}

// Like `send`, but the server has to have closed the connection by the end.
pub fn last_words(connection: Str, text: Str = "") -> Text {
  reply = write_bytes(connection, text, 1s)
  expect reply.is_closed()
  reply.bytes().utf8_lossy()
}

// Sends QUIT from a station that may have notices to read first.
pub fn quit(connection: Str) {
  _ = receive(connection)
  expect last_words(connection, "QUIT\n") == "OK\nBYE quit\n"
}

// ## Looking at STATUS

// Asks as the operator, which uses up its unread notices, and returns the rest of the one line that
// begins with `start`.
fn status_line(start: Str) -> Text {
  lines = send("op", "STATUS\n").lines().filter_map(line => line.strip_prefix(start))
  [rest] = lines else panic("STATUS has {lines.size} lines that begin with {start}")
  rest
}

// The rest of the CAROUSEL line, as in "3 dock=- turn=requested waiting=1,2".
pub fn summary() -> Text { status_line("CAROUSEL ") }

// The rest of a station's line, as in "work red connected todo=1".
pub fn status_of(station: Int) -> Text { status_line("STATION {station} ") }

// ## Setting a scene

// Runs `scenario` on a new server, once the operator has joined.
pub fn with_server(scenario: fn()) { with_program(main.main, scenario) }

// The same, with another function in place of main.
pub fn with_program(program: concurrent fn() -> u8, scenario: fn()) {
  scenarios.run(program, settings: ["--port", "8090"], () => {
    expect send("op", "OPERATOR\n") == "OK\nROTATION 1 dock=- turn=held waiting=-\n"
    scenario()
  })
}

// Runs `scenario` in rotation 1, once all five stations have joined too.
pub fn with_all_stations(scenario: fn()) {
  with_server(() => {
    for station in 1..=5 { _ = send("{station}", "STATION {station}\n") }
    scenario()
  })
}

// Runs `scenario` in rotation 3, with blue at station 1 and red at station 2. Only those two have
// joined. Neither has reported, and the operator has asked for the turn.
pub fn with_two_shirts(scenario: fn()) {
  with_server(() => {
    _ = send("1", "STATION 1\n")
    _ = send("2", "STATION 2\n")
    _ = send("op", "LOAD red\nTURN 1\nLOAD blue\nTURN 2\n")
    _ = send("1", "CLEAR 2\n")
    _ = send("op", "TURN 3\n")
    expect summary() == "3 dock=- turn=requested waiting=1,2"
    _ = receive("1")
    _ = receive("2")
    scenario()
  })
}

// For a scene of with_all_stations. The operator asks for each turn, and each station that is
// waited for sends CLEAR. Returns all that each client was sent, with the operator's first and then
// each station's.
pub fn go_on(from: Int, to: Int) -> List<Text> {
  var told = List<Text>.filled(6, "")
  for rotation in from..to {
    status = send("op", "STATUS\nTURN {rotation}\n")
    told[0].add(status)
    for station in 1..=5 {
      if ["work", "pass"].any(duty => status.contains("STATION {station} {duty} ")) {
        told[station].add(send("{station}", "CLEAR {rotation}\n"))
      }
    }
  }

  told[0].add(receive("op"))
  for station in 1..=5 { told[station].add(receive("{station}")) }
  expect summary().starts_with("{to} ")
  told
}
