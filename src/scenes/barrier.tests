// When the carousel turns, and when it waits.
import tasks
import server/scenarios { close, wait }
import ./helpers {
  expect_accepted, receive, send, status_of, summary, with_server, with_two_shirts,
}

with scenarios

// ## Reports

test "the carousel turns on the last report, and skips the stations with no shirt" {
  with_two_shirts(() => {
    _ = send("1", "CLEAR 3\nCLEAR 3\n")
    expect summary() == "3 dock=- turn=requested waiting=2"
    _ = send("2", "CLEAR 3\n")
    _ = receive("op")
    expect send("op", "STATUS\n") == """
      CAROUSEL 4 dock=- turn=held waiting=2,3(disconnected)
      STATION 1 skip - connected
      STATION 2 work blue connected
      STATION 3 work red disconnected
      STATION 4 skip - disconnected
      STATION 5 skip - disconnected
      OK

      """
  })
}

test "a late or an early report is discarded" {
  with_two_shirts(() => {
    expect send("2", "CLEAR 2\nCLEAR 4\n") == "ERR stale\nERR early\n"
    _ = send("1", "CLEAR 3\n")
    expect summary() == "3 dock=- turn=requested waiting=2"

    expect send("2", "CLEAR 3\nCLEAR 3\n").ends_with("ERR stale\n")
    expect summary() == "4 dock=- turn=held waiting=2,3(disconnected)"
  })
}

test "reports and requests that race, each sent twice, turn the carousel once" {
  with_two_shirts(() => {
    _ = simulate(
      only: [],
      () => tasks.all(
        () => send("1", "CLEAR 3\nCLEAR 3\n"),
        () => send("2", "CLEAR 3\nCLEAR 3\n"),
        () => send("op", "HOLD\nTURN 3\nTURN 3\n"),
        () => send("other", "OPERATOR\nTURN 3\nTURN 3\n"),
      ),
    )
    expect summary() == "4 dock=- turn=held waiting=2,3(disconnected)"
  })
}

// ## Disconnects

test "the carousel waits for a station that disconnects, until it comes back and reports" {
  with_two_shirts(() => {
    _ = send("1", "CLEAR 3\n")
    _ = send("2", "CLEAR 3")  // Without its newline, this could be the start of CLEAR 30.
    close("1")
    close("2")
    wait(1h)
    expect summary() == "3 dock=- turn=requested waiting=2(disconnected)"

    _ = send("2", "STATION 2\n")
    expect summary() == "3 dock=- turn=requested waiting=2"
    _ = send("2", "CLEAR 3\n")
    expect summary().starts_with("4 ")
  })
}

test "a disconnect that races with the other reports never turns the carousel" {
  with_two_shirts(() => {
    _ = simulate(
      only: [],
      () => tasks.all(
        () => send("1", "CLEAR 3\n"),
        () => {
          _ = send("2", "CLEAR 2\n")
          close("2")
        },
        () => send("3", "STATION 3\nCLEAR 3\n"),
      ),
    )
    wait(1s)
    expect summary() == "3 dock=- turn=requested waiting=2(disconnected)"
  })
}

test "a request to turn stands after the operator who made it disconnects" {
  with_server(() => {
    expect_accepted("1", ["STATION 1"])
    expect_accepted("other", ["OPERATOR", "LOAD a", "TURN 1", "TURN 2"])
    close("other")
    _ = receive("op")
    expect_accepted("1", ["CLEAR 2"])
    expect receive("op") == "ROTATION 3 dock=- turn=held waiting=2(disconnected)\n"
  })
}

// ## Switching stations on and off

test "OFF is refused for a station that a pending turn is waiting for" {
  with_server(() => {
    _ = send("1", "STATION 1\n")
    _ = send("op", "LOAD red\nTURN 1\nTURN 2\n")
    expect receive("1").ends_with("ROTATION 2 work red\n")
    expect send("op", "OFF 1\n") == "ERR turn_requested\n"
    expect receive("1") == ""
    expect send("op", "STATUS\n")
      .starts_with("CAROUSEL 2 dock=- turn=requested waiting=1\nSTATION 1 work red connected\n")
    expect send("op", "OFF 4\n") == "OK\n"
    expect summary() == "2 dock=- turn=requested waiting=1"

    // It makes no difference whether the station is connected. The operator has to hold the turn.
    close("1")
    expect receive("op") == "ROTATION 2 dock=- turn=requested waiting=1(disconnected)\n"
    expect send("op", "OFF 1\n") == "ERR turn_requested\n"
    expect send("1", "STATION 1\n") == "OK\nROTATION 2 work red\n"
    _ = receive("op")
    expect send("op", "HOLD\n") == "OK\nROTATION 2 dock=- turn=held waiting=1\n"
    expect send("op", "OFF 1\n") == "OK\nROTATION 2 dock=- turn=held waiting=-\n"
    expect receive("1") == "ROTATION 2 off red\n"
    expect send("op", "TURN 2\n") == "OK\nROTATION 3 dock=- turn=held waiting=2(disconnected)\n"

    // A station that has reported may be switched off.
    for line in ["ON 1", "LOAD blue", "OFF 2"] { expect send("op", "{line}\n").starts_with("OK\n") }

    expect send("op", "TURN 3\n") == "OK\nROTATION 4 dock=- turn=held waiting=1,3(disconnected)\n"
    _ = send("op", "TURN 4\n")
    _ = send("1", "CLEAR 4\n")
    _ = receive("op")
    expect send("op", "OFF 1\nOFF 3\n") == "OK\nERR turn_requested\n"
    expect send("1", "OFF 3\n") == "ROTATION 4 off blue\nERR not_allowed\n"
    expect summary() == "4 dock=- turn=requested waiting=3(disconnected)"
  })
}

test "the operator gets past a dead station with HOLD, OFF and a new TURN" {
  with_two_shirts(() => {
    close("2")
    _ = send("1", "CLEAR 3\n")
    _ = send("op", "HOLD\nOFF 2\n")
    expect summary() == "3 dock=- turn=held waiting=-"
    _ = send("op", "TURN 3\n")
    expect summary() == "4 dock=- turn=held waiting=3(disconnected)"
    expect status_of(2) == "off blue disconnected"
  })
}

test "a station that's switched back on is needed at once, unless it has reported" {
  with_two_shirts(() => {
    _ = send("op", "HOLD\nOFF 2\nTURN 3\n")
    expect summary() == "3 dock=- turn=requested waiting=1"
    _ = send("op", "ON 2\n")
    expect summary() == "3 dock=- turn=requested waiting=1,2"

    _ = send("op", "HOLD\nOFF 2\nTURN 3\n")
    expect send("2", "CLEAR 3\n").ends_with("ROTATION 3 off red\nOK\n")
    _ = send("op", "ON 2\n")
    expect summary() == "3 dock=- turn=requested waiting=1"
  })
}

test "an OFF that races with another operator's TURN either comes first or is refused" {
  with_two_shirts(() => {
    _ = send("other", "OPERATOR\nHOLD\n")
    (answer, _, _) = simulate(
      only: [],
      () => tasks.all(
        () => send("op", "OFF 2\n"),
        () => send("other", "TURN 3\n"),
        () => send("1", "CLEAR 3\n"),
      ),
    )

    // If the OFF was accepted, it came before the TURN.
    if answer.contains("OK\n") {
      expect summary() == "4 dock=- turn=held waiting=3(disconnected)"
    } else {
      expect answer.contains("ERR turn_requested\n")
      expect summary() == "3 dock=- turn=requested waiting=2"
    }
  })
}
