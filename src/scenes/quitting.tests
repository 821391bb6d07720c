// How a station signs off with QUIT.
import tasks
import server/scenarios { close, wait }
import ./helpers {
  ask, expect_accepted, go_on, last_words, quit, receive, send, status_of, summary,
  with_all_stations, with_two_shirts,
}

with scenarios

// ## What an accepted QUIT does

test "shirts go past a station that has quit, and the operator is told so" {
  with_all_stations(() => {
    quit("3")
    expect receive("op") == "ROTATION 1 dock=- turn=held waiting=- quit=3\n"
    expect status_of(3) == "off - disconnected"
    expect send("op", "LOAD a 1,4\n")
      == "OK\nROTATION 1 dock=a turn=held waiting=- quit=3 todo=1,4\n"

    expect go_on(1, 4)[0].ends_with("ROTATION 4 dock=- turn=held waiting=- quit=3\n")
    expect send("op", "TURN 4\n") == "OK\nROTATION 5 dock=- turn=held waiting=4 quit=3\n"
    expect receive("4") == "ROTATION 5 work a\n"
    expect go_on(5, 7)[0].ends_with("ROTATION 7 dock=a turn=held waiting=- quit=3 todo=done\n")
  })
}

test "a station is listed until the operator switches it, even if it joins again" {
  with_all_stations(() => {
    quit("4")
    quit("2")
    expect send("again", "STATION 2\n") == "OK\nROTATION 1 off -\n"
    expect receive("op").ends_with("ROTATION 1 dock=- turn=held waiting=- quit=2,4\n")
    expect summary() == "1 dock=- turn=held waiting=- quit=2,4"

    expect send("op", "ON 2\n") == "OK\nROTATION 1 dock=- turn=held waiting=- quit=4\n"
    expect receive("again") == "ROTATION 1 skip -\n"
    expect send("op", "OFF 4\n") == "OK\nROTATION 1 dock=- turn=held waiting=-\n"
    expect status_of(4) == "off - disconnected"
  })
}

test "a shirt whose step is at a station that has quit comes back unfinished" {
  with_all_stations(() => {
    quit("1")
    expect_accepted("op", ["LOAD b 1,2", "TURN 1"])
    told = go_on(2, 7)
    expect told[2].contains("ROTATION 3 pass b\n")
    expect told[0].ends_with("ROTATION 7 dock=b turn=held waiting=- quit=1 todo=1,2\n")
    expect ask("op", "UNLOAD b") == "ERR unfinished"
    expect send("op", "ON 1\nTURN 7\n")
      .ends_with("ROTATION 8 dock=- turn=held waiting=1(disconnected)\n")
    expect send("again", "STATION 1\n") == "OK\nROTATION 8 work b\n"
  })
}

test "a report still stands after its station quits" {
  with_all_stations(() => {
    expect_accepted("op", ["LOAD a 1,1", "TURN 1"])
    expect_accepted("1", ["CLEAR 2"])
    quit("1")
    expect status_of(1) == "off a disconnected todo=1"
    expect_accepted("op", ["ON 1"])
    expect summary() == "2 dock=- turn=held waiting=-"
    expect status_of(1) == "clear a disconnected todo=1"
  })
}

test "QUIT isn't a report, and does no step" {
  with_all_stations(() => {
    expect_accepted("op", ["LOAD a 1", "TURN 1", "OFF 1"])
    quit("1")
    expect status_of(1) == "off a disconnected todo=1"
    expect_accepted("op", ["ON 1"])
    expect status_of(1) == "work a disconnected todo=1"
  })
}

test "a station that's off can quit, and its later lines are discarded" {
  with_all_stations(() => {
    expect_accepted("op", ["LOAD c", "TURN 1", "OFF 1"])
    _ = receive("1")
    expect last_words("1", "QUIT\nSPOIL 2\n") == "OK\nBYE quit\n"
    expect summary() == "2 dock=- turn=held waiting=- quit=1"
    expect status_of(1) == "off c disconnected"
  })
}

test "a station can quit while a pending turn is waiting for another" {
  with_two_shirts(() => {
    expect_accepted("1", ["CLEAR 3"])
    quit("1")
    _ = send("3", "STATION 3\n")
    quit("3")
    expect summary() == "3 dock=- turn=requested waiting=2 quit=1,3"
    expect send("2", "CLEAR 3\n") == "OK\nROTATION 4 work blue\n"
  })
}

// ## When QUIT is refused

test "only a station can quit, and only by saying so" {
  with_all_stations(() => {
    expect ask("op", "QUIT") == "ERR not_allowed"
    for line in ["QUIT 2", "quit"] { expect ask("2", line) == "ERR syntax" }
    close("5")
    wait(1s)
    expect summary() == "1 dock=- turn=held waiting=-"
    expect status_of(2) == "skip - connected"
    expect status_of(5) == "skip - disconnected"
  })
}

test "a station that hasn't reported can't quit, and the carousel waits for it" {
  with_all_stations(() => {
    expect_accepted("op", ["LOAD a", "TURN 1"])
    expect_accepted("1", ["CLEAR 2"])
    expect_accepted("op", ["LOAD b", "TURN 2", "TURN 3"])
    expect ask("op", "OFF 1") == "ERR turn_requested"
    expect ask("1", "QUIT") == "ERR unreported"
    expect_accepted("2", ["CLEAR 3"])
    expect receive("op") == "ROTATION 3 dock=- turn=requested waiting=1\n"

    expect send("1", "CLEAR 3\n") == "OK\nROTATION 4 skip -\n"
    quit("1")
    expect receive("op").ends_with("ROTATION 4 dock=- turn=held waiting=2,3 quit=1\n")
  })
}

test "a station that is to pass can't quit either, whether or not a turn is pending" {
  with_all_stations(() => {
    expect_accepted("op", ["LOAD a 2", "TURN 1"])
    expect send("1", "QUIT\n") == "ROTATION 2 pass a\nERR unreported\n"
    expect_accepted("op", ["TURN 2"])
    expect send("1", "QUIT\n") == "ERR unreported\n"
    close("1")
    expect receive("op") == "ROTATION 2 dock=- turn=requested waiting=1(disconnected)\n"
  })
}

test "the lines after a refused QUIT are run" {
  with_all_stations(() => {
    expect_accepted("op", ["LOAD a 1", "TURN 1"])
    expect ask("1", "QUIT\nSPOIL 2\nQUIT") == "ERR unreported\nOK\nOK\nBYE quit"
    expect summary() == "2 dock=- turn=held waiting=- quit=1"
    expect status_of(1) == "off a disconnected todo=spoiled"
  })
}

test "a report may bring the next shirt at once, and then OFF lets the station quit" {
  with_all_stations(() => {
    expect_accepted("op", ["LOAD a", "TURN 1", "LOAD b 1", "TURN 2"])
    expect send("1", "CLEAR 2\nQUIT\n").ends_with("OK\nROTATION 3 work b\nERR unreported\n")
    expect_accepted("op", ["OFF 1"])
    quit("1")
    expect summary() == "3 dock=- turn=held waiting=2 quit=1"
    expect status_of(1) == "off b disconnected todo=1"
  })
}

test "HOLD doesn't let a station quit, but its report does" {
  load = each("LOAD a", "LOAD a 2")  // Its duty is work, or pass.
  with_all_stations(() => {
    expect_accepted("op", [load, "TURN 1", "TURN 2"])
    expect ask("1", "QUIT") == "ERR unreported"
    expect summary() == "2 dock=- turn=requested waiting=1"
    expect_accepted("op", ["HOLD"])
    expect ask("1", "QUIT") == "ERR unreported"

    expect_accepted("1", ["CLEAR 2"])
    quit("1")
    expect summary() == "2 dock=- turn=held waiting=- quit=1"
  })
}

test "two stations that race to quit can't release a pending turn" {
  with_two_shirts(() => {
    replies = simulate(only: [], () => tasks.map(["1", "2"], name => send(name, "QUIT\n")))
    expect replies == ["ERR unreported\n", "ERR unreported\n"]
    expect summary() == "3 dock=- turn=requested waiting=1,2"
  })
}

test "a QUIT that races with the TURN that brings a shirt either comes first or is refused" {
  with_all_stations(() => {
    expect_accepted("op", ["LOAD a"])
    (answer, _) =
      simulate(only: [], () => tasks.all(() => ask("1", "QUIT"), () => ask("op", "TURN 1")))
    if answer == "OK\nBYE quit" {
      expect summary() == "2 dock=- turn=held waiting=- quit=1"
    } else {
      expect answer == "ERR unreported"
      expect summary() == "2 dock=- turn=held waiting=1"
    }
  })
}
