// What happens to a shirt, from the dock and back.
import tasks
import server/scenarios { close, wait }
import ./helpers {
  ask, expect_accepted, go_on, receive, send, status_of, summary, with_all_stations, with_server,
  with_two_shirts,
}

with scenarios

// ## The dock

test "the dock takes one shirt, which is unloaded by name" {
  with_server(() => {
    expect send("op", "UNLOAD red\n") == "ERR not_at_dock\n"
    expect send("op", "LOAD red\nLOAD blue\n")
      == "OK\nROTATION 1 dock=red turn=held waiting=-\nERR occupied\n"
    expect send("op", "STATUS\r\n").starts_with("CAROUSEL 1 dock=red ")
    expect send("op", "UNLOAD blue\nUNLOAD red\n")
      == "ERR not_at_dock\nOK\nROTATION 1 dock=- turn=held waiting=-\n"
    expect summary() == "1 dock=- turn=held waiting=-"
  })
}

test "the operator holds the carousel before using the dock" {
  with_two_shirts(() => {
    expect send("op", "LOAD green\nUNLOAD red\n") == "ERR turn_requested\nERR turn_requested\n"
    _ = send("op", "HOLD\nLOAD green\n")
    _ = send("1", "CLEAR 3\n")
    _ = send("2", "CLEAR 3\n")
    expect summary() == "3 dock=green turn=held waiting=-"
    _ = send("op", "TURN 3\n")
    expect summary() == "4 dock=- turn=held waiting=1,2,3(disconnected)"
  })
}

test "a shirt that passes every station comes back to the dock" {
  with_server(() => {
    _ = send("op", "OFF 1\nOFF 2\nOFF 3\nOFF 4\nOFF 5\nLOAD red\n")
    for rotation in 1..=6 { _ = send("op", "TURN {rotation}\n") }
    expect summary() == "7 dock=red turn=held waiting=-"
  })
}

test "a shirt with no route that isn't unloaded is worked on again" {
  with_server(() => {
    expect_accepted("1", ["STATION 1"])
    expect_accepted("op", ["OFF 2", "OFF 3", "OFF 4", "OFF 5", "LOAD a", "TURN 1"])
    expect_accepted("1", ["CLEAR 2"])
    for rotation in 2..=7 { expect_accepted("op", ["TURN {rotation}"]) }
    expect receive("1").ends_with("ROTATION 8 work a\n")
    expect summary() == "8 dock=- turn=held waiting=1"
  })
}

test "PULL takes off a shirt with the longest route, for a station that's off" {
  with_all_stations(() => {
    route = "5,".repeat(19) + "5"
    expect ask("op", "LOAD a {route},5") == "ERR syntax"
    expect_accepted("op", ["OFF 5", "LOAD a {route}"])
    expect summary() == "1 dock=a turn=held waiting=- todo={route}"
    expect ask("op", "LOAD b 1") == "ERR occupied"
    for line in ["UNLOAD b", "PULL b"] { expect ask("op", line) == "ERR not_at_dock" }
    expect send("op", "PULL a\n") == "OK\nROTATION 1 dock=- turn=held waiting=-\n"
  })
}

// ## Routes

test "print, dry and print again takes two laps, and then every station passes" {
  with_all_stations(() => {
    expect send("op", "LOAD red 1,2,1\n")
      == "OK\nROTATION 1 dock=red turn=held waiting=- todo=1,2,1\n"

    expect ask("op", "UNLOAD red") == "ERR unfinished"

    told = go_on(1, 19)
    expect told[1..].join("").lines().filter(line => line.contains(" work "))
      == ["ROTATION 2 work red", "ROTATION 8 work red", "ROTATION 3 work red"]
    expect told[3].contains("ROTATION 4 pass red\n")
    expect told[0].contains("ROTATION 7 dock=red turn=held waiting=- todo=1\n")
    expect told[2].contains("ROTATION 9 pass red\n")
    expect told[0].contains("ROTATION 13 dock=red turn=held waiting=- todo=done\n")
    expect told[1].contains("ROTATION 14 pass red\n")
    expect send("op", "UNLOAD red\n") == "OK\nROTATION 19 dock=- turn=held waiting=-\n"
  })
}

test "the carousel waits for a station that is to pass, even if it disconnects" {
  with_all_stations(() => {
    expect send("op", "LOAD a 2\nTURN 1\nTURN 2\n")
      .ends_with("ROTATION 2 dock=- turn=requested waiting=1\n")
    expect receive("1") == "ROTATION 2 pass a\n"
    close("1")
    wait(1s)
    expect summary() == "2 dock=- turn=requested waiting=1(disconnected)"
    expect status_of(1) == "pass a disconnected todo=2"
    for line in ["OFF 1", "PULL a"] { expect ask("op", line) == "ERR turn_requested" }

    expect_accepted("1", ["STATION 1", "CLEAR 2"])
    expect receive("2").ends_with("ROTATION 3 work a\n")
  })
}

test "one visit does one step, however often it's reported" {
  with_all_stations(() => {
    expect_accepted("op", ["LOAD a 1,1", "TURN 1"])
    expect_accepted("1", ["CLEAR 2", "CLEAR 2"])
    expect_accepted("op", ["OFF 1", "ON 1"])
    close("1")
    wait(1s)
    expect_accepted("1", ["STATION 1", "CLEAR 2"])
    expect status_of(1) == "clear a connected todo=1"
    expect go_on(2, 8)[1].ends_with("ROTATION 8 work a\n")
  })
}

test "a report from a station that's off does no step, and the shirt waits a lap" {
  with_all_stations(() => {
    expect_accepted("op", ["LOAD b 1,2,3"])
    expect go_on(1, 3)[2].ends_with("ROTATION 3 work b\n")
    expect_accepted("op", ["OFF 2"])
    expect_accepted("2", ["CLEAR 3"])
    expect_accepted("op", ["ON 2"])
    expect status_of(2) == "clear b connected todo=2,3"

    told = go_on(3, 13)
    expect told[3].contains("ROTATION 4 pass b\n")
    expect told[0].contains("ROTATION 7 dock=b turn=held waiting=- todo=2,3\n")
    expect told[1].contains("ROTATION 8 pass b\n")
    expect told[2].contains("ROTATION 9 work b\n")
    expect told[3].contains("ROTATION 10 work b\n")
    expect summary() == "13 dock=b turn=held waiting=- todo=done"
  })
}

test "two shirts with one label each have their own progress" {
  with_all_stations(() => {
    expect_accepted("op", ["LOAD x 1", "TURN 1", "LOAD x 2"])
    _ = go_on(2, 3)
    expect status_of(1) == "pass x connected todo=2"
    expect status_of(2) == "pass x connected todo=done"
    expect_accepted("5", ["SPOIL 3"])  // Its platen is empty, so this spoils nothing.

    told = go_on(3, 8)
    expect told[0].contains("ROTATION 7 dock=x turn=held waiting=5 todo=done\n")
    expect told[0].ends_with("ROTATION 8 dock=x turn=held waiting=1 todo=done\n")
  })
}

// ## Spoiled shirts

test "a spoiled shirt is passed by all, and has to be pulled" {
  with_all_stations(() => {
    expect_accepted("op", ["LOAD c 1,2", "TURN 1", "LOAD d", "TURN 2"])
    expect ask("1", "SPOIL 1") == "ERR stale"
    expect ask("1", "SPOIL 3") == "ERR early"
    expect send("1", "SPOIL 2\n") == "OK\nROTATION 3 work d\n"
    expect receive("2").ends_with("ROTATION 3 pass c\n")
    expect status_of(1) == "work d connected"
    expect status_of(2) == "pass c connected todo=spoiled"

    expect_accepted("1", ["CLEAR 3", "SPOIL 3", "CLEAR 3"])
    expect status_of(1) == "clear d connected todo=spoiled"

    expect go_on(3, 7)[0].ends_with("ROTATION 7 dock=c turn=held waiting=5 todo=spoiled\n")
    expect ask("op", "UNLOAD c") == "ERR spoiled"
    for line in ["UNLOAD d", "PULL d"] { expect ask("op", line) == "ERR not_at_dock" }

    expect_accepted("op", ["PULL c"])
    expect send("op", "LOAD c\n") == "OK\nROTATION 7 dock=c turn=held waiting=5\n"
  })
}

test "a station that's off can spoil its shirt" {
  with_all_stations(() => {
    expect_accepted("op", ["LOAD a 2", "TURN 1", "OFF 1"])
    expect_accepted("1", ["SPOIL 2"])
    expect status_of(1) == "off a connected todo=spoiled"
  })
}

test "a SPOIL that races with the turn spoils its own shirt or none, and never the next" {
  with_all_stations(() => {
    expect_accepted("op", ["LOAD a 2", "TURN 1", "LOAD b 1"])
    _ = go_on(2, 3)
    expect_accepted("op", ["LOAD c 1"])
    expect_accepted("1", ["CLEAR 3"])
    (answer, _, _) = simulate(
      only: [],
      () => tasks.all(
        () => ask("1", "SPOIL 3"),
        () => expect_accepted("2", ["CLEAR 3"]),
        () => expect_accepted("op", ["TURN 3"]),
      ),
    )

    expect answer is "OK" | "ERR stale"
    expect status_of(1) == "work c connected todo=1"
    todo = if answer == "OK" { "spoiled" } else { "done" }
    expect status_of(2) == "pass b connected todo={todo}"
    expect status_of(3) == "pass a connected todo=done"
  })
}
