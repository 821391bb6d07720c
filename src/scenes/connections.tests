// Who may join, which lines they may send, and when they are dropped.
import tasks
import server/scenarios { close, wait, write_bytes }
import ./helpers {
  ask, expect_accepted, last_words, receive, send, status_of, summary, with_server, with_two_shirts,
}

with scenarios

// ## Joining

test "a connection that doesn't say who it is gets closed" {
  with_server(() => {
    reply = write_bytes("stranger", "LOAD red\nOPERATOR\n", 1s)
    expect reply.bytes() == "ERR syntax\n"
    expect reply.is_closed()
  })
}

test "a connection that speaks HTTP is closed with nothing sent" {
  with_server(() => { expect last_words("stranger", "GET / HTTP/1.1\r\n") == "" })
}

test "a first line may have 256 bytes, and no more" {
  with_server(() => {
    expect last_words("stranger", "OPERATOR".pad_end(257) + "\n") == "BYE too_long\n"
    expect_accepted("other", ["OPERATOR".pad_end(256)])
  })
}

test "a station has one connection at a time" {
  with_server(() => {
    replies = simulate(only: [], () => tasks.map_index(3, i => send("rival-{i}", "STATION 2\n")))
    expect replies.count(reply => reply == "ERR taken\n") == 2
    expect status_of(2) == "skip - connected" and status_of(1) == "skip - disconnected"

    winner = replies.find_where(reply => reply.starts_with("OK\n")) else panic("nobody joined")
    close("rival-{winner}")
    wait(1s)
    expect status_of(2) == "skip - disconnected"
    expect send("next", "STATION 2\n").starts_with("OK\n")
  })
}

test "a disconnect that races with two reconnections leaves the number with at most one" {
  with_two_shirts(() => {
    replies = simulate(only: [], () => tasks.map_index(3, i => if i == 0 {
      close("2")
      ""
    } else {
      send("rival-{i}", "STATION 2\n")
    }))

    winners = replies.count(reply => reply == "OK\nROTATION 3 work red\n")
    expect winners <= 1
    expect replies.count(reply => reply == "ERR taken\n") == 2 - winners
    awaited = if winners == 1 { "2" } else { "2(disconnected)" }
    expect summary() == "3 dock=- turn=requested waiting=1,{awaited}"
  })
}

test "a hundred operators can join, and they don't keep a station out" {
  with_server(() => {
    for i in 1..100 { expect send("op-{i}", "OPERATOR\n").starts_with("OK\n") }
    expect send("extra", "OPERATOR\n") == "ERR taken\n"
    expect send("1", "STATION 1\n").starts_with("OK\n")
    close("op-1")
    wait(1s)
    expect send("next", "OPERATOR\n").starts_with("OK\n")
    expect send("last", "OPERATOR\n") == "ERR taken\n"
  })
}

// ## Lines

test "a typo is refused, and a line that's too long ends the connection" {
  with_server(() => {
    expect send("op", "LAOD red\n\n") == "ERR syntax\nERR syntax\n"
    reply = write_bytes("op", "LOAD {"x".repeat(300)}\n", 1s)
    expect reply.bytes() == "BYE too_long\n"
    expect reply.is_closed()
  })
}

test "extra spaces and tabs are accepted, and so are leading zeros, except in a route" {
  with_server(() => {
    expect_accepted("other", ["  OPERATOR  ", "LOAD   red   1,2", "TURN\t001", "OFF 03"])
    expect_accepted("1", ["STATION 01", "CLEAR 0002"])
    expect status_of(1) == "clear red connected todo=2"
    expect status_of(3) == "off - disconnected"
    expect ask("other", "LOAD b 01") == "ERR syntax"
  })
}

test "a second role, or a label that isn't text, is refused like a typo" {
  with_server(() => {
    for line in ["OPERATOR", "STATION 1"] { expect ask("op", line) == "ERR syntax" }
    expect write_bytes("op", concat(["LOAD ", [0xFF], "\n"]), 1s).bytes() == "ERR syntax\n"
    expect_accepted("op", ["HOLD"])
  })
}

test "neither role can use the other's commands" {
  with_server(() => {
    _ = send("1", "STATION 1\n")
    expect send(
      "1",
      "{each("LOAD red", "UNLOAD red", "PULL a", "TURN 1", "HOLD", "ON 1", "OFF 2")}\n",
    ) == "ERR not_allowed\n"
    expect send("op", "{each("CLEAR", "SPOIL")} 1\n") == "ERR not_allowed\n"
  })
}

test "syntax comes before not_allowed, then turn_requested, and then the dock's own reasons" {
  with_server(() => {
    expect_accepted("1", ["STATION 1"])
    expect_accepted("op", ["LOAD a", "TURN 1", "LOAD b", "TURN 2"])
    for line in ["LOAD c", "UNLOAD c"] { expect ask("op", line) == "ERR turn_requested" }
    expect ask("op", "LOAD c 6") == "ERR syntax"
    expect ask("op", "CLEAR 1") == "ERR not_allowed"
    expect ask("1", "LOAD c 6") == "ERR syntax"
    for line in ["LOAD c", "TURN 1"] { expect ask("1", line) == "ERR not_allowed" }

    expect_accepted("op", ["HOLD"])
    expect ask("op", "LOAD c") == "ERR occupied"
    expect ask("op", "UNLOAD c") == "ERR not_at_dock"
  })
}

// ## Dropping connections

// For a scenario of with_two_shirts in which the server has just dropped station 2. The operator is
// told, the carousel still waits for it, and another connection can take over its work.
fn expect_two_is_replaceable() {
  expect receive("op") == "ROTATION 3 dock=- turn=requested waiting=1,2(disconnected)\n"
  _ = send("1", "CLEAR 3\n")
  expect summary() == "3 dock=- turn=requested waiting=2(disconnected)"
  expect send("spare", "STATION 2\n") == "OK\nROTATION 3 work red\n"
  expect send("spare", "CLEAR 3\n") == "OK\nROTATION 4 work blue\n"
}

test "a connection that never joins is dropped after 60 s, and takes no number" {
  with_server(() => {
    expect send("stranger", each("", "STATION 1")) == ""
    wait(57s)
    expect status_of(1) == "skip - disconnected"
    expect receive("stranger") == ""

    wait(2s)
    expect last_words("stranger") == "BYE idle\n"
    expect send("1", "STATION 1\n") == "OK\nROTATION 1 skip -\n"
  })
}

test "a quiet station stays connected, but not one that stops in the middle of a line" {
  with_server(() => {
    _ = send("1", "STATION 1\n")
    _ = send("2", "STATION 2\nSTAT")
    wait(8h)
    expect status_of(1) == "skip - connected" and status_of(2) == "skip - disconnected"
    expect receive("2") == "BYE idle\n"
  })
}

test "a station that stops reading is dropped after 60 s, which frees its number" {
  with_two_shirts(() => {
    // These notices are more than the 64 KB that a simulated connection holds.
    _ = send("op", "HOLD\n{"OFF 2\nON 2\n".repeat(2000)}TURN 3\n")
    wait(58s)
    expect last_words("rival", "STATION 2\n") == "ERR taken\n"
    expect status_of(2) == "work red connected"

    wait(4s)
    expect_two_is_replaceable()
    expect not last_words("2", "CLEAR 4\n").contains("OK")
    expect summary() == "4 dock=- turn=held waiting=2,3(disconnected)"
  })
}

test "a station that stops in the middle of a line is dropped after 60 s, whatever it's sent" {
  with_two_shirts(() => {
    expect send("2", "CLEAR 3") == ""
    for _ in 0..3 {
      wait(19s)
      _ = send("op", "HOLD\nOFF 2\nON 2\nTURN 3\n")
    }

    expect status_of(2) == "work red connected"
    wait(3s)
    expect_two_is_replaceable()
    expect last_words("2").ends_with("BYE idle\n")
  })
}

test "a line may have 256 bytes, and a station that sends more is dropped" {
  ending = each("\n", "\r\n")
  with_two_shirts(() => {
    expect send("2", "CLEAR 2".pad_end(256) + ending) == "ERR stale\n"
    expect last_words("2", "CLEAR 3".pad_end(257) + ending) == "BYE too_long\n"
    expect_two_is_replaceable()
  })
}
