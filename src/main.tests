// The server as a whole: how it starts and stops, and what it does at its limits. The tests of each
// rule are in scenes/, and those that need --data are in record.tests.
import sim
import tasks
import server/scenarios { checkpoint, close, send_sigterm, start, wait, write_bytes }
import ./scenes/helpers {
  last_words, quit, receive, send, status_of, summary, with_program, with_server, with_two_shirts,
}

with scenarios

// ## Starting and stopping

test "a missing, bad or unknown option is explained, and the server exits with 2" {
  (arguments, reason) =
    each(("", "--port"), ("--port 70000", "0 to 65535"), ("--port 8090 --speed 2", "--speed"))
  scenarios.run(main, autostart: false, () => {
    ended = scenarios.run_command(arguments)
    expect ended.exit_code == 2 and ended.stdout == "" and ended.stderr.contains(reason)
  })
}

test "a restarted server is empty in rotation 1, and one TURN moves it one step" {
  with_two_shirts(() => {
    start([])
    expect send("new", "OPERATOR\n") == "OK\nROTATION 1 dock=- turn=held waiting=-\n"
    expect send("new", "TURN 1\n") == "OK\nROTATION 2 dock=- turn=held waiting=-\n"
  })
}

test "a second server on the same port fails, and leaves the first alone" {
  with_two_shirts(() => {
    expect scenarios.run_command("--port 8090").exit_code == 1
    expect summary() == "3 dock=- turn=requested waiting=1,2"
  })
}

test "a shutdown doesn't wait for an idle client" {
  with_server(() => {
    since = checkpoint()
    send_sigterm()
    expect since.exit_codes() == [0]
    expect checkpoint().at - since.at < 1000
    expect receive("op") == "BYE shutdown\n"
  })
}

// ## The listener's limits

// Runs `scenario` on a server with these options, once the operator and station 1 have joined.
fn with_options(options: listener.Options, scenario: fn()) {
  with_program(
    () => {
      run_server(options)
      0
    },
    () => {
      expect send("1", "STATION 1\n").starts_with("OK\n")
      scenario()
    },
  )
}

fn with_one_free_slot(scenario: fn()) {
  with_options(listener.Options { ..talk.listener_options, max_connections: 3 }, scenario)
}

test "a full server turns a newcomer away, and keeps those who have joined" {
  with_one_free_slot(() => {
    _ = send("2", "STATION 2\n")
    wait(each(0s, 8h))
    expect last_words("3", "STATION 3\n") == "BYE full\n"
    expect [1, 2, 3].map(status_of)
      == ["skip - connected", "skip - connected", "skip - disconnected"]

    close("2")
    wait(1s)
    expect send("next", "STATION 3\n") == "OK\nROTATION 1 skip -\n"
  })
}

test "a connection that hasn't joined can't keep a station out of a full server" {
  with_one_free_slot(() => {
    expect send("stranger", each("", "STAT")) == ""
    wait(5s)
    expect send("2", "STATION 2\n") == "OK\nROTATION 1 skip -\n"
    expect last_words("stranger") == "BYE full\n"
  })
}

test "a connection that drips its first line stays, but only until its room is needed" {
  with_one_free_slot(() => {
    for _ in 0..4 {
      wait(50s)
      expect not write_bytes("stranger", " ", 1s).is_closed()
    }

    expect send("2", "STATION 2\n") == "OK\nROTATION 1 skip -\n"
    expect last_words("stranger") == "BYE full\n"
  })
}

test "a station that has quit can join again at once, even if the server was full" {
  with_one_free_slot(() => {
    _ = send("2", "STATION 2\n")
    quit("2")
    expect send("again", "STATION 2\n") == "OK\nROTATION 1 off -\n"

    // The end of the first connection doesn't take the number from the second.
    wait(1m)
    expect status_of(2) == "off - connected"
  })
}

test "a station that's stopped by its memory limit frees its number, and is still waited for" {
  sim.allow_panics(1)
  options = listener.Options { ..talk.listener_options, limits: tasks.Limits { memory: 16 << 10 } }
  with_options(options, () => {
    _ = send("op", "LOAD red\nTURN 1\nTURN 2\n")

    // The replies are held back to be sent together, and they don't fit.
    expect not last_words("1", "STATUS\n".repeat(500)).contains("BYE")
    expect receive("op") == "ROTATION 2 dock=- turn=requested waiting=1(disconnected)\n"
    expect send("spare", "STATION 1\n") == "OK\nROTATION 2 work red\n"
    expect send("spare", "CLEAR 2\n") == "OK\nROTATION 3 skip -\n"
  })
}
