// These tests run the real main with --data, on a simulated disk.
import server/scenarios { checkpoint, kill, power_loss, send_sigterm, start, write_bytes }
import ./main

with scenarios

fn with_data(scenario: fn()) {
  scenarios.run(main.main, settings: ["--port", "8090", "--data", "shop/data"], scenario)
}

// Sends text on the named connection, which stays open, and returns what arrives within a second.
fn send(connection: Str, text: Str) -> Text {
  write_bytes(connection, text, 1s).bytes().utf8_lossy()
}

// Runs another server, which has to say why it can't use the folder, and never listen.
fn expect_refusal(folder: Str, reason: Str) {
  ended = scenarios.run_command("--port 8091 --data {folder}")
  expect ended.exit_code == 1 and ended.stdout == ""
  expect ended.stderr.contains(reason)
}

test "a second server can't have the folder, and leaves the first alone" {
  with_data(() => {
    expect send("op", "OPERATOR\n") == "OK\nROTATION 1 dock=- turn=held waiting=-\n"
    expect_refusal("shop/data", "another server is using")
    expect send("op", "TURN 1\n") == "OK\nROTATION 2 dock=- turn=held waiting=-\n"
  })
}

test "an ordinary file can't be the folder" {
  scenarios.run(main.main, autostart: false, files: [("notes", "keep this")], () => {
    expect_refusal(each("notes", "notes/data"), "notes")
    expect scenarios.read_file("notes") == "keep this"
  })
}

// Joins as an operator, and returns the rotation that a server which has just started is in.
fn join_fresh_run(connection: Str) -> Int {
  reply = send(connection, "OPERATOR\n")
  rotation = reply.trim_prefix("OK\nROTATION ").cut(' ').0.to_int() else panic("got {reply}")
  expect reply == "OK\nROTATION {rotation} dock=- turn=held waiting=-\n"
  rotation
}

test "a report from before a restart is stale" {
  with_data(() => {
    expect join_fresh_run("op") == 1
    _ = send("op", "LOAD red\nOFF 5\nTURN 1\n")
    expect send("one", "STATION 1\nCLEAR 2\n").ends_with("OK\nROTATION 2 clear red\n")
    kill()
    start([])

    first = join_fresh_run("op-2")
    expect send("op-2", "STATUS\n").contains("STATION 5 skip - disconnected\n")
    _ = send("op-2", "LOAD blue\nTURN {first}\nTURN {first + 1}\n")
    expect send("one-2", "STATION 1\nCLEAR 2\n")
      == "OK\nROTATION {first + 1} work blue\nERR stale\n"
    expect send("op-2", "") == "ROTATION {first + 1} dock=- turn=requested waiting=1\n"
    expect 3 <= first <= 1002
  })
}

// ## However a run ends

// Sends a TURN for each of these rotations, and returns the last rotation that the operator is
// told.
fn turn(connection: Str, from: Int, count: Int) -> Int {
  arrived = send(connection, List.filled_by(count, i => "TURN {from + i}\n").join(""))
  notices = arrived.lines().filter_map(line => line.strip_prefix("ROTATION "))
  notices.filter_map(notice => notice.cut(' ').0.to_int()).max() else from
}

// Checks a run that has just started against the last rotation that a client was told before it,
// and returns its first. The clients' names begin with `name`.
fn expect_to_follow(name: Str, told: Int) -> Int {
  first = join_fresh_run(name)
  expect told < first <= told + 1000
  expect send("{name}-one", "STATION 1\nCLEAR {told}\n").ends_with("ERR stale\n")
  first
}

type Ending = killed | power_cut | stopped
type Turns = Int where 0 <= it <= 250
type Runs = List<(Turns, Ending)> where it.size <= 5

fn restart_after(ending: Ending) {
  match ending {
    :killed => kill()
    :power_cut => power_loss()
    :stopped => send_sigterm()
  }

  start([])
}

test "each run starts above all that was told before, by at most 1,000" (runs: Runs) {
  with_data(() => {
    var first = join_fresh_run("op-0")
    for at, (turns, ending) in runs {
      expect turn("op-{at}", first, turns) == first + turns
      restart_after(ending)
      first = expect_to_follow("op-{at + 1}", first + turns)
    }
  })
}

test "no number comes again after a crash or a disk fault in the middle of a run" {
  with_data(() => {
    first = join_fresh_run("op")
    told = simulate(() => turn("op", first, 250))
    restart_after(:power_cut)
    _ = expect_to_follow("next", told)
  })
}
