// These tests run the real main with --data, on a simulated disk.
import file_details
import io
import tasks
import server/scenarios { checkpoint, kill, power_loss, send_sigterm, set_disk_fault, start, wait }
import ./main
import ./scenes/helpers { ask, receive, send }

with scenarios

fn with_data(scenario: fn()) {
  scenarios.run(main.main, settings: ["--port", "8090", "--data", "shop/data"], scenario)
}

// Runs another server, which has to say why it can't use the folder, and never listen.
fn expect_refusal(folder: Str, reason: Str) {
  ended = scenarios.run_command("--port 8091 --data {folder}")
  expect ended.exit_code == 1 and ended.stdout == ""
  expect ended.stderr != "" and ended.stderr.contains(reason)
}

test "a second server can't have the folder, and leaves the first alone" {
  with_data(() => {
    expect send("op", "OPERATOR\n") == "OK\nROTATION 1 dock=- turn=held waiting=-\n"
    expect_refusal("shop/data", "another server is using")
    expect send("op", "TURN 1\n") == "OK\nROTATION 2 dock=- turn=held waiting=-\n"
  })
}

test "an ordinary file can't be the folder" {
  scenarios.run(main.main, autostart: false, files: [("notes", "keep this")], () => {
    expect_refusal(each("notes", "notes/data"), "notes")
    expect scenarios.read_file("notes") == "keep this"
  })
}

// Joins as an operator, and returns the rotation that a server which has just started is in.
fn join_fresh_run(connection: Str) -> Int {
  reply = send(connection, "OPERATOR\n")
  rotation = reply.trim_prefix("OK\nROTATION ").cut(' ').0.to_int() else panic("got {reply}")
  expect reply == "OK\nROTATION {rotation} dock=- turn=held waiting=-\n"
  rotation
}

test "a report from before a restart is stale" {
  with_data(() => {
    expect join_fresh_run("op") == 1
    _ = send("op", "LOAD red\nOFF 5\nTURN 1\n")
    expect send("1", "STATION 1\nCLEAR 2\n").ends_with("OK\nROTATION 2 clear red\n")
    kill()
    start([])

    first = join_fresh_run("op-again")
    expect send("op-again", "STATUS\n").contains("STATION 5 skip - disconnected\n")
    _ = send("op-again", "LOAD blue\nTURN {first}\nTURN {first + 1}\n")
    expect send("1-again", "STATION 1\nCLEAR 2\n")
      == "OK\nROTATION {first + 1} work blue\nERR stale\n"
    expect receive("op-again") == "ROTATION {first + 1} dock=- turn=requested waiting=1\n"
    expect 3 <= first <= 1002
  })
}

test "a restart forgets who has quit" {
  with_data(() => {
    expect send("1", "STATION 1\nQUIT\n") == "OK\nROTATION 1 skip -\nOK\nBYE quit\n"
    restart_after(:stopped)
    first = join_fresh_run("op")
    expect send("1-again", "STATION 1\n") == "OK\nROTATION {first} skip -\n"
  })
}

// ## However a run ends

// Sends a TURN for each of these rotations, and returns the last rotation that the operator is
// told.
fn turn(connection: Str, from: Int, count: Int) -> Int {
  arrived = send(connection, List.filled_by(count, i => "TURN {from + i}\n").join(""))
  notices = arrived.lines().filter_map(line => line.strip_prefix("ROTATION "))
  notices.filter_map(notice => notice.cut(' ').0.to_int()).max() else from
}

// Checks a run that has just started against the last rotation that a client was told before it,
// and returns its first. The clients' names begin with `name`.
fn expect_to_follow(name: Str, told: Int) -> Int {
  first = join_fresh_run(name)
  expect told < first <= told + 1000
  expect send("{name}-station", "STATION 1\nCLEAR {told}\n").ends_with("ERR stale\n")
  first
}

type Ending = killed | power_cut | stopped
type Turns = Int where 0 <= it <= 250
type Runs = List<(Turns, Ending)> where it.size <= 5

fn restart_after(ending: Ending) {
  match ending {
    :killed => kill()
    :power_cut => power_loss()
    :stopped => send_sigterm()
  }

  start([])
}

test "each run starts above all that was told before, by at most 1,000" (runs: Runs) {
  with_data(() => {
    var first = join_fresh_run("op-0")
    for at, (turns, ending) in runs {
      expect turn("op-{at}", first, turns) == first + turns
      restart_after(ending)
      first = expect_to_follow("op-{at + 1}", first + turns)
    }
  })
}

test "no number comes again after a crash or a disk fault in the middle of a run" {
  with_data(() => {
    first = join_fresh_run("op")
    told = simulate(() => turn("op", first, 250))
    restart_after(:power_cut)
    _ = expect_to_follow("next", told)
  })
}

test "operators who race to turn never get ahead of a slow disk" {
  with_data(() => {
    for i in 0..3 { _ = join_fresh_run("op-{i}") }
    set_disk_fault(:slow(20ms))
    told = simulate(only: [], () => tasks.map_index(3, i => turn("op-{i}", 1, 210)))
    expect turn("op-0", 211, 1) == 212
    restart_after(:power_cut)
    _ = expect_to_follow("next", max(told.max() else 1, 212))
  })
}

test "a client that joins is told nothing until the run's first number is saved" {
  with_data(() => {
    send_sigterm()
    set_disk_fault(:slow(2s))
    start([])
    expect send("op", "OPERATOR\n") == ""
    wait(20s)
    expect receive("op") == "OK\nROTATION 101 dock=- turn=held waiting=-\n"
  })
}

test "a later save doesn't delay newcomers, who may have the files that it needs" {
  with_data(() => {
    told = turn("op", join_fresh_run("op"), 98)
    set_disk_fault(:slow(5s))
    expect turn("op", told, 1) == 100
    expect send("stranger", "junk\n") == "ERR syntax\n"
    expect send("1", "STATION 1\nCLEAR 100\n") == "OK\nROTATION 100 skip -\n"
    wait(20s)
    expect receive("1") == "OK\n"
  })
}

test "a shutdown in the middle of a save is clean" {
  with_data(() => {
    told = turn("op", join_fresh_run("op"), 98)
    set_disk_fault(:slow(1s))
    expect turn("op", told, 1) == 100
    since = checkpoint()
    send_sigterm()
    expect since.exit_codes() == [0]

    set_disk_fault(:ok)
    start([])
    _ = expect_to_follow("next", 100)
  })
}

// ## When the folder is replaced

const record_path = "shop/data/next-rotation"

fn move(from: Path, to: Path) {
  scenarios.main_host()
    .run_function(() => io.rename(from, to, durable: false) catch e { panic("{e}") })
}

fn make_link(path: Path, to: Path) {
  scenarios.main_host()
    .run_function(() => file_details.make_symlink(to, path) catch e { panic("{e}") })
}

fn read_record() -> Text {
  scenarios.read_file(record_path) else panic("there's no record")
}

// Starts another server on the folder, for the connection with this name.
fn start_rival(connection: Str) -> scenarios.HostProcess {
  rival = scenarios.start_command("--port 7000 --data shop/data")
  wait(1s)
  scenarios.connect_to(connection, 7000)
  rival
}

// Turns to the end of what the server has reserved, where it has to stop. That resets the
// connection, which loses unread notices, so the last two turns are asked for by themselves.
fn expect_to_stop_below(first_unreserved: Int, from: Int) {
  since = checkpoint()
  last = first_unreserved - 2
  expect turn("op", from, last - from) == last
  expect turn("op", last, 2) < first_unreserved
  expect since.exit_codes() == [1] and since.was_logged("moved or replaced")
}

test "a server whose folder was replaced stops, and leaves the new one to its rival" {
  with_data(() => {
    expect join_fresh_run("op") == 1
    copied = read_record()
    move("shop/data", "shop/aside")
    scenarios.write_file(record_path, copied)
    rival = start_rival("rival")
    expect turn("rival", join_fresh_run("rival"), 100) == 201

    saved = read_record()
    expect_to_stop_below(101, from: 1)
    expect read_record() == saved

    rival.signal(:kill)
    start([])
    _ = expect_to_follow("next", 201)
  })
}

test "a folder that is back in place by the next save doesn't count as moved" {
  with_data(() => {
    expect join_fresh_run("op") == 1
    move("shop/data", "shop/aside")
    expect turn("op", 1, 49) == 50
    move("shop/aside", "shop/data")
    for rotation in 50..=249 { expect ask("op", "TURN {rotation}") == "OK" }
  })
}

test "a folder counts as moved even if a link to it is left at its old name" {
  with_data(() => {
    expect join_fresh_run("op") == 1
    move("shop/data", "shop/aside")
    expect turn("op", 1, 49) == 50
    make_link("shop/data", to: "aside")
    expect_to_stop_below(101, from: 50)
  })
}

type Moved = folder | parent
type Successor = nothing | copy_of_it | rival

test "whenever its folder is taken away, a server writes nothing there and keeps to its numbers" (
  turns: Turns,
  moved: Moved,
  successor: Successor,
) {
  with_data(() => {
    reached = turn("op", join_fresh_run("op"), turns)
    copied = read_record()
    first_unreserved = decode(copied) else panic("the record is damaged")
    move(if moved is :folder { "shop/data" } else { "shop" }, "aside")
    if successor is not :nothing { scenarios.write_file(record_path, copied) }
    if successor is :rival {
      _ = start_rival("rival")
      expect turn("rival", join_fresh_run("rival"), 150) == first_unreserved + 150
    }

    saved = scenarios.read_file(record_path)
    expect_to_stop_below(first_unreserved, from: reached)
    expect scenarios.read_file(record_path) == saved
  })
}

test "a server whose folder is replaced in the middle of a save doesn't use those numbers" {
  delay = each(0s, 1500ms)  // The save is then syncing the record, or the folder.
  with_data(() => {
    told = turn("op", join_fresh_run("op"), 98)
    copied = read_record()
    set_disk_fault(:slow(2s))
    since = checkpoint()
    expect send("op", "TURN {told}\n").starts_with("OK\nROTATION 100 ")
    wait(delay + 600ms)
    move("shop/data", "aside")
    scenarios.write_file(record_path, copied)
    _ = send("op", "TURN 100\n")
    wait(10s)
    expect not receive("op").contains("ROTATION 101")
    expect since.exit_codes() == [1] and read_record() == copied
  })
}

// ## When the record can't be kept

test "a server that can't save its record stops, and its numbers don't come again" {
  with_data(() => {
    first = join_fresh_run("op")
    since = checkpoint()
    set_disk_fault(each(:full, :error))
    told = turn("op", first, 1000)
    expect since.exit_codes() == [1] and since.was_logged("the record can't be saved")

    set_disk_fault(:ok)
    start([])
    _ = expect_to_follow("next", told)
  })
}

test "a server doesn't listen if it can't write to the folder" {
  with_data(() => {
    _ = join_fresh_run("op")
    send_sigterm()
    set_disk_fault(each(:full, :error))
    expect_refusal(each("shop/data", "new"), "")
  })
}

test "a server doesn't listen if its record is damaged, and leaves it as it is" {
  damaged = each("", "101\n", "1 {encode(101).trim_prefix("101 ")}", "junk".repeat(100))
  scenarios.run(main.main, autostart: false, files: [("data/next-rotation", damaged)], () => {
    expect_refusal("data", "data/next-rotation")
    expect scenarios.read_file("data/next-rotation") == damaged
  })
}

test "a record that can't be read isn't taken for a new folder" {
  scenarios.run(main.main, autostart: false, files: [("data/next-rotation/inside", "")], () => {
    expect_refusal("data", "data/next-rotation")
  })
}

test "the record may be a link to another file in the folder" {
  scenarios.run(main.main, autostart: false, files: [("data/kept", encode(500))], () => {
    make_link("data/next-rotation", to: "kept")
    start(["--port", "8090", "--data", "data"])
    expect join_fresh_run("op") == 500
    expect scenarios.read_file("data/kept") == encode(600)
  })
}

test "a record that's a link out of the folder, or to nothing, is refused" {
  scenarios.run(main.main, autostart: false, files: [("kept", encode(500))], () => {
    scenarios.write_file("data/other", "")  // This makes the folder.
    make_link("data/next-rotation", to: if each(true, false) { "../kept" } else { "missing" })
    expect_refusal("data", "data/")
    expect scenarios.read_file("kept") == encode(500)
  })
}

// Folders that are in use have to open in later versions.
expect decode("101 5470607c\n") == 101

test "a record reads back, but not if it's cut short, added to or has a wrong byte" (
  first_unreserved: Rotation,
  wrong: u8,
) {
  whole = encode(first_unreserved).into_bytes()
  expect decode(whole) == first_unreserved
  expect decode(whole + [wrong]) is none
  for at, byte in whole {
    expect decode(whole[..at]) is none
    if byte != wrong {
      expect decode(concat([whole[..at], [wrong], whole[at + 1..]])) is none
    }
  }
}

test "servers that fail to listen use up no numbers" {
  with_data(() => {
    for _ in 0..3 {
      expect scenarios.run_command("--port 8090 --data other").exit_code == 1
    }

    start(["--port", "8090", "--data", "other"])
    expect join_fresh_run("op") == 1
  })
}
