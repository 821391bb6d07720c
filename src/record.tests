// These tests run the real main with --data, on a simulated disk.
import server/scenarios { checkpoint, write_bytes }
import ./main

with scenarios

fn with_data(scenario: fn()) {
  scenarios.run(main.main, settings: ["--port", "8090", "--data", "shop/data"], scenario)
}

// Sends text on the named connection, which stays open, and returns what arrives within a second.
fn send(connection: Str, text: Str) -> Text {
  write_bytes(connection, text, 1s).bytes().utf8_lossy()
}

// Runs another server, which has to say why it can't use the folder, and never listen.
fn expect_refusal(folder: Str, reason: Str) {
  ended = scenarios.run_command("--port 8091 --data {folder}")
  expect ended.exit_code == 1 and ended.stdout == ""
  expect ended.stderr.contains(reason)
}

test "a second server can't have the folder, and leaves the first alone" {
  with_data(() => {
    expect send("op", "OPERATOR\n") == "OK\nROTATION 1 dock=- turn=held waiting=-\n"
    expect_refusal("shop/data", "another server is using")
    expect send("op", "TURN 1\n") == "OK\nROTATION 2 dock=- turn=held waiting=-\n"
  })
}

test "an ordinary file can't be the folder" {
  scenarios.run(main.main, autostart: false, files: [("notes", "keep this")], () => {
    expect_refusal(each("notes", "notes/data"), "notes")
    expect scenarios.read_file("notes") == "keep this"
  })
}
