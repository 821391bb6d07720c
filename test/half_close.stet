// Has clients of the built server close only their sending side, which a simulated one can't do.
import net
import tasks
import ./harness { Client, Setup }

// Returns the lines that aren't notices, up to the end of the connection, which can't be a reset.
fn read_replies(edit client: Client) -> List<Text> {
  var replies = List<Text>()
  loop {
    line = client.read_line() catch :closed { return replies }
    if not line.starts_with("ROTATION ") { replies.push(line) }
  }
}

// Sends this text in one write, closes the sending side, and returns the replies.
fn exchange(port: net.Port, text: Str) -> List<Text> {
  var client = harness.connect(port)
  socket = client.socket.id()
  (replies, _) = tasks.all(
    () => read_replies(edit client),
    () => {
      _ = Net.write(socket, text)
      Net.shutdown(socket)
    },
  )

  replies
}

fn expect_oks(port: net.Port, text: Str, count: Size, then: [Text] = []) {
  replies = exchange(port, text)
  if replies != List<Text>.filled(count, "OK") + then {
    panic("expected {count} OKs and {then}, but got {replies.size} replies")
  }
}

fn expect_status(port: net.Port, line: Text) {
  status = exchange(port, "OPERATOR\nSTATUS\n")
  if not status.has(line) { panic("expected {line} in {status}") }
}

fn main() {
  port = harness.free_port()
  server = harness.start(Setup { port, data: "data" })

  expect_oks(port, "OPERATOR\n{"HOLD\n".repeat(5000)}OFF 1\n", 5002)
  expect_status(port, "STATION 1 off - disconnected")

  // These lines wait for ten saves, long after the client has closed its side.
  expect_oks(port, "OPERATOR\n{List.filled_by(1000, i => "TURN {i + 1}\n").join("")}", 1001)

  // However many lines come first, the last whole one is run, and one that's cut short isn't.
  for count in [0, 1, 800, 3300, 200_000] {
    expect_oks(port, "OPERATOR\nON 2\n{"HOLD\n".repeat(count)}OFF 2\nON 2", count + 3)
    expect_status(port, "STATION 2 off - disconnected")
  }

  // A refused QUIT doesn't end the lines, and an accepted one does.
  expect_oks(port, "OPERATOR\nON 1\nLOAD a 1\nTURN 1001\n", 4)
  lines = "STATION 1\nQUIT\nSPOIL 1002\nQUIT\n{"STATUS\n".repeat(5000)}"
  expect_oks(port, lines, 1, then: ["ERR unreported", "OK", "OK", "BYE quit"])
  expect_status(port, "STATION 1 off a disconnected todo=spoiled")
  harness.stop(server)
}
