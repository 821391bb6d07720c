// Has clients of the built server close only their sending side, which a simulated one can't do.
// The program's path is in PROGRAM, and a free port in PORT.
import exec
import net
import settings
import tasks
import server/listener

// Sends this text in one write, closes the sending side, and reads to the end, which can't be a
// reset. Returns the lines that aren't notices.
fn exchange(port: net.Port, text: Str) -> List<Text> {
  socket = net.connect("127.0.0.1", port)
  (_, replies) = tasks.all(
    () => {
      _ = Net.write(socket, text)
      Net.shutdown(socket)
    },
    () => read_replies(socket),
  )

  replies
}

fn read_replies(socket: net.Conn) -> List<Text> {
  var client = listener.wrap_outgoing(socket.id(), 30s), replies = List<Text>()
  loop {
    line = client.read_line(256).utf8_lossy() catch :closed { return replies }
    if not line.starts_with("ROTATION ") { replies.push(line) }
  }
}

fn expect_oks(port: net.Port, text: Str, count: Size, then: [Text] = []) {
  replies = exchange(port, text)
  if replies != List<Text>.filled(count, "OK") + then {
    panic("expected {count} OKs and {then}, but got {replies.size} replies")
  }
}

fn expect_status(port: net.Port, line: Text) {
  status = exchange(port, "OPERATOR\nSTATUS\n")
  if not status.has(line) { panic("expected {line} in {status}") }
}

fn main() {
  port = settings.port("PORT") else panic("PORT isn't set")
  program = Env.get("PROGRAM") else panic("PROGRAM isn't set")
  command = exec.any_program(program, ["--port", "{port}", "--data", "data"])
  :started(server) = exec.start(command, exec.Start { output: :pipe, error: :inherit })
    else panic("the server didn't start")
  if Exec.stream(server, :output)?.next() is none { panic("the server didn't listen") }

  expect_oks(port, "OPERATOR\n{"HOLD\n".repeat(5000)}OFF 1\n", 5002)
  expect_status(port, "STATION 1 off - disconnected")

  // These lines wait for ten saves, long after the client has closed its side.
  expect_oks(port, "OPERATOR\n{List.filled_by(1000, i => "TURN {i + 1}\n").join("")}", 1001)

  // However many lines come first, the last whole one is run, and one that's cut short isn't.
  for count in [0, 1, 800, 3300, 200_000] {
    expect_oks(port, "OPERATOR\nON 2\n{"HOLD\n".repeat(count)}OFF 2\nON 2", count + 3)
    expect_status(port, "STATION 2 off - disconnected")
  }

  // A refused QUIT doesn't end the lines, and an accepted one does.
  expect_oks(port, "OPERATOR\nON 1\nLOAD a 1\nTURN 1001\n", 4)
  lines = "STATION 1\nQUIT\nSPOIL 1002\nQUIT\n{"STATUS\n".repeat(5000)}"
  expect_oks(port, lines, 1, then: ["ERR unreported", "OK", "OK", "BYE quit"])
  expect_status(port, "STATION 1 off a disconnected todo=spoiled")
  if exec.stop(server, :term, 10s) is not :exited(0) { panic("the server didn't stop cleanly") }
}
