// Tries the built server on real sockets. The program's path is in PROGRAM, and a free port in
// PORT.
import exec
import net
import settings
import server/listener

fn expect_line(edit client: listener.Connection, expected: Str) {
  line = client.read_line(256).utf8_lossy()
  if line != expected { panic("expected {expected}, but got {line}") }
}

fn main() {
  program = Env.get("PROGRAM") else panic("PROGRAM isn't set")
  port = settings.port("PORT") else panic("PORT isn't set")
  command = exec.any_program(program, ["--port", "{port}"])
  :started(server) = exec.start(command, exec.Start { output: :pipe, error: :inherit })
    else panic("the server didn't start")
  if Exec.stream(server, :output)?.next() is none { panic("the server didn't start") }

  socket = net.connect("127.0.0.1", port)
  var operator = listener.wrap_outgoing(socket.id(), 30s)
  operator.send("OPERATOR\n")
  expect_line(edit operator, "OK")
  expect_line(edit operator, "ROTATION 1 dock=- turn=held waiting=-")

  if exec.stop(server, :term, 10s) is not :exited(0) { panic("the server didn't stop cleanly") }
}
