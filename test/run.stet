// Tries the built server on real sockets. The program's path is in PROGRAM, and a free port in
// PORT.
import exec
import net
import settings

fn main() {
  program = Env.get("PROGRAM") else panic("PROGRAM isn't set")
  port = settings.port("PORT") else panic("PORT isn't set")
  command = exec.any_program(program, ["--port", "{port}"])
  :started(server) = exec.start(command, exec.Start { output: :pipe, error: :inherit })
    else panic("the server didn't start")
  if Exec.stream(server, :output)?.next() is none { panic("the server didn't start") }

  operator = net.connect("127.0.0.1", port)
  operator.add("OPERATOR\n".bytes)
  if (operator.next() else []).utf8_lossy() != "OK\n" { panic("the operator couldn't join") }

  if exec.stop(server, :term, 10s) is not :exited(0) { panic("the server didn't stop cleanly") }
}
