// Crowds the built server with connections, under low limits on open files. The program's path is
// in PROGRAM, and a free port in PORT.
import exec
import io
import net
import settings
import tasks
import server/listener

// README.md gives this limit.
const files_needed = 256

// Runs `scenario` on a server with a new folder, unless its limit is too low. Then it has to
// refuse. The files that it inherits count toward its limit, though the listener doesn't know that.
fn with_server<E>(port: net.Port, files: Int, inherited: Int = 0, scenario: fn() fails E) {
  program = Env.get("PROGRAM") else panic("PROGRAM isn't set")
  leaks = List.filled_by(inherited, i => "{i + 20}</dev/null").join(" ")
  line = "ulimit -n {files} && exec \"$0\" --port {port} --data data {leaks}"
  command = exec.any_program("bash", ["-c", line, "{program}"])
  :started(server) = exec.start(command, exec.Start { output: :pipe, error: :pipe })
    else panic("the server didn't start")
  if Exec.stream(server, :output)?.next() is none {
    said = (Exec.stream(server, :error)?.next() else []).utf8_lossy()
    if files >= files_needed or not said.contains("{files_needed} open files") {
      panic("with {files} files, the server didn't listen, and said {said}")
    }

    if exec.wait_for_end(server) is not :exited(1) { panic("the server didn't exit with 1") }
    return
  }

  if files < files_needed { panic("the server listened with only {files} files") }
  scenario() catch _ { panic("with {files} files, a client lost its connection") }
  _ = exec.stop(server, :kill, 10s)
  io.remove_tree("data")
}

// Returns the reply, without any notices.
fn ask(socket: net.Conn, line: Str) -> Text {
  var client = listener.wrap_outgoing(socket.id(), 30s)
  client.send("{line}\n")
  reply = client.read_line(256).utf8_lossy()
  if reply == "OK" { _ = client.read_line(256) }
  reply
}

fn join(port: net.Port, role: Str) -> net.Conn {
  socket = net.connect("127.0.0.1", port)
  reply = ask(socket, role)
  if reply != "OK" { panic("{role} got {reply}") }
  socket
}

fn turn(operator: net.Conn, from: Int, to: Int) {
  for rotation in from..=to {
    reply = ask(operator, "TURN {rotation}")
    if reply != "OK" { panic("TURN {rotation} got {reply}") }
  }
}

// Opens this many connections at once, and sends this text on each.
fn crowd(port: net.Port, count: Int, text: Str) -> List<net.Conn> {
  var sockets = List<net.Conn>()
  for _ in 0..count {
    socket = net.connect("127.0.0.1", port) catch _ { continue }  // It was turned away at once.
    _ = Net.write(socket, text)
    sockets.push(socket)
  }

  sockets
}

fn turn_after_a_burst(port: net.Port) {
  operator = join(port, "OPERATOR")
  turn(operator, 1, 98)
  _newcomers = crowd(port, 256, "OPERATOR\n")
  _ = tasks.sleep(100ms)
  turn(operator, 99, 250)
}

fn turn_during_a_burst(port: net.Port, count: Int, text: Str, last: Int) {
  operator = join(port, "OPERATOR")
  turn(operator, 1, 98)
  _ = tasks.all(() => crowd(port, count, text), () => turn(operator, 99, last))
}

fn join_stations_last(port: net.Port) {
  var clients = List<net.Conn>()
  loop {
    socket = net.connect("127.0.0.1", port)
    if ask(socket, "OPERATOR") != "OK" { break }
    clients.push(socket)
  }

  if clients.size != 100 { panic("{clients.size} operators joined") }
  for station in 1..=5 { clients.push(join(port, "STATION {station}")) }
}

fn main() {
  port = settings.port("PORT") else panic("PORT isn't set")
  for files in [32, 64, 128, 192, 256] {
    with_server(port, files, () => turn_after_a_burst(port))
    with_server(port, files, () => turn_during_a_burst(port, 256, "", last: 250))
  }

  for files in [64, 128, 160, 256] { with_server(port, files, () => join_stations_last(port)) }

  // Under any limit, a server that listens has room for the stations, and outlasts any crowd.
  for files in 20..=300 by 7 { with_server(port, files, () => join_stations_last(port)) }

  for (files, inherited) in [(200, 0), (255, 0), (256, 0), (257, 0), (1024, 0), (256, 30)] {
    for text in ["", "OPERATOR\n", "STATION 1\n", "junk\n"] {
      with_server(port, files, inherited, () => turn_during_a_burst(port, 900, text, last: 1000))
    }
  }
}
