// Runs a shift on the built server, with real sockets, five stations and as many operators as it
// allows. The program's path is in PROGRAM, and a free port in PORT.
import exec
import net
import settings
import tasks
import server/listener

const shirt_count = 5000
const last_rotation = shirt_count + 6  // That's when the last shirt is back at the dock.

// The label is as long as one can be.
fn shirt(number: Int) -> Text { "shirt-{number.zero_pad(26)}" }

fn read_line(edit client: listener.Connection) -> Text { client.read_line(256).utf8_lossy() }

fn expect_line(edit client: listener.Connection, expected: Str) {
  line = read_line(edit client)
  if line != expected { panic("expected {expected}, but got {line}") }
}

fn join(socket: net.Conn, role: Str) -> listener.Connection {
  var client = listener.wrap_outgoing(socket.id(), 30s)
  client.send("{role}\n")
  expect_line(edit client, "OK")
  client
}

// Has to be given every shirt, once, and in the right rotation. It repeats its reports, both at
// once and a rotation late. If those counted, the carousel would leave a slower station behind.
fn run_station(port: net.Port, station: Int) {
  socket = net.connect("127.0.0.1", port)
  var client = join(socket, "STATION {station}")
  for number in 1..=shirt_count {
    rotation = number + station
    var line = ""
    while not line.contains(" work ") { line = read_line(edit client) }
    if line != "ROTATION {rotation} work {shirt(number)}" { panic("station {station} got {line}") }

    client.send("CLEAR {rotation - 1}\n")
    expect_line(edit client, "ERR stale")
    client.send("CLEAR {rotation}\nCLEAR {rotation}\n")
  }

  while not read_line(edit client).contains(" skip ") {}
}

// Has to get every shirt back, in order.
fn run_operator(port: net.Port) {
  socket = net.connect("127.0.0.1", port)
  var client = join(socket, "OPERATOR")
  for rotation in 1..=last_rotation {
    var line = ""
    while not line.starts_with("ROTATION {rotation} ") {
      line = read_line(edit client)
      if line.starts_with("ERR") { panic("the operator got {line}") }
    }

    finished = if rotation > 6 { shirt(rotation - 6) } else { "-" }
    if not line.contains(" dock={finished} ") { panic("expected {finished} in {line}") }
    if rotation > 6 { client.send("UNLOAD {finished}\n") }
    if rotation <= shirt_count { client.send("LOAD {shirt(rotation)}\n") }
    client.send("TURN {rotation}\n")
  }
}

fn main() {
  program = Env.get("PROGRAM") else panic("PROGRAM isn't set")
  port = settings.port("PORT") else panic("PORT isn't set")
  command = exec.any_program(program, ["--port", "{port}"])
  :started(server) = exec.start(command, exec.Start { output: :pipe, error: :inherit })
    else panic("the server didn't start")
  if Exec.stream(server, :output)?.next() is none { panic("the server didn't start") }

  // These operators stop reading once they've joined.
  var onlookers = List<net.Conn>()
  for _ in 0..99 { onlookers.push(net.connect("127.0.0.1", port)) }
  for socket in onlookers { _ = join(socket, "OPERATOR") }

  _ = tasks.map_index(6, place => if place == 0 {
    run_operator(port)
  } else {
    run_station(port, place)
  })

  if exec.stop(server, :term, 10s) is not :exited(0) { panic("the server didn't stop cleanly") }
}
