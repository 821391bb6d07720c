// Runs three shifts on the built server, with real sockets, five stations and as many operators as
// it allows. The program's path is in PROGRAM, and a free port in PORT.
import exec
import net
import settings
import tasks
import server/listener

const shirt_count = 5000
const last_rotation = shirt_count + 6  // That's when the last shirt is back at the dock.

// The label is as long as one can be.
fn shirt(number: Int) -> Text { "shirt-{number.zero_pad(26)}" }

fn read_line(edit client: listener.Connection) -> Text { client.read_line(256).utf8_lossy() }

fn expect_line(edit client: listener.Connection, expected: Str) {
  line = read_line(edit client)
  if line != expected { panic("expected {expected}, but got {line}") }
}

fn join(socket: net.Conn, role: Str) -> listener.Connection {
  var client = listener.wrap_outgoing(socket.id(), 30s)
  client.send("{role}\n")
  expect_line(edit client, "OK")
  client
}

// Has to be given every shirt, once, and in the right rotation. It repeats its reports, both at
// once and a rotation late. If those counted, the carousel would leave a slower station behind.
fn run_station(port: net.Port, station: Int) {
  socket = net.connect("127.0.0.1", port)
  var client = join(socket, "STATION {station}")
  for number in 1..=shirt_count {
    rotation = number + station
    var line = ""
    while not line.contains(" work ") { line = read_line(edit client) }
    if line != "ROTATION {rotation} work {shirt(number)}" { panic("station {station} got {line}") }

    client.send("CLEAR {rotation - 1}\n")
    expect_line(edit client, "ERR stale")
    client.send("CLEAR {rotation}\nCLEAR {rotation}\n")
  }

  while not read_line(edit client).contains(" skip ") {}
}

// Returns the operator's first notice for this rotation.
fn read_notice(edit client: listener.Connection, rotation: Int) -> Text {
  loop {
    line = read_line(edit client)
    if line.starts_with("ERR") { panic("the operator got {line}") }
    if line.starts_with("ROTATION {rotation} ") { return line }
  }
}

// Has to get every shirt back, in order.
fn run_operator(port: net.Port) {
  socket = net.connect("127.0.0.1", port)
  var client = join(socket, "OPERATOR")
  for rotation in 1..=last_rotation {
    line = read_notice(edit client, rotation)
    finished = if rotation > 6 { shirt(rotation - 6) } else { "-" }
    if not line.contains(" dock={finished} ") { panic("expected {finished} in {line}") }
    if rotation > 6 { client.send("UNLOAD {finished}\n") }
    if rotation <= shirt_count { client.send("LOAD {shirt(rotation)}\n") }
    client.send("TURN {rotation}\n")
  }
}

// ## A shift with routes

const longest_route = "1,2,1,3,4,5,5,2,3,4,1,5,3,3,4,2,5,1,2,4"
const routed_turns = 6000

// A station worked on this shirt, or the operator took it off.
data Event { rotation: Int, label: Text, action: Text }

// Station 4 misprints each shirt whose number ends in 7.
fn run_routed_station(port: net.Port, station: Int) -> List<Event> {
  socket = net.connect("127.0.0.1", port)
  var client = join(socket, "STATION {station}"), events = List<Event>()
  loop {
    line = read_line(edit client)
    if line == "OK" { continue }
    ["ROTATION", number, duty, label] =
      line.words().list() else panic("station {station} got {line}")
    rotation = number.to_int() else panic("station {station} got {line}")
    if rotation > routed_turns { return events }

    if duty == "work" { events.push(Event { rotation, label, action: "{station}" }) }
    keyword = if duty == "work" and station == 4 and label.ends_with("7") {
      "SPOIL"
    } else {
      "CLEAR"
    }

    if duty is "work" | "pass" { client.send("{keyword} {rotation}\n") }
  }
}

// Keeps the carousel full, and goes only by what it's shown at the dock.
fn run_routed_operator(port: net.Port) -> List<Event> {
  socket = net.connect("127.0.0.1", port)
  var client = join(socket, "OPERATOR"), events = List<Event>()
  for rotation in 1..=routed_turns {
    line = read_notice(edit client, rotation)
    label = (line.cut_text(" dock=").1 else panic("no dock in {line}")).cut(' ').0
    is_leaving = line.ends_with(" todo=done") or line.ends_with(" todo=spoiled")
    if is_leaving {
      action = if line.ends_with(" todo=done") { "UNLOAD" } else { "PULL" }
      client.send("{action} {label}\n")
      events.push(Event { rotation, label, action })
    }

    if is_leaving or label == "-" { client.send("LOAD {shirt(rotation)} {longest_route}\n") }
    client.send("TURN {rotation}\n")
  }

  _ = read_notice(edit client, routed_turns + 1)
  events
}

// Each shirt that came off had its whole route and no more, or nothing after its misprint.
fn check_histories(events: [Event]) {
  var histories = Map<Text, List<Text>>()
  for event in events.sorted_by(event => event.rotation) {
    histories.get_or_insert(event.label, []).push(event.action)
  }

  var left_on = 0
  for label, actions in histories {
    history = actions.join(",")
    expected = if label.ends_with("7") { "1,2,1,3,4,PULL" } else { "{longest_route},UNLOAD" }
    if not expected.starts_with(history) { panic("{label} had {history}") }
    if history != expected { left_on += 1 }
  }

  // The route takes nine laps, so each platen has a new shirt at least every 54 turns.
  if left_on > 6 or histories.size < routed_turns / 54 * 6 {
    panic("{left_on} of {histories.size} shirts never came off")
  }
}

// ## A shift in which stations keep quitting

fn expect_close(edit client: listener.Connection) {
  line = read_line(edit client) catch :closed { return }
  panic("expected the connection to close, but got {line}")
}

// Joins again as soon as it has read each BYE, before it has even closed that connection. If one of
// the reports after its QUIT were run, it would get another reply.
fn keep_quitting(port: net.Port, station: Int) {
  var socket = net.connect("127.0.0.1", port)
  var client = join(socket, "STATION {station}")
  expect_line(edit client, "ROTATION 1 skip -")
  for _ in 0..200 {
    client.send("QUIT\n{"SPOIL 1\n".repeat(2000)}")
    expect_line(edit client, "OK")
    expect_line(edit client, "BYE quit")

    next_socket = net.connect("127.0.0.1", port)
    next_client = join(next_socket, "STATION {station}")
    expect_close(edit client)

    client = next_client
    socket = next_socket
    expect_line(edit client, "ROTATION 1 off -")
  }
}

// Makes the operator's notice as long as it can be with all five stations listed.
fn check_all_have_quit(port: net.Port) {
  socket = net.connect("127.0.0.1", port)
  var client = join(socket, "OPERATOR")
  expect_line(edit client, "ROTATION 1 dock=- turn=held waiting=- quit=1,2,3,4,5")
  client.send("LOAD {shirt(1)} {longest_route}\n")
  expect_line(edit client, "OK")
  expect_line(
    edit client,
    "ROTATION 1 dock={shirt(1)} turn=held waiting=- quit=1,2,3,4,5 todo={longest_route}",
  )
}

// Runs `shift` on a server of its own.
fn with_server<E>(port: net.Port, shift: fn() fails E) {
  program = Env.get("PROGRAM") else panic("PROGRAM isn't set")
  command = exec.any_program(program, ["--port", "{port}"])
  :started(server) = exec.start(command, exec.Start { output: :pipe, error: :inherit })
    else panic("the server didn't start")
  if Exec.stream(server, :output)?.next() is none { panic("the server didn't start") }

  // These operators stop reading once they've joined.
  var onlookers = List<net.Conn>()
  for _ in 0..99 { onlookers.push(net.connect("127.0.0.1", port)) }
  for socket in onlookers { _ = join(socket, "OPERATOR") }

  shift()
  if exec.stop(server, :term, 10s) is not :exited(0) { panic("the server didn't stop cleanly") }
}

fn main() {
  port = settings.port("PORT") else panic("PORT isn't set")
  with_server(port, () => {
    _ = tasks.map_index(6, place => if place == 0 {
      run_operator(port)
    } else {
      run_station(port, place)
    })
  })

  with_server(port, () => {
    events = tasks.map_index(6, place => if place == 0 {
      run_routed_operator(port)
    } else {
      run_routed_station(port, place)
    })

    check_histories(events.flat_map(seen => seen))
  })

  with_server(port, () => {
    _ = tasks.map([1, 2, 3, 4, 5], station => keep_quitting(port, station))
    check_all_have_quit(port)
  })
}
