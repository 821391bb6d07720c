// Runs three shifts on the built server, with five stations and as many operators as it allows: one
// with plain shirts, one with routes and misprints, and one in which stations keep quitting.
import net
import tasks
import ./harness { Client, Setup, join }

// The label is as long as one can be.
fn shirt(number: Int) -> Text { "shirt-{number.zero_pad(26)}" }

// Returns the operator's first notice for this rotation.
fn read_notice(edit client: Client, rotation: Int) -> Text {
  loop {
    line = client.read_line()
    if line.starts_with("ERR") { panic("the operator got {line}") }
    if line.starts_with("ROTATION {rotation} ") { return line }
  }
}

// ## A shift with plain shirts

const shirt_count = 5000
const last_rotation = shirt_count + 6  // That's when the last shirt is back at the dock.

// Has to be given every shirt, once, and in the right rotation. It repeats its reports, both at
// once and a rotation late. If those counted, the carousel would leave a slower station behind.
fn run_station(port: net.Port, station: Int) {
  var client = join(port, "STATION {station}")
  for number in 1..=shirt_count {
    rotation = number + station
    var line = ""
    while not line.contains(" work ") { line = client.read_line() }
    if line != "ROTATION {rotation} work {shirt(number)}" { panic("station {station} got {line}") }

    client.send("CLEAR {rotation - 1}\n")
    client.expect_line("ERR stale")
    client.send("CLEAR {rotation}\nCLEAR {rotation}\n")
  }

  while not client.read_line().contains(" skip ") {}
}

// Has to get every shirt back, in order.
fn run_operator(port: net.Port) {
  var client = join(port, "OPERATOR")
  for rotation in 1..=last_rotation {
    line = read_notice(edit client, rotation)
    finished = if rotation > 6 { shirt(rotation - 6) } else { "-" }
    if not line.contains(" dock={finished} ") { panic("expected {finished} in {line}") }
    if rotation > 6 { client.send("UNLOAD {finished}\n") }
    if rotation <= shirt_count { client.send("LOAD {shirt(rotation)}\n") }
    client.send("TURN {rotation}\n")
  }
}

fn plain_shift(port: net.Port) {
  _ = tasks.map_index(6, place => if place == 0 {
    run_operator(port)
  } else {
    run_station(port, place)
  })
}

// ## A shift with routes

const longest_route = "1,2,1,3,4,5,5,2,3,4,1,5,3,3,4,2,5,1,2,4"
const routed_turns = 6000

// A station worked on this shirt, or the operator took it off.
data Event { rotation: Int, label: Text, action: Text }

// Station 4 misprints each shirt whose number ends in 7.
fn run_routed_station(port: net.Port, station: Int) -> List<Event> {
  var client = join(port, "STATION {station}"), events = List<Event>()
  loop {
    line = client.read_line()
    if line == "OK" { continue }
    ["ROTATION", number, duty, label] =
      line.words().list() else panic("station {station} got {line}")
    rotation = number.to_int() else panic("station {station} got {line}")
    if rotation > routed_turns { return events }

    if duty == "work" { events.push(Event { rotation, label, action: "{station}" }) }
    keyword = if duty == "work" and station == 4 and label.ends_with("7") {
      "SPOIL"
    } else {
      "CLEAR"
    }

    if duty is "work" | "pass" { client.send("{keyword} {rotation}\n") }
  }
}

// Keeps the carousel full, and goes only by what it's shown at the dock.
fn run_routed_operator(port: net.Port) -> List<Event> {
  var client = join(port, "OPERATOR"), events = List<Event>()
  for rotation in 1..=routed_turns {
    line = read_notice(edit client, rotation)
    label = (line.cut_text(" dock=").1 else panic("no dock in {line}")).cut(' ').0
    is_leaving = line.ends_with(" todo=done") or line.ends_with(" todo=spoiled")
    if is_leaving {
      action = if line.ends_with(" todo=done") { "UNLOAD" } else { "PULL" }
      client.send("{action} {label}\n")
      events.push(Event { rotation, label, action })
    }

    if is_leaving or label == "-" { client.send("LOAD {shirt(rotation)} {longest_route}\n") }
    client.send("TURN {rotation}\n")
  }

  _ = read_notice(edit client, routed_turns + 1)
  events
}

// Each shirt that came off had its whole route and no more, or nothing after its misprint.
fn check_histories(events: [Event]) {
  var histories = Map<Text, List<Text>>()
  for event in events.sorted_by(event => event.rotation) {
    histories.get_or_insert(event.label, []).push(event.action)
  }

  var left_on = 0
  for label, actions in histories {
    history = actions.join(",")
    expected = if label.ends_with("7") { "1,2,1,3,4,PULL" } else { "{longest_route},UNLOAD" }
    if not expected.starts_with(history) { panic("{label} had {history}") }
    if history != expected { left_on += 1 }
  }

  // The route takes nine laps, so each platen has a new shirt at least every 54 turns.
  if left_on > 6 or histories.size < routed_turns / 54 * 6 {
    panic("{left_on} of {histories.size} shirts never came off")
  }
}

fn routed_shift(port: net.Port) {
  events = tasks.map_index(6, place => if place == 0 {
    run_routed_operator(port)
  } else {
    run_routed_station(port, place)
  })

  check_histories(events.flat_map(seen => seen))
}

// ## A shift in which stations keep quitting

fn expect_close(edit client: Client) {
  line = client.read_line() catch :closed { return }
  panic("expected the connection to close, but got {line}")
}

// Joins again as soon as it has read each BYE, before it has even closed that connection. If one of
// the reports after its QUIT were run, it would get another reply.
fn keep_quitting(port: net.Port, station: Int) {
  var client = join(port, "STATION {station}")
  client.expect_line("ROTATION 1 skip -")
  for _ in 0..200 {
    client.send("QUIT\n{"SPOIL 1\n".repeat(2000)}")
    client.expect_line("OK")
    client.expect_line("BYE quit")

    next_client = join(port, "STATION {station}")
    expect_close(edit client)

    client = next_client
    client.expect_line("ROTATION 1 off -")
  }
}

// Makes the operator's notice as long as it can be with all five stations listed.
fn check_all_have_quit(port: net.Port) {
  var client = join(port, "OPERATOR")
  client.expect_line("ROTATION 1 dock=- turn=held waiting=- quit=1,2,3,4,5")
  client.send("LOAD {shirt(1)} {longest_route}\n")
  client.expect_line("OK")
  client.expect_line(
    "ROTATION 1 dock={shirt(1)} turn=held waiting=- quit=1,2,3,4,5 todo={longest_route}"
  )
}

fn quitting_shift(port: net.Port) {
  _ = tasks.map([1, 2, 3, 4, 5], station => keep_quitting(port, station))
  check_all_have_quit(port)
}

// ## Running the shifts

// Each shift has a server of its own, on which 99 operators join and then stop reading.
fn run_shift<E>(shift: fn(net.Port) fails E) {
  port = harness.free_port()
  server = harness.start(Setup { port })
  var onlookers = List<Client>()
  for _ in 0..99 { onlookers.push(join(port, "OPERATOR")) }

  shift(port)
  harness.stop(server)
}

fn main() {
  run_shift(plain_shift)
  run_shift(routed_shift)
  run_shift(quitting_shift)
}
