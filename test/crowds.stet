// Crowds the built server with connections, under low limits on open files.
import io
import net
import tasks
import ./harness { Client, Setup, join }

// README.md gives this limit.
const files_needed = 256

// Runs `story` on a server with a new folder, under this limit on open files.
fn under_limit<E>(port: net.Port, file_limit: Int, inherited_files: Size = 0, story: fn() fails E) {
  server = harness.start(Setup { port, data: "data", file_limit, inherited_files })
  story() catch _ {
    panic("with {file_limit} files, a client lost its connection")
  }

  harness.kill(server)
  io.remove_tree("data")
}

// Opens this many connections at once, and sends this text on each.
fn crowd(port: net.Port, count: Int, text: Str) -> List<net.Conn> {
  var sockets = List<net.Conn>()
  for _ in 0..count {
    socket = net.connect("127.0.0.1", port) catch _ { continue }  // It was turned away at once.
    _ = Net.write(socket, text)
    sockets.push(socket)
  }

  sockets
}

// Joins as an operator, and turns to rotation 99. The next turn makes the server save its record,
// for which it needs a free file.
fn turn_until_a_save_is_due(port: net.Port) -> Client {
  var operator = join(port, "OPERATOR")
  _ = operator.read_rotation()
  operator.turn(1, 99)
  operator
}

// ## The stories

// Stet's runtime and the shell need some files too, so these limits start at 20.
fn every_lower_limit_is_refused(port: net.Port) {
  reason = "{files_needed} open files"
  for file_limit in 20..files_needed {
    harness.expect_refusal(Setup { port, data: "data", file_limit }, reason)
  }

  harness.expect_refusal(Setup { port, file_limit: files_needed - 1 }, reason)  // without --data
}

fn stations_fit_after_all_the_operators(port: net.Port) {
  var clients = List<Client>()
  for _ in 0..100 { clients.push(join(port, "OPERATOR")) }

  var extra = harness.connect(port)
  extra.send("OPERATOR\n")
  extra.expect_line("ERR taken")
  _ = take extra

  for station in 1..=5 { clients.push(join(port, "STATION {station}")) }
  for edit client in clients { _ = client.read_rotation() }
}

fn turns_go_on_after_a_burst(port: net.Port) {
  var operator = turn_until_a_save_is_due(port)
  _newcomers = crowd(port, 256, "OPERATOR\n")
  _ = tasks.sleep(100ms)
  operator.turn(99, 251)
}

fn turns_go_on_during_a_burst(port: net.Port, newcomers: Int, text: Str, to: Int) {
  var operator = turn_until_a_save_is_due(port)
  _ = tasks.all(() => operator.turn(99, to), () => crowd(port, newcomers, text))
}

fn main() {
  port = harness.free_port()
  every_lower_limit_is_refused(port)

  // The listener works out its room from the limit, so a slip would show just above the lowest.
  for limit in files_needed..=300 {
    under_limit(port, limit, () => stations_fit_after_all_the_operators(port))
  }

  // These bursts have as many newcomers as the server has files.
  under_limit(port, files_needed, () => turns_go_on_after_a_burst(port))
  under_limit(port, files_needed, () => turns_go_on_during_a_burst(port, 256, "", to: 251))

  // These have far more, who stay silent, join or are refused. Inherited files count toward the
  // limit without the listener knowing, so that's where a crowd can take the last free file.
  usual_limit = 1024
  limits = [(files_needed, 0), (files_needed + 1, 0), (usual_limit, 0), (files_needed, 30)]
  for (limit, inherited) in limits {
    for text in ["", "OPERATOR\n", "STATION 1\n", "junk\n"] {
      under_limit(port, limit, inherited, () => {
        turns_go_on_during_a_burst(port, 900, text, to: 1001)
      })
    }
  }
}
