// How the scripts start the built server and talk to it. Each script runs in an empty folder, with
// the program's path in PROGRAM and a free port in PORT.
import exec
import net
import settings
import server/listener

const patience = 30s

pub fn free_port() -> net.Port { settings.port("PORT") else panic("PORT isn't set") }

// ## The server

pub data Setup {
  port: net.Port,
  data: Text? = none,  // the folder for --data
  working_folder: Path? = none,
  file_limit: Int? = none,    // its soft and hard limits on open files
  inherited_files: Size = 0,  // how many files it finds open, under a file_limit
}

fn Setup.command(self) -> exec.Command {
  program = Env.get("PROGRAM") else panic("PROGRAM isn't set")
  var arguments: List<Text> = ["--port", "{@port}"]
  if @data is some(folder) { arguments += ["--data", folder] }
  limit = @file_limit else return exec.any_program(program, arguments)

  leaks = List.filled_by(@inherited_files, i => "{i + 20}</dev/null").join(" ")
  line = "ulimit -n {limit} && exec \"$0\" \"$@\" {leaks}"
  exec.any_program("bash", ["-c", line, "{program}"] + arguments)
}

// Returns once the server is listening. It's killed if the Child is dropped.
pub fn start(setup: Setup) -> exec.Child {
  options = exec.Start { output: :pipe, error: :inherit, folder: setup.working_folder }
  :started(server) = exec.start(setup.command(), options) else panic("the server didn't start")
  if Exec.stream(server, :output)?.next() is none { panic("the server didn't listen") }
  server
}

pub fn stop(server: exec.Child) {
  if exec.stop(server, :term, 10s) is not :exited(0) { panic("the server didn't stop cleanly") }
}

pub fn kill(server: exec.Child) { _ = exec.stop(server, :kill, 10s) }

// Waits for a server that has to stop by itself, with 1.
pub fn expect_failure(server: exec.Child) {
  if exec.wait_for_end(server) is not :exited(1) { panic("the server didn't stop with 1") }
}

// Runs a server that has to give this reason and exit with 1, without listening.
pub fn expect_refusal(setup: Setup, reason: Str) {
  ended = exec.run(setup.command(), exec.Start { folder: setup.working_folder }, patience)
  said = ended.error.utf8_lossy()
  if ended.code() != 1 or not said.contains(reason) or not ended.unchecked_output.is_empty() {
    panic("expected a refusal for {reason}, but the server ended with {ended.code()}: {said}")
  }
}

// ## Its clients

pub type Client { pub socket: net.Conn, connection: listener.Connection }

pub fn connect(port: net.Port) -> Client {
  socket = net.connect("127.0.0.1", port)
  connection = listener.wrap_outgoing(socket.id(), patience)
  Client { socket, connection }
}

// The client's first notice is left for it to read.
pub fn join(port: net.Port, role: Str) -> Client {
  var client = connect(port)
  client.send("{role}\n")
  client.expect_line("OK")
  client
}

// The text goes out when the client next waits to read.
pub fn Client.send(edit self, text: Str) { @connection.send(text) }

// Fails with :closed once the server has closed the connection.
pub fn Client.read_line(edit self) -> Text { @connection.read_line(256).utf8_lossy() }

pub fn Client.expect_line(edit self, expected: Str) {
  line = @read_line()
  if line != expected { panic("expected {expected}, but got {line}") }
}

// The next line has to be a notice.
pub fn Client.read_rotation(edit self) -> Int {
  notice = @read_line()
  notice.strip_prefix("ROTATION ")?.cut(' ').0.to_int() else panic("{notice} isn't a notice")
}

// Has an operator who has read all of its notices turn an empty carousel, a step at a time.
pub fn Client.turn(edit self, from: Int, to: Int) {
  for rotation in from..to {
    @send("TURN {rotation}\n")
    @expect_line("OK")
    if @read_rotation() != rotation + 1 { panic("TURN {rotation} wasn't one step") }
  }
}
