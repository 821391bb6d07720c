// How the scripts start the built server and talk to it. Each script runs in an empty folder, with
// the program's path in PROGRAM and a free port in PORT.
import exec
import net
import settings
import server/listener

const patience = 30s

pub fn free_port() -> net.Port { settings.port("PORT") else panic("PORT isn't set") }

// ## The server

pub data Setup {
  port: net.Port,
  data: Text? = none,  // the folder for --data
}

fn Setup.command(self) -> exec.Command {
  program = Env.get("PROGRAM") else panic("PROGRAM isn't set")
  var arguments: List<Text> = ["--port", "{@port}"]
  if @data is some(folder) { arguments += ["--data", folder] }
  exec.any_program(program, arguments)
}

// Returns once the server is listening. It's killed if the Child is dropped.
pub fn start(setup: Setup) -> exec.Child {
  options = exec.Start { output: :pipe, error: :inherit }
  :started(server) = exec.start(setup.command(), options) else panic("the server didn't start")
  if Exec.stream(server, :output)?.next() is none { panic("the server didn't listen") }
  server
}

pub fn stop(server: exec.Child) {
  if exec.stop(server, :term, 10s) is not :exited(0) { panic("the server didn't stop cleanly") }
}

// ## Its clients

pub type Client { pub socket: net.Conn, connection: listener.Connection }

pub fn connect(port: net.Port) -> Client {
  socket = net.connect("127.0.0.1", port)
  connection = listener.wrap_outgoing(socket.id(), patience)
  Client { socket, connection }
}

// The client's first notice is left for it to read.
pub fn join(port: net.Port, role: Str) -> Client {
  var client = connect(port)
  client.send("{role}\n")
  client.expect_line("OK")
  client
}

// The text goes out when the client next waits to read.
pub fn Client.send(edit self, text: Str) { @connection.send(text) }

// Fails with :closed once the server has closed the connection.
pub fn Client.read_line(edit self) -> Text { @connection.read_line(256).utf8_lossy() }

pub fn Client.expect_line(edit self, expected: Str) {
  line = @read_line()
  if line != expected { panic("expected {expected}, but got {line}") }
}
