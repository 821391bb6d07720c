// Kills and restarts the built server on a real folder. The program's path is in PROGRAM, and a
// free port in PORT.
import exec
import io
import net
import settings
import server/listener

fn command(port: net.Port, folder: Str) -> exec.Command {
  program = Env.get("PROGRAM") else panic("PROGRAM isn't set")
  exec.any_program(program, ["--port", "{port}", "--data", folder])
}

// It runs in shop, so that moving that folder leaves its path to its data as it was.
fn start(port: net.Port) -> exec.Child {
  io.make_folders("shop")
  options = exec.Start { output: :pipe, error: :inherit, folder: "shop" }
  :started(server) =
    exec.start(command(port, "data"), options) else panic("the server didn't start")
  if Exec.stream(server, :output)?.next() is none { panic("the server didn't listen") }
  server
}

fn expect_refusal(port: net.Port, folder: Str) {
  ended = exec.run(command(port, folder), timeout: 30s)
  if ended.code() != 1 or ended.error.is_empty() or not ended.unchecked_output.is_empty() {
    panic("a server on {folder} had to exit with 1, say why and not listen")
  }
}

// Reads an OK and the notice that follows it, and returns that notice's rotation.
fn read_rotation(edit client: listener.Connection) -> Int {
  if client.read_line(256) != "OK" { panic("a line was refused") }
  notice = client.read_line(256).utf8_lossy()
  notice.words().get(1)?.to_int() else panic("expected a notice, but got {notice}")
}

// Joins as an operator, checks that the server is in one of these rotations, and turns the empty
// carousel. Returns the rotation that it reaches.
fn operate(port: net.Port, lowest: Int, highest: Int, turns: Int) -> Int {
  socket = net.connect("127.0.0.1", port)
  var client = listener.wrap_outgoing(socket.id(), 30s)
  client.send("OPERATOR\n")
  first = read_rotation(edit client)
  if not (lowest <= first <= highest) { panic("{first} isn't from {lowest} to {highest}") }

  for rotation in first..first + turns {
    client.send("TURN {rotation}\n")
    if read_rotation(edit client) != rotation + 1 { panic("TURN {rotation} wasn't one step") }
  }

  first + turns
}

// Moves this folder aside under a running server, and starts a rival on a copy of its data.
fn replace_folder(port: net.Port, moved: Path) {
  server = start(port)
  _ = operate(port, 1, 1, turns: 98)
  io.rename(moved, "aside")
  io.make_folders("shop/data")
  io.copy_file(
    if io.exists("aside/data") { "aside/data/next-rotation" } else { "aside/next-rotation" },
    "shop/data/next-rotation",
  )

  rival = start(port + 1)
  _ = operate(port + 1, 101, 101, turns: 100)
  saved = io.read("shop/data/next-rotation")
  if (operate(port, 99, 99, turns: 2) catch _ { 100 }) > 100 { panic("the server went on") }
  if exec.wait_for_end(server) is not :exited(1) { panic("the server didn't stop with 1") }
  if io.read("shop/data/next-rotation") != saved { panic("the server wrote to the new folder") }
  _ = exec.stop(rival, :kill, 10s)

  next_run = start(port)
  _ = operate(port, 202, 1201, turns: 0)
  _ = exec.stop(next_run, :kill, 10s)
  io.remove_tree("shop")
  io.remove_tree("aside")
}

fn main() {
  port = settings.port("PORT") else panic("PORT isn't set")
  replace_folder(port, "shop/data")
  replace_folder(port, "shop")

  first_run = start(port)
  _ = operate(port, 1, 1, turns: 2500)
  _ = exec.stop(first_run, :kill, 10s)

  second_run = start(port)
  told = operate(port, 2502, 3501, turns: 0)
  if exec.stop(second_run, :term, 10s) is not :exited(0) { panic("the server didn't stop cleanly") }

  third_run = start(port)
  now = operate(port, told + 1, told + 1000, turns: 0)
  io.save("notes", "an ordinary file")
  for folder in ["shop/data", "notes"] { expect_refusal(port + 1, folder) }
  reached = operate(port, now, now, turns: 1)

  // Without its folder, it has to stop before it has gone further than a restart could skip.
  io.remove_tree("shop")
  _ = operate(port, reached, reached, turns: 1000) catch _ {
    if exec.wait_for_end(third_run) is not :exited(1) { panic("the server didn't stop with 1") }
    return
  }

  panic("the server went on without its record")
}
