// Restarts the built server on a real folder, and takes that folder away from it.
import exec
import io
import net
import ./harness { Setup }

const record_path = "shop/data/next-rotation"

// It runs in shop, so that moving that folder leaves its path to its data as it was.
fn start(port: net.Port) -> exec.Child {
  io.make_folders("shop")
  harness.start(Setup { port, data: "data", working_folder: "shop" })
}

// Joins as an operator, checks that the server is in one of these rotations, and turns the empty
// carousel. Returns the rotation that it reaches.
fn operate(port: net.Port, lowest: Int, highest: Int, turns: Int) -> Int {
  var operator = harness.join(port, "OPERATOR")
  first = operator.read_rotation()
  if not (lowest <= first <= highest) { panic("{first} isn't from {lowest} to {highest}") }

  operator.turn(first, first + turns)
  first + turns
}

// Starts a server on a folder that an earlier run has used, which puts it in rotation 101.
fn start_second_run(port: net.Port) -> exec.Child {
  first_run = start(port)
  _ = operate(port, 1, 1, turns: 0)
  harness.stop(first_run)
  start(port)
}

// ## The stories
// Each begins with no folder, and leaves none.

fn numbers_go_on_after_a_kill_or_a_stop(port: net.Port) {
  first_run = start(port)
  _ = operate(port, 1, 1, turns: 2500)
  harness.kill(first_run)

  second_run = start(port)
  told = operate(port, 2502, 3501, turns: 0)
  harness.stop(second_run)

  third_run = start(port)
  _ = operate(port, told + 1, told + 1000, turns: 1)
  harness.kill(third_run)
  io.remove_tree("shop")
}

fn a_folder_in_use_or_a_file_is_refused(port: net.Port) {
  server = start_second_run(port)
  _ = operate(port, 101, 101, turns: 0)
  io.save("shop/notes", "an ordinary file")
  harness.expect_refusal(Setup { port: port + 1, data: "shop/data" }, "another server is using")
  harness.expect_refusal(Setup { port: port + 1, data: "shop/notes" }, "shop/notes")

  _ = operate(port, 101, 101, turns: 1)
  harness.kill(server)
  io.remove_tree("shop")
}

// It has to stop before it has gone further than a restart could skip.
fn a_removed_folder_stops_the_server(port: net.Port) {
  server = start_second_run(port)
  _ = operate(port, 101, 101, turns: 1)
  io.remove_tree("shop")
  _ = operate(port, 102, 102, turns: 1000) catch _ { return harness.expect_failure(server) }
  panic("the server went on without its record")
}

// Moves this folder aside under a running server, and starts a rival on a copy of its data.
fn a_replaced_folder_is_left_to_the_rival(port: net.Port, moved: Path) {
  server = start(port)
  _ = operate(port, 1, 1, turns: 98)
  io.rename(moved, "aside")
  io.make_folders("shop/data")
  io.copy_file(
    if io.exists("aside/data") { "aside/data/next-rotation" } else { "aside/next-rotation" },
    record_path,
  )

  rival = start(port + 1)
  _ = operate(port + 1, 101, 101, turns: 100)
  saved = io.read(record_path)
  if (operate(port, 99, 99, turns: 2) catch _ { 100 }) > 100 { panic("the server went on") }
  harness.expect_failure(server)
  if io.read(record_path) != saved { panic("the server wrote to the new folder") }
  harness.kill(rival)

  next_run = start(port)
  _ = operate(port, 202, 1201, turns: 0)
  harness.kill(next_run)
  io.remove_tree("shop")
  io.remove_tree("aside")
}

fn main() {
  port = harness.free_port()
  numbers_go_on_after_a_kill_or_a_stop(port)
  a_folder_in_use_or_a_file_is_refused(port)
  a_removed_folder_stops_the_server(port)
  a_replaced_folder_is_left_to_the_rival(port, moved: "shop/data")
  a_replaced_folder_is_left_to_the_rival(port, moved: "shop")
}
