// carousel --port N [--data DIR]
//
// Simulates a screen-printing carousel for its stations and its operator. README.md has the
// protocol.
must only panic explicitly

import cli
import net
import shared_state
import tasks
import unix { Process }
import server/listener
import ./carousel { Carousel }
import ./record
import ./reserving { reserve_numbers }
import ./sharing { Shared }
import ./shop { Shop }
import ./talk

// The shop only changes when a connection joins, leaves or runs a line, or numbers are reserved.
claim never uses shared_state.change except [sharing.change]
claim never uses sharing.change except [talk.join, talk.leave, talk.run_line, reserve_numbers]

// A function that's listed after `except` is let off whoever calls it. So the claim above says
// which functions change the shop, and this one that the first three are only reached through
// handle_connection, whose claims say when they may be called. Neither follows from the other.
claim never uses sharing.change except [talk.handle_connection, reserve_numbers]

// Each of the shop's changes has one caller.
claim never uses Shop.join except [talk.join]
claim never uses Shop.leave except [talk.leave]
claim never uses Shop.run except [talk.run_line]
claim never uses Shop.set_first_unreserved except [reserve_numbers]

// Once the folder is open, only the task that reserves numbers writes to it.
claim never uses files except [record.open, record.Record.reserve]
claim never uses record.Record.reserve except [reserve_numbers]

// Only Shop.run works the carousel, so its claims cover every use. List a new method here too.
claim never uses Carousel.load except [Shop.run]
claim never uses Carousel.unload except [Shop.run]
claim never uses Carousel.pull except [Shop.run]
claim never uses Carousel.switch except [Shop.run]
claim never uses Carousel.quit except [Shop.run]
claim never uses Carousel.report_clear except [Shop.run]
claim never uses Carousel.report_spoiled except [Shop.run]
claim never uses Carousel.request_turn except [Shop.run]
claim never uses Carousel.withdraw_request except [Shop.run]
claim never uses Carousel.turn_if_ready except [Shop.run]

// With this many, the listener takes 160 connections, which is room for every operator and station.
// The rest are for the newcomers that it's turning away, and for saving the record.
const files_needed = 256

data Flags is cli.Cli {
  port: net.Port,   // where to listen, on this machine
  data: cli.File?,  // a folder that keeps the rotation numbers going across restarts
}

// The exit code is 2 for a bad option, and 1 for any other failure.
fn main() { run_server(talk.listener_options) }

// These options are a parameter so that a test can fill the server with a few connections.
fn run_server(listener_options: listener.Options) {
  flags = cli.read<Flags>("carousel")
  check_file_limit()
  kept = flags.data.map(folder => record.open(folder.path()))
  with Shared = sharing.new(kept?.first_unreserved) {
    // Nobody signs in, so only this machine may connect.
    has_listened = listener.serve(
      "127.0.0.1",
      flags.port,
      listener_options,
      port => Console.line("listening on 127.0.0.1:{port}"),
      connection => talk.handle_connection(edit connection),
      talk.send_goodbye,
      background: () => if kept is some(opened) { reserve_numbers(opened) },
    )
    if not has_listened { tasks.quit(1) }
  }
}

// The runtime has already raised the soft limit as far as it can.
fn check_file_limit() {
  if Process.resource_limit(:files) is :ok(limit, _) and limit < files_needed {
    Log.line("the server needs a limit of at least {files_needed} open files, but has {limit}")
    tasks.quit(1)
  }
}
