// carousel --port N
//
// Simulates a screen-printing carousel for its stations and its operator. README.md has the
// protocol.
must only panic explicitly

import cli
import net
import tasks
import server/listener
import ./shop { Shared, Shop }
import ./talk

// The shop only changes through these functions, so nothing gets round their claims.
claim never uses Shop.join except [talk.join]
claim never uses Shop.leave except [talk.leave]
claim never uses Shop.run except [talk.run_line]
claim never uses talk.change except [talk.handle_connection]

data Options is cli.Cli {
  port: net.Port,  // where to listen, on this machine
}

// The exit code is 2 for a bad option, and 1 for any other failure.
fn main() { run_server(talk.options) }

// The limits are a parameter so that a test can fill the server with a few connections.
fn run_server(limits: listener.Options) {
  options = cli.read<Options>("carousel")
  with Shared = shop.new() {
    // Nobody signs in, so only this machine may connect.
    has_listened = listener.serve(
      "127.0.0.1",
      options.port,
      limits,
      port => Console.line("listening on 127.0.0.1:{port}"),
      connection => talk.handle_connection(edit connection),
      talk.send_goodbye,
    )
    if not has_listened { tasks.quit(1) }
  }
}
