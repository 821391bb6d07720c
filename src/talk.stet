// Handles one connection: it reads each line, runs it, and sends the reply.
import net
import shared_state
import tasks
import server/listener
import ./protocol
import ./refusal { Refusal }
import ./shop { Shared }
import ./views

const max_line_size = 256

pub const options: listener.Options = listener.Options {
  shutdown_timeout: 4s,
  files_per_connection: 0,
  limits: tasks.Limits { cpu: :per_slice(10s), memory: 1 << 20 },
}

pub fn handle_connection(edit connection: listener.Connection) {
  loop {
    connection.mark_idle()  // A shutdown doesn't wait for a connection that is between requests.
    line = connection.read_line(max_line_size)
    connection.send(run_line(line) catch reason { error_line(reason) })
  }
}

fn error_line(reason: Refusal) -> Text { "ERR {reason.name}\n" }

// Returns the reply.
fn run_line(line: [u8]) -> Text {
  command = protocol.parse_command(line) else fail Refusal.syntax
  shared_state.change(Shared, (shop, _) => {
    shop.run(command)
    if command is :status { "{views.status(shop)}OK\n" } else { "OK\n" }
  })
}

// The listener calls this whenever a connection ends, unless handle_connection returned normally.
pub fn send_goodbye(socket: net.Conn, reason: listener.EndReason) {
  match reason {
    :full => _ = Net.write(socket, "BYE full\n")
    :draining => _ = Net.write(socket, "BYE shutdown\n")
    :idle => _ = Net.write(socket, "BYE idle\n")
    :too_long => _ = Net.write(socket, "BYE too_long\n")
    :stopped(_) | :closed | :aborted => {}
  }
}
