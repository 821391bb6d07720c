// Handles one connection: it reads each line, runs it, and sends the reply.
import net
import shared_state
import tasks
import server/listener
import ./protocol { Role }
import ./refusal { Refusal }
import ./shop { Shared }
import ./views

const max_line_size = 256
const partial_line_timeout = 60s

pub const options: listener.Options = listener.Options {
  shutdown_timeout: 4s,
  files_per_connection: 0,
  limits: tasks.Limits { cpu: :per_slice(10s), memory: 1 << 20 },
}

// However a connection ends, even in a panic, its Member is dropped, and that frees its role.
unique type Member { role: Role } cleanup leave(role)

fn join(line: [u8]) -> Member {
  role = protocol.parse_role(line) else fail Refusal.syntax
  shared_state.change(Shared, (shop, _) => shop.join(role))
  Member { role }
}

fn leave(role: Role) { shared_state.change(Shared, (shop, _) => shop.leave(role)) }

pub fn handle_connection(edit connection: listener.Connection) {
  connection.mark_idle()  // A shutdown doesn't wait for a connection that is between requests.
  first_line = connection.read_line(max_line_size)

  // A bad first line closes the connection, since the client may be speaking some other protocol.
  member = join(first_line) catch reason { return connection.send(error_line(reason)) }
  connection.send("OK\n")

  // A station may go for hours without work. TCP keepalive drops one that has died.
  connection.idle_timeout = forever
  connection.read_timeout = partial_line_timeout
  loop {
    connection.mark_idle()
    line = connection.read_line(max_line_size)
    connection.send(run_line(member.role, line) catch reason { error_line(reason) })
  }
}

fn error_line(reason: Refusal) -> Text { "ERR {reason.name}\n" }

// Returns the reply.
fn run_line(role: Role, line: [u8]) -> Text {
  command = protocol.parse_command(line) else fail Refusal.syntax
  shared_state.change(Shared, (shop, _) => {
    shop.run(role, command)
    if command is :status { "{views.status(shop)}OK\n" } else { "OK\n" }
  })
}

// The listener calls this whenever a connection ends, unless handle_connection returned normally.
pub fn send_goodbye(socket: net.Conn, reason: listener.EndReason) {
  match reason {
    :full => _ = Net.write(socket, "BYE full\n")
    :draining => _ = Net.write(socket, "BYE shutdown\n")
    :idle => _ = Net.write(socket, "BYE idle\n")
    :too_long => _ = Net.write(socket, "BYE too_long\n")
    :stopped(_) | :closed | :aborted => {}
  }
}
