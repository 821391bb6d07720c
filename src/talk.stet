// Handles one connection: it runs each line, and tells the client when its view changes.
import net
import shared_state
import tasks
import server/listener
import ./protocol { Role }
import ./refusal { Refusal }
import ./reserving { wait_for_numbers }
import ./sharing { Shared, change, shop_changed }
import ./shop { Outcome, Shop, Ticket }
import ./views

const max_line_size = 256
const partial_line_timeout = 60s

pub const listener_options: listener.Options = listener.Options {
  shutdown_timeout: 4s,
  // A connection opens no file besides its socket. With the default of 1, the listener would set
  // one aside for each, and 256 files wouldn't be room for every operator and station.
  files_per_connection: 0,
  limits: tasks.Limits { cpu: :per_slice(10s), memory: 1 << 20 },
}

const ok_line = "OK\n"

fn error_line(reason: Refusal) -> Text { "ERR {reason.name}\n" }

// The answer to one line. The connection ends with a farewell.
type Reply = plain(Text) | farewell(Text)

fn reply_for(outcome: Outcome, shop: Shop) -> Reply {
  match outcome {
    :done => :plain(ok_line)
    :wants_status => :plain(views.status(shop) + ok_line)
    :has_quit => :farewell("{ok_line}BYE quit\n")
  }
}

fn notice(role: Role) -> Text { shared_state.read(Shared, shop => views.notice(shop, role)) }

// However a connection ends, even in a panic, its Member is dropped, and that frees its place.
// A cleanup that's interrupted runs again, so it goes by the ticket and not just by the role.
unique type Member { role: Role, ticket: Ticket } cleanup leave(role, ticket)

fn join(line: [u8]) -> Member {
  claim before Shop.join(_, role) { protocol.parse_role(line) == role }
  claim if protocol.parse_role(line) is not none { Shop.join called } else { fails :syntax }
  claim if succeeds { Shop.join(role: result.role) returned result.ticket }
  claim succeeds == (change returned _)
  claim if succeeds { change.calls.size == 1 }

  role = protocol.parse_role(line) else fail Refusal.syntax
  ticket = change(shop => {
    claim Shop.join.calls.size == 1
    claim shop.carousel == old shop.carousel

    shop.join(role)
  })

  Member { role, ticket }
}

fn leave(role: Role, ticket: Ticket) {
  claim before Shop.leave(_, its_role, its_ticket) { its_role == role and its_ticket == ticket }
  claim Shop.leave called

  change(shop => {
    // Whatever else a disconnect comes to do, it can't let the carousel turn.
    claim shop.carousel == old shop.carousel

    shop.leave(role, ticket)
  })
}

// How many lines the connection has read since its first.
spec fn lines_read() -> Int {
  listener.Connection.read_line_or.calls.count(call => call.result is some(some(_)))
}

pub fn handle_connection(edit connection: listener.Connection) {
  // The server never speaks for a client: it acts only on the line that it has just read.
  claim before join(line) { last listener.Connection.read_line returned line }
  claim before run_line(_, line) { last listener.Connection.read_line_or returned some(line) }

  // It acts on each line once, unless it's cut off while that line waits for the disk.
  claim join.calls.size <= 1
  claim run_line.calls.size <= lines_read()
  claim if wait_for_numbers never failed { run_line.calls.size == lines_read() }

  // Nothing that follows an accepted QUIT is run.
  claim before run_line(_, _) { not (run_line returned :farewell(_)) }

  // A connection acts, and is sent notices, only in the role that it joined.
  claim before Shop.run(_, role, _) {
    any join(_) returned member { member.role == role }
  }

  claim before views.notice(_, role) {
    any join(_) returned member { member.role == role }
  }

  // It frees that role once, as it ends. One that was refused frees nobody's.
  claim after join(_) returned member { leave(member.role, member.ticket) called }
  claim if succeeds { leave.calls.size == Int(join returned _) }
  claim if fails { leave.calls.size == Int(join returned _) }
  claim before Shop.run(_, _, _) { leave never called }

  // A station that has quit is sent nothing more until its number is free.
  claim before listener.Connection.send(_, _) {
    if run_line returned :farewell(_) { leave returned _ }
  }

  connection.mark_idle()  // A shutdown doesn't wait for a connection that is between requests.
  first_line = connection.read_line(max_line_size)

  // If joining waited for every save, as commands do, newcomers could keep the very files that the
  // save needs.
  wait_for_numbers(edit connection, :joining)

  // A bad first line closes the connection, since the client may be speaking some other protocol.
  member = join(first_line) catch reason { return connection.send(error_line(reason)) }
  connection.send(ok_line)

  // A station may go for hours without work. TCP keepalive drops one that has died.
  connection.idle_timeout = forever
  connection.read_timeout = partial_line_timeout
  serve(edit connection, member)
}

// Answers each line, and sends each new notice, until the client quits or its connection fails.
//
// A notice describes the present, so a client that reads slowly skips ahead and needs no queue. A
// station can't miss its work that way, because the carousel waits for it.
fn serve(edit connection: listener.Connection, take member: Member) {
  role = member.role
  var told = ""
  loop {
    invariant run_line.calls.size == lines_read()

    latest = notice(role)
    if latest != told { connection.send(latest) }
    told = latest

    connection.mark_idle()
    line =
      connection.read_line_or(max_line_size, shop_changed, () => notice(role) != told) else continue
    wait_for_numbers(edit connection, :command)
    match run_line(role, line) catch reason { Reply.plain(error_line(reason)) } {
      :plain(text) => connection.send(text)
      :farewell(text) => {
        // The station may join again as soon as it reads this, so its number is freed first.
        _ = take member
        return connection.send(text)
      }
    }
  }
}

fn run_line(role: Role, line: [u8]) -> Reply {
  claim before Shop.run(_, _, command) { protocol.parse_command(line) == command }
  claim if protocol.parse_command(line) is not none { Shop.run called } else { fails :syntax }
  claim if succeeds { Shop.run returned _ }
  claim succeeds == (change returned _)
  claim change.calls.size <= 1
  claim if succeeds {
    (result is :farewell(_)) == (protocol.parse_command(line) is some(:quit))
  }

  command = protocol.parse_command(line) else fail Refusal.syntax
  change(shop => {
    // This counts for each draft, since a change may discard its draft and start again.
    claim Shop.run.calls.size == 1

    outcome = shop.run(role, command)
    reply_for(outcome, shop)
  })
}

// The listener calls this whenever a connection ends, unless handle_connection returned normally.
pub fn send_goodbye(socket: net.Conn, reason: listener.EndReason) {
  match reason {
    :full => _ = Net.write(socket, "BYE full\n")
    :draining => _ = Net.write(socket, "BYE shutdown\n")
    :idle => _ = Net.write(socket, "BYE idle\n")
    :too_long => _ = Net.write(socket, "BYE too_long\n")
    :stopped(_) | :closed | :aborted => {}
  }
}
