// A cleanup that a panic or a limit interrupts is run again (`stet doc 7.7`). A test can't time
// such a stop, so these make the cleanup's call early, and the Member's own is the repeat.
with Shared = sharing.new()

fn run_cleanup(member: Member) { leave(member.role, member.ticket) }

test "a cleanup that runs again doesn't free a station's number from its next connection" {
  first = join("STATION 2")
  run_cleanup(first)
  second = join("STATION 2")
  _ = take first
  expect join("STATION 2") fails :taken
  _ = take second
  expect join("STATION 2") succeeds
}

test "a cleanup that runs again doesn't make room for a 101st operator" {
  first = join("OPERATOR")
  run_cleanup(first)
  var others = List<Member>()
  for _ in 0..100 { others.push(join("OPERATOR")) }
  _ = take first
  expect join("OPERATOR") fails :taken
}

type Seat = Int where 0 <= it <= 2  // Seat 0 is an operator's, and the others are stations'.
type Pick = Int where 0 <= it <= 3
type Event = arrive(Seat) | end(Pick) | clean_up_again(Pick)

test "however cleanups repeat, the places taken are those of the open connections" (
  events: List<Event>,
) {
  // These leave two places for operators, so that a few events can fill them.
  var onlookers = List<Member>()
  for _ in 0..98 { onlookers.push(join("OPERATOR")) }

  var open = List<Member>(), ended = List<Member>()
  for event in events {
    match event {
      :arrive(seat) => {
        line = if seat == 0 { "OPERATOR" } else { "STATION {seat}" }
        role: Role = if seat == 0 { :operator } else { :station(seat) }
        if open.count(member => member.role == role) < if seat == 0 { 2 } else { 1 } {
          open.push(join(line))
        } else {
          expect join(line) fails :taken
        }
      }
      :end(pick) => if not open.is_empty() {
        member = open.remove(pick % open.size)
        run_cleanup(member)
        ended.push(member)
      }
      :clean_up_again(pick) => if not ended.is_empty() { run_cleanup(ended[pick % ended.size]) }
    }

    :plain(status) = run_line(:operator, "STATUS") else panic("STATUS got no reply")
    for station in 1..=2 {
      is_open = open.any(member => member.role == :station(station))
      expect status.contains("STATION {station} skip - connected\n") == is_open
    }
  }
}

// A claim can't count the calls of a function that's a parameter.
test "a change makes its edit once" {
  for ticket in 1..=3 { expect change(shop => shop.join(:operator)) == ticket }
}
