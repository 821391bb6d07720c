// What clients are told without asking.
import server/scenarios { close, wait }
import ./helpers { last_words, receive, send, status_of, summary, with_server, with_two_shirts }

with scenarios

test "each station is told what a turn brings it" {
  with_two_shirts(() => {
    expect send("1", "CLEAR 3\n") == "OK\nROTATION 3 clear blue\n"
    expect send("1", "CLEAR 3\n") == "OK\n"
    expect receive("2") == ""
    expect send("2", "CLEAR 3\n") == "OK\nROTATION 4 work blue\n"
    expect receive("1") == "ROTATION 4 skip -\n"
    expect send("3", "STATION 3\n") == "OK\nROTATION 4 work red\n"
  })
}

test "a station is told when it's switched, even in the middle of sending a line" {
  with_two_shirts(() => {
    expect send("2", "CLE") == ""
    _ = send("op", "HOLD\nOFF 2\n")
    expect receive("2") == "ROTATION 3 off red\n"
    _ = send("op", "ON 2\n")
    expect receive("2") == "ROTATION 3 work red\n"
    expect send("2", "AR 3\n") == "OK\nROTATION 3 clear red\n"
  })
}

test "the operator is told who the carousel is waiting for, without asking" {
  with_two_shirts(() => {
    close("2")
    expect receive("op") == "ROTATION 3 dock=- turn=requested waiting=1,2(disconnected)\n"
    _ = send("1", "CLEAR 3\n")
    expect receive("op") == "ROTATION 3 dock=- turn=requested waiting=2(disconnected)\n"
    expect send("2", "STATION 2\n") == "OK\nROTATION 3 work red\n"
    expect receive("op") == "ROTATION 3 dock=- turn=requested waiting=2\n"
  })
}

test "a station that comes back after reporting isn't asked to print again" {
  with_two_shirts(() => {
    _ = send("1", "CLEAR 3\n")
    close("1")
    wait(1s)
    expect send("1", "STATION 1\n") == "OK\nROTATION 3 clear blue\n"
  })
}

test "a client that stops reading delays nobody, and then catches up" {
  with_server(() => {
    _ = send("deaf", "OPERATOR\n")
    turns = List.filled_by(3000, i => "TURN {i + 1}\n").join("")
    latest = "ROTATION 3001 dock=- turn=held waiting=-\n"
    expect send("op", turns).ends_with(latest)

    backlog = receive("deaf")
    expect backlog.ends_with(latest)
    expect backlog.lines().size < 3000
  })
}

// ## Generated sessions
// The text of STATUS is proved, so it serves as the reference for what each connection was sent.

type Seat = Int where 0 <= it <= 3  // Seat 0 is a second operator, and the others are stations.
type Action = connect(Seat) | disconnect(Seat) | finish(Seat) | switch(Seat, Bool) | load | hold
type Actions = List<Action> where it.size <= 24

// The last notice on each connection that has joined and is still open.
type Screens = Map<Seat, Text>

fn send_from(edit screens: Screens, seat: Seat, text: Str) -> Text {
  arrived = send("seat-{seat}", text)
  for line in arrived.lines() {
    if line.starts_with("ROTATION ") { screens[seat] = line }
  }

  arrived
}

fn take_action(edit screens: Screens, action: Action) {
  match action {
    :connect(0) if screens.has(0) => {}
    :connect(seat) if screens.has(seat) => {
      expect last_words("rival", "STATION {seat}\n") == "ERR taken\n"
    }
    :connect(seat) => {
      role = if seat == 0 { "OPERATOR" } else { "STATION {seat}" }
      expect send_from(edit screens, seat, "{role}\n").starts_with("OK\nROTATION ")
    }
    :disconnect(seat) => if screens.swap_remove(seat) is not none { close("seat-{seat}") }
    :finish(seat) => if screens.has(seat) {
      line = "{if seat == 0 { "TURN" } else { "CLEAR" }} {summary().cut(' ').0}\n"
      expect send_from(edit screens, seat, line).starts_with("OK\n")
    }
    :switch(seat, is_on) => _ = send("op", "{if is_on { "ON" } else { "OFF" }} {seat}\n")
    :load => _ = send("op", "LOAD red\n")
    :hold => _ = send("op", "HOLD\n")
  }
}

fn expect_screens_match_status(edit screens: Screens) {
  wait(1s)
  for seat in screens.keys() { _ = send_from(edit screens, seat, "") }

  now = summary()
  if screens.get(0) is some(screen) { expect screen == "ROTATION {now}" }

  for station in 1..=3 {
    if screens.get(station) is some(screen) {
      job = screen.trim_prefix("ROTATION {now.cut(' ').0} ")
      expect status_of(station) == "{job} connected"
    } else {
      expect status_of(station).ends_with(" disconnected")
    }
  }
}

test "as clients come and go, STATUS says who is there and each has the latest notice" (
  actions: Actions,
) {
  opening: List<Action> = [:connect(0), :connect(1), :connect(2), :load, :finish(0)]
  with_server(() => {
    var screens = Screens()
    for action in opening + actions {
      take_action(edit screens, action)
      expect_screens_match_status(edit screens)
    }
  })
}
