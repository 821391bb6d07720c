// The state that all connections share, and what each command does to it.
import ./carousel { Carousel, Rotation, Label, Shirt, Station, dock, platen_count }
import ./protocol { Command, Role }
import ./refusal { Refusal }

// A client that has joined may stay for ever, so this leaves room for a station to reconnect.
const max_operators = 100

// Each connection that joins is given a new ticket, and holds its place by that.
pub type Ticket = Int where it >= 1

pub type Shop {
  pub readonly carousel: Carousel = Carousel.new(),
  station_tickets: [Ticket?; platen_count] = [none; platen_count],  // by station
  operator_tickets: Set<Ticket> = Set(),
  next_ticket: Ticket = 1,
  // With --data, the number in the record. The next run would start there, so this one stays below.
  first_unreserved: Rotation? = none,
}
  // A turn that was asked for is never left waiting for nobody.
  claim not @carousel.is_ready()
  // Connecting and disconnecting do nothing to the carousel.
  claim every method except [run] { @carousel == old @carousel }
  // No command connects or disconnects anyone.
  claim every method except [join, leave] {
    @station_tickets == old @station_tickets and @operator_tickets == old @operator_tickets
  }
  // With join's claim, these say that no ticket is given out twice.
  claim every role: Role, ticket: Ticket {
    if @holds(role, ticket) { ticket < @next_ticket }
  }
  claim every method { @next_ticket >= old @next_ticket }
  // No client can give this run more numbers.
  claim every method except [set_first_unreserved] { @first_unreserved == old @first_unreserved }

spec fn Shop.is_rotation_reserved(self) -> Bool {
  if @first_unreserved is some(unreserved) { @carousel.rotation < unreserved } else { true }
}

// Whether the connection with this ticket has a place in this role.
spec fn Shop.holds(self, role: Role, ticket: Ticket) -> Bool {
  match role {
    :operator => @operator_tickets.has(ticket)
    :station(station) => @station_tickets[station] == ticket
  }
}

// How many connections have this role.
spec fn Shop.connections(self, role: Role) -> Int {
  match role {
    :operator => @operator_tickets.size
    :station(station) => Int(@station_tickets[station] is not none)
  }
}

// A run starts at the number in its record. Without --data there is none, and it starts at 1.
pub fn Shop.new(first_unreserved: Rotation?) -> Shop {
  claim every role: Role { result.connections(role) == 0 }

  // Only the numbering goes on from an earlier run, and none of it is reserved yet.
  spec start = result.carousel
  claim start.rotation == (first_unreserved else 1) and result.first_unreserved == first_unreserved
  claim not start.is_turn_requested and every place in 0..platen_count {
    start.platens[place] is none and start.is_on[place] and start.reported[place] is none
  }

  claim every station: Station { not start.has_quit[station] }

  Shop { carousel: Carousel.new(first_unreserved else 1), first_unreserved }
}

// A client that joins is told this rotation, and any command might turn the carousel to the next.
pub type Purpose = joining | command

// Whether this run has reserved every rotation that a client could be told as a result.
pub fn Shop.has_numbers_for(self, purpose: Purpose) -> Bool {
  first_unreserved = @first_unreserved else return true
  match purpose {
    :joining => @carousel.rotation < first_unreserved
    :command => @carousel.rotation < first_unreserved - 1
  }
}

pub fn Shop.set_first_unreserved(edit self, first_unreserved: Rotation) {
  @first_unreserved = first_unreserved
}

fn Shop.assert_numbers_for(self, purpose: Purpose) {
  if not @has_numbers_for(purpose) { panic("each line waits until its numbers are reserved") }
}

pub fn Shop.is_connected(self, station: Station) -> Bool {
  claim result == (@connections(:station(station)) > 0)

  @station_tickets[station] is not none
}

pub fn Shop.join(edit self, role: Role) -> Ticket {
  // Each station has one place and the operators have 100. Nobody is refused a free one.
  spec places = if role is :operator { 100 } else { 1 }
  claim if (old self).connections(role) < places { succeeds } else { fails :taken }

  claim every other: Role {
    @connections(other) == (old self).connections(other) + Int(succeeds and other == role)
  }

  // The newcomer holds its place by a new ticket, and everyone else keeps theirs.
  claim if succeeds {
    @holds(role, result) and old @next_ticket <= result < @next_ticket
  }

  claim every other: Role, ticket: Ticket {
    if (old self).holds(other, ticket) { @holds(other, ticket) }
  }

  // Nobody is let in, to be told the rotation, while another run could use that number.
  claim @is_rotation_reserved()

  @assert_numbers_for(:joining)
  ticket = @next_ticket
  match role {
    :operator if @operator_tickets.size < max_operators => @operator_tickets.add(ticket)
    :station(station) if not @is_connected(station) => @station_tickets[station] = ticket
    :operator | :station(_) => fail Refusal.taken
  }

  @next_ticket = ticket.checked_add(1) else panic("no shop sees 2^63 connections")
  ticket
}

pub fn Shop.leave(edit self, role: Role, ticket: Ticket) {
  // A client frees its own place, and nobody else's, even if it has left already.
  claim every other: Role, held: Ticket {
    @holds(other, held) == ((old self).holds(other, held) and (other, held) != (role, ticket))
  }

  claim every other: Role {
    @connections(other)
      == (old self).connections(other) - Int(other == role and (old self).holds(role, ticket))
  }

  match role {
    :operator => @operator_tickets.swap_remove(ticket)
    :station(station) => if @station_tickets[station] == ticket { @station_tickets[station] = none }
  }
}

spec fn has_turned(before: Carousel, after: Carousel) -> Bool { after.rotation != before.rotation }

// What is now on the platen that stood at this place. It follows the platen, and not a label.
spec fn same_platen(before: Carousel, after: Carousel, place: Int) -> Shirt? {
  after.platens[(place + Int(has_turned(before, after))).floor_mod(platen_count)]
}

spec fn is_report(role: Role, command: Command, station: Station, rotation: Rotation) -> Bool {
  role == :station(station) and (command == :clear(rotation) or command == :spoil(rotation))
}

// Why README.md says that a command is refused, or none if it has to be accepted.
spec fn refusal_for(carousel: Carousel, role: Role, command: Command) -> Refusal? {
  match command {
    :status => none
    :clear(_) | :spoil(_) | :quit if role is :operator => :not_allowed
    :load(_, _) | :unload(_) | :pull(_) | :turn(_) | :hold | :switch(_, _) if role is :station(_) =>
      :not_allowed
    :load(_, _) | :unload(_) | :pull(_) if carousel.is_turn_requested => :turn_requested
    :switch(station, false) if carousel.is_turn_requested and carousel.waits_for(station) =>
      :turn_requested
    :quit if role is :station(station) and carousel.waits_for(station) => :unreported
    :load(_, _) if carousel.platens[dock] is not none => :occupied
    :unload(label) | :pull(label) if carousel.platens[dock]?.label != label => :not_at_dock
    :unload(_) if carousel.platens[dock]?.todo is some(:spoiled) => :spoiled
    :unload(_) if carousel.platens[dock]?.todo is some(:steps([_, ..])) => :unfinished
    :clear(rotation) | :spoil(rotation) | :turn(rotation) if rotation < carousel.rotation => :stale
    :clear(rotation) | :spoil(rotation) | :turn(rotation) if rotation > carousel.rotation => :early
    else => none
  }
}

// How many shirts on the carousel have this label.
spec fn stock(carousel: Carousel, label: Label) -> Int {
  carousel.platens.count(platen => platen?.label == label)
}

// What an accepted command means for the client that sent it.
pub type Outcome = done | wants_status | has_quit

pub fn Shop.run(edit self, role: Role, command: Command) -> Outcome {
  spec before = old @carousel

  // **The barrier.** A turn never takes a shirt from a station that's on, unless that station has
  // reported for this rotation, either earlier or in this very command. It's the stations
  // that were on before the command that count, so no command can excuse one and turn as well.
  claim if has_turned(before, @carousel) {
    every station: Station {
      if before.is_on[station] and before.platens[station] is not none {
        before.reported[station] == before.rotation
          or is_report(role, command, station, before.rotation)
      }
    }
  }

  // **Reports.** One is recorded exactly when that station sends it for the current rotation.
  claim every station: Station {
    @carousel.reported[station]
      == if is_report(role, command, station, before.rotation) {
        before.rotation
      } else {
        before.reported[station]
      }
  }

  // **Switching.** A station is switched only by the operator's accepted command for it, or by its
  // own QUIT. It's listed from that QUIT until the operator switches it.
  claim every station: Station {
    if succeeds and role is :operator and command is :switch(named, is_on) and named == station {
      @carousel.is_on[station] == is_on and not @carousel.has_quit[station]
    } else if succeeds and role == :station(station) and command is :quit {
      not @carousel.is_on[station] and @carousel.has_quit[station]
    } else {
      @carousel.is_on[station] == before.is_on[station]
        and @carousel.has_quit[station] == before.has_quit[station]
    }
  }

  // **Requests.** Each turn uses up the operator's request for that rotation, which otherwise
  // stands until it's withdrawn. Only a request or a report sets a turn off, so the carousel never
  // moves because a station was switched, or under the operator's hands at the dock.
  spec is_asking = role is :operator and command == :turn(before.rotation)
  spec is_withdrawing = role is :operator and command is :hold
  spec is_wanted = is_asking or (before.is_turn_requested and not is_withdrawing)
  claim if has_turned(before, @carousel) {
    is_wanted and command is :turn(_) | :clear(_) | :spoil(_)
  }

  claim @carousel.is_turn_requested == (is_wanted and not has_turned(before, @carousel))

  // **Shirts.** They move a step with each turn, and otherwise only come and go at the dock.
  claim if has_turned(before, @carousel) { @carousel.rotation == before.rotation + 1 }
  claim every station: Station {
    same_platen(before, @carousel, station)?.label == before.platens[station]?.label
  }

  claim if same_platen(before, @carousel, dock) != before.platens[dock] {
    role is :operator and command is :load(_, _) | :unload(_) | :pull(_)
  }

  // **Progress.** A shirt changes only by a report for this rotation from the station that it's at.
  // A SPOIL spoils it, and a CLEAR does one step if that station's duty was `work`.
  claim every station: Station {
    if before.platens[station] is some(was)
        and same_platen(before, @carousel, station) is some(now) {
      if not is_report(role, command, station, before.rotation) {
        now.todo == was.todo
      } else if command is :spoil(_) {
        now.todo is :spoiled
      } else if before.duty(station) is :work and was.todo is :steps(steps) {
        now.todo is :steps(left) and steps == [station] + left
      } else {
        now.todo == was.todo
      }
    }
  }

  // **The dock.** An accepted LOAD fills the empty platen there, and an accepted UNLOAD or PULL
  // takes off the shirt that it names.
  claim if succeeds and command is :load(label, route) {
    before.platens[dock] is none
      and @carousel.platens[dock] is some(shirt)
      and shirt.label == label
      and if route is some(steps) { shirt.todo == :steps(steps) } else { shirt.todo is :no_route }
  }

  claim if succeeds and command is :unload(label) | :pull(label) {
    before.platens[dock]?.label == label and @carousel.platens[dock] is none
  }

  // **Refusals.** A command is refused only for its documented reason, and then changes nothing.
  claim if refusal_for(before, role, command) is some(reason) { fails reason } else { succeeds }
  claim if fails { self == old self }

  // **Outcomes.** Only QUIT ends a connection.
  claim if succeeds { (result is :has_quit) == (command is :quit) }

  // **Restarts.** No command is run in a rotation that the next run could use, or turns to one.
  claim @is_rotation_reserved()

  // **Harms.** These follow from the rules above as they stand today. They're kept because a claim
  // that restates a rule shares its mistakes, and these would refuse a change that made it unsafe.
  //
  // A wait for a station ends only with its own report, or with the operator's OFF while no turn is
  // pending. So no run of commands can excuse a station first, and release that turn afterwards.
  claim every station: Station {
    if before.waits_for(station)
        and (has_turned(before, @carousel) or not @carousel.waits_for(station)) {
      is_report(role, command, station, before.rotation)
        or (role is :operator
          and command == :switch(station, false)
          and not before.is_turn_requested)
    }
  }

  // No shirt is lost or doubled: an operator who counts each OK knows what's on the carousel.
  claim if succeeds {
    every label: Label {
      stock(@carousel, label)
        == stock(before, label)
          + Int(command is :load(loaded, _) and loaded == label)
          - Int(command == :unload(label) or command == :pull(label))
    }
  }

  // A misprint is never forgotten.
  claim every place in 0..platen_count {
    if before.platens[place]?.todo is some(:spoiled) and command is not :pull(_) {
      same_platen(before, @carousel, place)?.todo is some(:spoiled)
    }
  }

  // A station that repeats itself can't skip a shirt's step.
  claim every station: Station {
    if before.reported[station] == before.rotation and command is not :spoil(_) {
      same_platen(before, @carousel, station) == before.platens[station]
    }
  }

  @assert_numbers_for(:command)
  match (role, command) {
    (_, :status) => return :wants_status
    (:operator, :load(label, route)) => @carousel.load(label, route)
    (:operator, :unload(label)) => @carousel.unload(label)
    (:operator, :pull(label)) => @carousel.pull(label)
    (:operator, :turn(rotation)) => @carousel.request_turn(rotation)
    (:operator, :hold) => @carousel.withdraw_request()
    (:operator, :switch(station, is_on)) => @carousel.switch(station, is_on)
    (:station(station), :clear(rotation)) => @carousel.report_clear(station, rotation)
    (:station(station), :spoil(rotation)) => @carousel.report_spoiled(station, rotation)
    (:station(station), :quit) => {
      @carousel.quit(station)
      return :has_quit
    }
    else => fail Refusal.not_allowed
  }

  @carousel.turn_if_ready()
  :done
}
