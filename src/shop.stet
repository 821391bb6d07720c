// The state that all connections share, and what each command does to it.
import ./carousel { Carousel, Rotation, Station, platen_count }
import ./protocol { Command, Role }
import ./refusal { Refusal }
import ./rules { has_turned, is_report, refusal_for }

// A client that has joined may stay for ever, so this leaves room for a station to reconnect.
const max_operators = 100

// Each connection that joins is given a new ticket, which identifies its place.
pub type Ticket = Int where it >= 1

pub type Shop {
  pub readonly carousel: Carousel = Carousel.new(),
  station_tickets: [Ticket?; platen_count] = [none; platen_count],  // by station
  operator_tickets: Set<Ticket> = Set(),
  next_ticket: Ticket = 1,
  // With --data, the number in the record. The next run would start there, so this one stays below.
  first_unreserved: Rotation? = none,
}
  // A turn that was asked for is never left waiting for nobody.
  claim not @carousel.is_ready()
  // Connecting and disconnecting do nothing to the carousel.
  claim every method except [run] { @carousel == old @carousel }
  // No command connects or disconnects anyone.
  claim every method except [join, leave] {
    @station_tickets == old @station_tickets and @operator_tickets == old @operator_tickets
  }
  // With join's claim, these say that no ticket is given out twice.
  claim every role: Role, ticket: Ticket {
    if @has_place(role, ticket) { ticket < @next_ticket }
  }
  claim every method { @next_ticket >= old @next_ticket }
  // No client can give this run more numbers.
  claim every method except [set_first_unreserved] { @first_unreserved == old @first_unreserved }

spec fn Shop.is_rotation_reserved(self) -> Bool {
  if @first_unreserved is some(unreserved) { @carousel.rotation < unreserved } else { true }
}

// Whether the connection with this ticket has a place in this role.
spec fn Shop.has_place(self, role: Role, ticket: Ticket) -> Bool {
  match role {
    :operator => @operator_tickets.has(ticket)
    :station(station) => @station_tickets[station] == ticket
  }
}

// How many connections have this role.
spec fn Shop.connections(self, role: Role) -> Int {
  match role {
    :operator => @operator_tickets.size
    :station(station) => Int(@station_tickets[station] is not none)
  }
}

// A run starts at the number in its record. Without --data there is none, and it starts at 1.
pub fn Shop.new(first_unreserved: Rotation?) -> Shop {
  claim every role: Role { result.connections(role) == 0 }

  // Only the numbering goes on from an earlier run, and none of it is reserved yet.
  spec start = result.carousel
  claim start.rotation == (first_unreserved else 1) and result.first_unreserved == first_unreserved
  claim not start.is_turn_requested and every place in 0..platen_count {
    start.platens[place] is none and start.is_on[place] and start.reported[place] is none
  }

  claim every station: Station { not start.has_quit[station] }

  Shop { carousel: Carousel.new(first_unreserved else 1), first_unreserved }
}

// A client that joins is told this rotation, and any command might turn the carousel to the next.
pub type Purpose = joining | command

// Whether this run has reserved every rotation that a client could be told as a result.
pub fn Shop.has_numbers_for(self, purpose: Purpose) -> Bool {
  first_unreserved = @first_unreserved else return true
  match purpose {
    :joining => @carousel.rotation < first_unreserved
    :command => @carousel.rotation < first_unreserved - 1
  }
}

pub fn Shop.set_first_unreserved(edit self, first_unreserved: Rotation) {
  @first_unreserved = first_unreserved
}

fn Shop.assert_numbers_for(self, purpose: Purpose) {
  if not @has_numbers_for(purpose) { panic("each line waits until its numbers are reserved") }
}

pub fn Shop.is_connected(self, station: Station) -> Bool {
  claim result == (@connections(:station(station)) > 0)

  @station_tickets[station] is not none
}

pub fn Shop.join(edit self, role: Role) -> Ticket {
  // Each station has one place and the operators have 100. Nobody is refused a free one.
  spec places = if role is :operator { 100 } else { 1 }
  claim if (old self).connections(role) < places { succeeds } else { fails :taken }

  claim every other: Role {
    @connections(other) == (old self).connections(other) + Int(succeeds and other == role)
  }

  // The newcomer has a place with a new ticket, and everyone else keeps theirs.
  claim if succeeds {
    @has_place(role, result) and old @next_ticket <= result < @next_ticket
  }

  claim every other: Role, ticket: Ticket {
    if (old self).has_place(other, ticket) { @has_place(other, ticket) }
  }

  // Nobody is let in, to be told the rotation, while another run could use that number.
  claim @is_rotation_reserved()

  @assert_numbers_for(:joining)
  ticket = @next_ticket
  match role {
    :operator if @operator_tickets.size < max_operators => @operator_tickets.add(ticket)
    :station(station) if not @is_connected(station) => @station_tickets[station] = ticket
    :operator | :station(_) => fail Refusal.taken
  }

  @next_ticket = ticket.checked_add(1) else panic("no shop sees 2^63 connections")
  ticket
}

pub fn Shop.leave(edit self, role: Role, ticket: Ticket) {
  // A client frees its own place, and nobody else's, even if it has left already.
  claim every other: Role, other_ticket: Ticket {
    @has_place(other, other_ticket)
      == ((old self).has_place(other, other_ticket) and (other, other_ticket) != (role, ticket))
  }

  claim every other: Role {
    @connections(other)
      == (old self).connections(other) - Int(other == role and (old self).has_place(role, ticket))
  }

  match role {
    :operator => @operator_tickets.swap_remove(ticket)
    :station(station) => if @station_tickets[station] == ticket { @station_tickets[station] = none }
  }
}

// What an accepted command means for the client that sent it.
pub type Outcome = done | wants_status | has_quit

pub fn Shop.run(edit self, role: Role, command: Command) -> Outcome {
  spec before = old @carousel

  // **The barrier.** A turn never takes a shirt from a station that's on, unless that station has
  // reported for this rotation, either earlier or in this very command. It's the stations
  // that were on before the command that count, so no command can excuse one and turn as well.
  claim if has_turned(before, @carousel) {
    every station: Station {
      if before.is_on[station] and before.platens[station] is not none {
        before.reported[station] == before.rotation
          or is_report(role, command, station, before.rotation)
      }
    }
  }

  // What each command does.
  claim rules.records_reports(before, @carousel, role, command)
  claim if succeeds { rules.switches_stations(before, @carousel, role, command) }
  claim rules.turns_on_request(before, @carousel, role, command)
  claim rules.moves_shirts(before, @carousel, role, command)
  claim if succeeds { rules.works_the_dock(before, @carousel, command) }
  claim rules.tracks_progress(before, @carousel, role, command)

  // The harms that no command may do, whatever those rules come to say.
  claim rules.excuses_no_station(before, @carousel, role, command)
  claim if succeeds { rules.loses_no_shirt(before, @carousel, command) }
  claim rules.forgets_no_misprint(before, @carousel, command)
  claim rules.skips_no_step(before, @carousel, command)

  // A command is refused only for its documented reason, and then changes nothing.
  claim if refusal_for(before, role, command) is some(reason) { fails reason } else { succeeds }
  claim if fails { self == old self }

  // Only QUIT ends a connection.
  claim if succeeds { (result is :has_quit) == (command is :quit) }

  // No command is run in a rotation that the next run could use, or turns to one.
  claim @is_rotation_reserved()

  @assert_numbers_for(:command)
  match (role, command) {
    (_, :status) => return :wants_status
    (:operator, :load(label, route)) => @carousel.load(label, route)
    (:operator, :unload(label)) => @carousel.unload(label)
    (:operator, :pull(label)) => @carousel.pull(label)
    (:operator, :turn(rotation)) => @carousel.request_turn(rotation)
    (:operator, :hold) => @carousel.withdraw_request()
    (:operator, :switch(station, is_on)) => @carousel.switch(station, is_on)
    (:station(station), :clear(rotation)) => @carousel.report_clear(station, rotation)
    (:station(station), :spoil(rotation)) => @carousel.report_spoiled(station, rotation)
    (:station(station), :quit) => {
      @carousel.quit(station)
      return :has_quit
    }
    else => fail Refusal.not_allowed
  }

  @carousel.turn_if_ready()
  :done
}
