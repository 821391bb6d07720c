// The state that all connections share, and what each command does to it.
import shared_state { SharedState }
import ./carousel { Carousel, platen_count }
import ./protocol { Command, Role }
import ./refusal { Refusal }

// A client that has joined may stay for ever, so this leaves room for a station to reconnect.
const max_operators = 100

pub shared port Shared = SharedState<Shop>

pub type Shop {
  pub readonly carousel: Carousel = Carousel.new(),
  pub readonly is_connected: [Bool; platen_count] = [false; platen_count],  // by station
  operator_count: Int = 0,
}

pub fn new() -> SharedState<Shop> { shared_state.new(Shop {}) }

pub fn Shop.join(edit self, role: Role) {
  match role {
    :operator if @operator_count < max_operators => @operator_count += 1
    :station(station) if not @is_connected[station] => @is_connected[station] = true
    :operator | :station(_) => fail Refusal.taken
  }
}

pub fn Shop.leave(edit self, role: Role) {
  match role {
    :operator => @operator_count -= 1
    :station(station) => @is_connected[station] = false
  }
}

pub fn Shop.run(edit self, role: Role, command: Command) {
  match (role, command) {
    (_, :status) => {}
    (:operator, :load(shirt)) => @carousel.load(shirt)
    (:operator, :unload(shirt)) => @carousel.unload(shirt)
    (:operator, :turn(rotation)) => @carousel.request_turn(rotation)
    (:operator, :hold) => @carousel.withdraw_request()
    (:operator, :switch(station, is_on)) => @carousel.switch(station, is_on)
    (:station(station), :clear(rotation)) => @carousel.report_clear(station, rotation)
    else => fail Refusal.not_allowed
  }

  @carousel.turn_if_ready()
}
