// The state that all connections share, and what each command does to it.
import shared_state { SharedState }
import ./carousel { Carousel }
import ./protocol { Command }

pub shared port Shared = SharedState<Shop>

pub type Shop { pub readonly carousel: Carousel = Carousel.new() }

pub fn new() -> SharedState<Shop> { shared_state.new(Shop {}) }

pub fn Shop.run(edit self, command: Command) {
  match command {
    :load(shirt) => @carousel.load(shirt)
    :unload(shirt) => @carousel.unload(shirt)
    :status => {}
  }
}
