// How the connections, and the task that reserves numbers, share one Shop.
import shared_state { SharedState }
import tasks
import ./carousel { Rotation }
import ./shop { Shop }

pub shared port Shared = SharedState<Shop>

pub const shop_changed = tasks.Notify.new()

pub fn new(first_unreserved: Rotation? = none) -> SharedState<Shop> {
  shared_state.new(Shop.new(first_unreserved))
}

// Changes the shop, and has every task that waits on it look at it again.
pub fn change<R: Owned, E>(edit_shop: pure fn(edit Shop) -> R fails E) -> R fails E {
  claim shared_state.change.calls.size == 1

  shared_state.change(Shared, (shop, tx) => {
    tx.wake_all(shop_changed)
    edit_shop(edit shop)
  })
}
