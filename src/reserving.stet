// With --data, a run only uses rotation numbers that it has reserved in the record. One task
// reserves more as they run out, and each line waits until it has those that it needs.
import io
import shared_state
import tasks
import server/listener
import ./record { Record }
import ./sharing { Shared, change, shop_changed }
import ./shop { Purpose, Shop }

fn has_numbers_for(purpose: Purpose) -> Bool {
  shared_state.read(Shared, shop => shop.has_numbers_for(purpose))
}

// Nothing may wait between this and the line's change, or another connection could use the numbers.
pub fn wait_for_numbers(edit connection: listener.Connection, purpose: Purpose) {
  if has_numbers_for(purpose) { return }
  connection.flush()
  if not shop_changed.wait_until(forever, () => has_numbers_for(purpose)) {
    fail listener.EndReason.aborted
  }
}

// Runs beside the connections, until the server shuts down.
pub fn reserve_numbers(record: Record) {
  // The shop only gets numbers that have been saved.
  claim before Shop.set_first_unreserved(_, first_unreserved) {
    last Record.reserve returned first_unreserved
  }

  // This task may change the shop, but never speaks for a client.
  claim never uses Shop.join
  claim never uses Shop.leave
  claim never uses Shop.run

  while shop_changed.wait_until(forever, () => not has_numbers_for(:command)) {
    rotation = shared_state.read(Shared, shop => shop.carousel.rotation)
    first_unreserved = record.reserve(rotation) catch e {
      if tasks.is_canceled() { return }

      // Newcomers have taken the last files, and give them back as they're turned away.
      if e is io.Error { reason: :too_many, .. } {
        _ = tasks.sleep(10ms)
        continue
      }

      Log.line("stopping, since the record can't be saved: {e}")
      tasks.quit(1)
    }

    change(shop => {
      claim shop.carousel == old shop.carousel

      shop.set_first_unreserved(first_unreserved)
    })
  }
}
