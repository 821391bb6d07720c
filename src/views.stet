// The text that describes the shop to a client.
import ./carousel { Shirt, dock }
import ./shop { Shop }

fn label(platen: Shirt?) -> Text {
  if platen is some(shirt) { shirt } else { "-" }
}

// The lines that come before the `OK` in the reply to STATUS.
pub fn status(shop: Shop) -> Text { "DOCK {label(shop.carousel.platens[dock])}\n" }
