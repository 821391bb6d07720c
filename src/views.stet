// The text that describes the shop to a client.
import ./carousel { Shirt, dock, stations }
import ./shop { Shop }

fn label(platen: Shirt?) -> Text {
  if platen is some(shirt) { shirt } else { "-" }
}

// The lines that come before the `OK` in the reply to STATUS.
pub fn status(shop: Shop) -> Text {
  var text = "DOCK {label(shop.carousel.platens[dock])}\n"
  for station in stations {
    link = if shop.is_connected[station] { "connected" } else { "disconnected" }
    text.add("STATION {station} {label(shop.carousel.platens[station])} {link}\n")
  }

  text
}
