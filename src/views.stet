// The text that describes the shop to a client.
import ./carousel { Carousel, Shirt, Station, dock, stations }
import ./protocol { Role }
import ./shop { Shop }

fn label(platen: Shirt?) -> Text {
  if platen is some(shirt) { shirt } else { "-" }
}

fn holder(shop: Shop, station: Station) -> Text {
  if shop.is_connected[station] { "{station}" } else { "{station}(disconnected)" }
}

// Who the carousel would wait for, as in "2,4(disconnected)".
fn waiting_for(shop: Shop) -> Text {
  busy = stations.filter(station => shop.carousel.duty(station) is :work)
  if busy.is_empty() { "-" } else { busy.map(station => holder(shop, station)).join(",") }
}

fn summary(shop: Shop) -> Text {
  carousel = shop.carousel
  turn = if carousel.is_turn_requested { "requested" } else { "held" }
  at_dock = label(carousel.platens[dock])
  "{carousel.rotation} dock={at_dock} turn={turn} waiting={waiting_for(shop)}"
}

// A station's duty, and what is in front of it.
fn job(carousel: Carousel, station: Station) -> Text {
  "{carousel.duty(station).name} {label(carousel.platens[station])}"
}

// The line that a client is sent when it joins, and again whenever it changes.
pub fn notice(shop: Shop, role: Role) -> Text {
  match role {
    :operator => "ROTATION {summary(shop)}\n"
    :station(station) => "ROTATION {shop.carousel.rotation} {job(shop.carousel, station)}\n"
  }
}

// The lines that come before the `OK` in the reply to STATUS.
pub fn status(shop: Shop) -> Text {
  var text = "CAROUSEL {summary(shop)}\n"
  for station in stations {
    link = if shop.is_connected[station] { "connected" } else { "disconnected" }
    text.add("STATION {station} {job(shop.carousel, station)} {link}\n")
  }

  text
}
