// The text that describes the shop to a client.
import ./carousel { Carousel, Label, Shirt, Station, dock, stations }
import ./protocol { Role }
import ./shop { Shop }

// ## What README.md says that clients are told
// These are for the claims. They call none of the code below, and don't use `duty`.

spec fn shirt_word(platen: Shirt?) -> [u8] {
  if platen is some(shirt) { shirt.label } else { "-" }
}

// What a line about this platen ends with.
spec fn todo_words(platen: Shirt?) -> [u8] {
  shirt = platen else return ""
  match shirt.todo {
    :no_route => ""
    :spoiled => " todo=spoiled"
    :steps([]) => " todo=done"
    :steps(steps) => " todo=" + steps.map(station => signed_decimal(station)).join(",")
  }
}

spec fn duty_word(carousel: Carousel, station: Station) -> [u8] {
  if carousel.waits_for(station) and carousel.has_job_for(station) { return "work" }
  if carousel.waits_for(station) { return "pass" }
  if carousel.needs(station) { return "clear" }
  if carousel.is_on[station] { "skip" } else { "off" }
}

spec fn job_words(carousel: Carousel, station: Station) -> [u8] {
  duty_word(carousel, station) + " " + shirt_word(carousel.platens[station])
}

spec fn awaited_word(shop: Shop, station: Station) -> [u8] {
  signed_decimal(station) + if shop.is_connected(station) { "" } else { "(disconnected)" }
}

spec fn waiting_word(shop: Shop) -> [u8] {
  if every station: Station { not shop.carousel.waits_for(station) } { return "-" }
  awaited = stations.filter(station => shop.carousel.waits_for(station))
  awaited.map(station => awaited_word(shop, station)).join(",")
}

spec fn quit_words(carousel: Carousel) -> [u8] {
  if every station: Station { not carousel.has_quit[station] } { return "" }
  gone = stations.filter(station => carousel.has_quit[station])
  " quit=" + gone.map(station => signed_decimal(station)).join(",")
}

spec fn summary_words(shop: Shop) -> [u8] {
  signed_decimal(shop.carousel.rotation)
    + " dock="
    + shirt_word(shop.carousel.platens[dock])
    + (if shop.carousel.is_turn_requested { " turn=requested" } else { " turn=held" })
    + " waiting="
    + waiting_word(shop)
    + quit_words(shop.carousel)
    + todo_words(shop.carousel.platens[dock])
}

spec fn station_line(shop: Shop, station: Station) -> [u8] {
  link = if shop.is_connected(station) { " connected" } else { " disconnected" }
  todo = todo_words(shop.carousel.platens[station])
  "STATION {station} " + job_words(shop.carousel, station) + link + todo + "\n"
}

// The claims and the code both go through `stations`, so a slip in it would be in both.
pub proof fn stations_are_listed_in_order() { claim stations == range_list(1, 6) }

// No label can pass for an empty platen, or forge another word, field or line.
pub proof fn label_is_unmistakable(label: Label) {
  claim label != "" and label != "-"
  claim every byte in label.bytes { ' ' < byte <= '~' and byte != '=' }
}

// ## The code

fn label_on(platen: Shirt?) -> Text {
  if platen is some(shirt) { shirt.label } else { "-" }
}

// The last field of a line about this platen, with the space before it. A shirt may have none.
fn todo_field(platen: Shirt?) -> Text {
  claim result == todo_words(platen)

  // No spoiled or unfinished shirt can pass for a good one.
  claim (result == " todo=done") == (platen?.todo is some(:steps([])))
  claim (result == "") == (platen?.todo is none | some(:no_route))

  shirt = platen else return ""
  match shirt.todo {
    :no_route => ""
    :spoiled => " todo=spoiled"
    :steps([]) => " todo=done"
    :steps(steps) => " todo={steps.map(station => "{station}").join(",")}"
  }
}

fn awaited_name(shop: Shop, station: Station) -> Text {
  if shop.is_connected(station) { "{station}" } else { "{station}(disconnected)" }
}

// Who the carousel would wait for, as in "2,4(disconnected)".
fn waiting_for(shop: Shop) -> Text {
  claim result == waiting_word(shop)

  awaited = stations.filter(station => shop.carousel.is_waiting_for(station))
  if awaited.is_empty() {
    "-"
  } else {
    awaited.map(station => awaited_name(shop, station)).join(",")
  }
}

// The stations that have quit, as in " quit=2,4". It's left out if there are none.
fn quit_field(carousel: Carousel) -> Text {
  claim result == quit_words(carousel)

  gone = stations.filter(station => carousel.has_quit[station])
  if gone.is_empty() { "" } else { " quit={gone.map(station => "{station}").join(",")}" }
}

fn summary(shop: Shop) -> Text {
  carousel = shop.carousel
  turn = if carousel.is_turn_requested { "requested" } else { "held" }
  at_dock = label_on(carousel.platens[dock])
  quit = quit_field(carousel)
  todo = todo_field(carousel.platens[dock])
  "{carousel.rotation} dock={at_dock} turn={turn} waiting={waiting_for(shop)}{quit}{todo}"
}

// A station's duty, and what is in front of it.
fn job(carousel: Carousel, station: Station) -> Text {
  "{carousel.duty(station).name} {label_on(carousel.platens[station])}"
}

// The line that a client is sent when it joins, and again whenever it changes.
pub fn notice(shop: Shop, role: Role) -> Text {
  claim if role is :operator { result == "ROTATION " + summary_words(shop) + "\n" }
  claim if role is :station(station) {
    result == "ROTATION {shop.carousel.rotation} " + job_words(shop.carousel, station) + "\n"
  }

  match role {
    :operator => "ROTATION {summary(shop)}\n"
    :station(station) => "ROTATION {shop.carousel.rotation} {job(shop.carousel, station)}\n"
  }
}

// The lines that come before the `OK` in the reply to STATUS.
pub fn status(shop: Shop) -> Text {
  spec first_line = "CAROUSEL " + summary_words(shop) + "\n"
  claim result == first_line + stations.flat_map(station => station_line(shop, station))

  var text = "CAROUSEL {summary(shop)}\n"
  for at, station in stations {
    invariant text == first_line + stations[..at].flat_map(done => station_line(shop, done))

    link = if shop.is_connected(station) { "connected" } else { "disconnected" }
    todo = todo_field(shop.carousel.platens[station])
    text.add("STATION {station} {job(shop.carousel, station)} {link}{todo}\n")
  }

  text
}
