// The carousel and its rules. It knows nothing of connections, and other modules can't write its
// fields.
import ./refusal { Refusal }

pub const platen_count = 6

// A platen stands at each place. Place 0 is the dock, where the operator loads and unloads, and
// each of the others has the station with that number.
pub const dock = 0
pub type Station = Int where 1 <= it < platen_count
pub const stations: [Station; platen_count - 1] = [1, 2, 3, 4, 5]

// A shirt is known by the label that the operator gave it.
pub type Shirt = Text where is_label(it)

// A label can't be "-", which the protocol uses for an empty platen.
fn is_label(text: Str) -> Bool {
  1 <= text.size <= 32
    and text[0] != '-'
    and text.bytes.all(byte => byte.is_letter() or byte.is_digit() or byte is '-' | '_')
}

pub type Carousel {
  // What is on the platen that stands at each place.
  pub readonly platens: [Shirt?; platen_count] = [none; platen_count],
}

pub fn Carousel.new() -> Carousel { Carousel {} }

pub fn Carousel.load(edit self, shirt: Shirt) {
  if @platens[dock] is not none { fail Refusal.occupied }
  @platens[dock] = shirt
}

// The operator names the shirt, so that a command that arrives late can't take off the next one.
pub fn Carousel.unload(edit self, shirt: Shirt) {
  if @platens[dock] != shirt { fail Refusal.not_at_dock }
  @platens[dock] = none
}
