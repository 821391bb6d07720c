// The carousel and its rules. It knows nothing of connections, and other modules can't write its
// fields.
must only panic explicitly

import ./refusal { Refusal }

pub const platen_count = 6

// A platen stands at each place. Place 0 is the dock, where the operator loads and unloads, and
// each of the others has the station with that number.
pub const dock = 0
pub type Station = Int where 1 <= it < platen_count
pub const stations: [Station; platen_count - 1] = [1, 2, 3, 4, 5]

// A shirt is known by the label that the operator gave it.
pub type Label = Text where is_label(it)

// A label can't be "-", which the protocol uses for an empty platen.
fn is_label(text: Str) -> Bool {
  1 <= text.size <= 32
    and text[0] != '-'
    and text.bytes.all(byte => byte.is_letter() or byte.is_digit() or byte is '-' | '_')
}

// The stations that must work on a shirt, in order.
pub type Route = List<Station> where 1 <= it.size <= 20

// What is left to do to a shirt.
pub type Todo =
  | no_route              // Every station works on it, on every lap.
  | steps(List<Station>)  // The rest of its route. It's finished when this is empty.
  | spoiled               // It was misprinted, and nothing undoes that.

pub data Shirt { label: Label, todo: Todo }

fn Shirt.is_due_at(self, station: Station) -> Bool {
  match @todo {
    :no_route => true
    :steps(steps) => steps.first() == station
    :spoiled => false
  }
}

fn Shirt.finish_step(edit self) {
  proved require @todo is not :steps([])

  if edit @todo is :steps(steps) { steps.remove(0) }
}

// Rotations are numbered from 1.
pub type Rotation = Int where it >= 1

// Where a station stands in this rotation. The carousel waits for `work` and `pass`.
pub type Duty =
  | work   // It has a shirt to work on, and hasn't reported.
  | pass   // It has a shirt to leave alone, and hasn't reported.
  | clear  // It has a shirt, and has reported.
  | skip   // Its platen is empty.
  | off    // The operator has switched it off, or it has quit.

pub type Carousel {
  pub readonly rotation: Rotation = 1,
  // What is on the platen that stands at each place.
  pub readonly platens: [Shirt?; platen_count] = [none; platen_count],
  // By station. They start on, so that the carousel only passes one that has been switched off.
  pub readonly is_on: [Bool; platen_count] = [true; platen_count],
  // Whether each station has quit since the operator last switched it.
  pub readonly has_quit: [Bool; platen_count] = [false; platen_count],
  // The last rotation that each station reported for. A turn leaves these out of date, so
  // there's nothing to reset.
  pub readonly reported: [Rotation?; platen_count] = [none; platen_count],
  // Whether the operator has finished at the dock, and asked for this rotation to end.
  pub readonly is_turn_requested: Bool = false,
}
  // No report is ever in hand for a rotation that hasn't begun.
  claim every station: Station {
    if @reported[station] is some(rotation) { rotation <= @rotation }
  }
  // A station that is listed as having quit is off.
  claim every station: Station {
    if @has_quit[station] { not @is_on[station] }
  }
  // The next three say what a method leaves alone. They cover any that's added later, so that it
  // can't get round the barrier unnoticed. First, only a report is recorded as one.
  claim every method except [report_clear, report_spoiled] { @reported == old @reported }
  // Only a turn changes the rotation, or which shirt is in front of a station.
  claim every method except [turn_if_ready] {
    @rotation == old @rotation
      and every station: Station { @platens[station]?.label == (old @platens[station])?.label }
  }
  // Only a turn or a report changes anything about that shirt, including its progress.
  claim every method except [turn_if_ready, report_clear, report_spoiled] {
    every station: Station { @platens[station] == old @platens[station] }
  }

// The spec's words for an active station with a shirt in front of it.
pub spec fn Carousel.needs(self, station: Station) -> Bool {
  @is_on[station] and @platens[station] is not none
}

pub spec fn Carousel.waits_for(self, station: Station) -> Bool {
  @needs(station) and @reported[station] != @rotation
}

// The shirt in front of this station has no route, or this station is its next step.
pub spec fn Carousel.has_job_for(self, station: Station) -> Bool {
  @platens[station] is some(shirt)
    and (shirt.todo is :no_route or (shirt.todo is :steps([next, ..]) and next == station))
}

pub spec fn Carousel.is_ready(self) -> Bool {
  @is_turn_requested and every station: Station { not @waits_for(station) }
}

pub spec fn is_one_step_on(before: Carousel, after: Carousel) -> Bool {
  after.rotation == before.rotation + 1 and every place in 0..platen_count {
    after.platens[(place + 1) % platen_count] == before.platens[place]
  }
}

pub fn Carousel.new(first: Rotation = 1) -> Carousel { Carousel { rotation: first } }

// ## The dock

fn Carousel.check_dock_is_safe(self) {
  if @is_turn_requested { fail Refusal.turn_requested }
}

pub fn Carousel.load(edit self, label: Label, route: Route?) {
  claim succeeds == (not old @is_turn_requested and old @platens[dock] is none)
  claim if succeeds { @platens[dock]?.label == label } else { self == old self }

  @check_dock_is_safe()
  if @platens[dock] is not none { fail Refusal.occupied }
  todo: Todo = if route is some(steps) { :steps(steps) } else { :no_route }
  @platens[dock] = Shirt { label, todo }
}

// The operator names the shirt, so that a late command can't take off one with another label.
fn Carousel.reach_for(self, label: Label) -> read Shirt {
  @check_dock_is_safe()
  if @platens[dock] is some(shirt) and shirt.label == label { return shirt }
  fail Refusal.not_at_dock
}

// Takes off only a good shirt.
pub fn Carousel.unload(edit self, label: Label) {
  spec is_good = (old @platens[dock]) is some(shirt) and shirt.todo is :no_route | :steps([])
  claim succeeds
    == (not old @is_turn_requested and (old @platens[dock])?.label == label and is_good)
  claim if succeeds { @platens[dock] is none } else { self == old self }

  match @reach_for(label).todo {
    :no_route | :steps([]) => @platens[dock] = none
    :steps(_) => fail Refusal.unfinished
    :spoiled => fail Refusal.spoiled
  }
}

// Takes off a shirt whatever its state.
pub fn Carousel.pull(edit self, label: Label) {
  claim succeeds == (not old @is_turn_requested and (old @platens[dock])?.label == label)
  claim if succeeds { @platens[dock] is none } else { self == old self }

  _ = @reach_for(label)
  @platens[dock] = none
}

// ## The barrier

pub fn Carousel.duty(self, station: Station) -> Duty {
  claim (result is :work) == (@waits_for(station) and @has_job_for(station))
  claim (result is :pass) == (@waits_for(station) and not @has_job_for(station))
  claim (result is :clear) == (@needs(station) and @reported[station] == @rotation)
  claim (result is :skip) == (@is_on[station] and @platens[station] is none)
  claim (result is :off) == not @is_on[station]

  // Nobody works on a shirt that is spoiled, finished or due elsewhere first.
  claim if result is :work and @platens[station] is some(shirt) {
    shirt.todo is not :spoiled
      and if shirt.todo is :steps(steps) { steps.size > 0 and steps[0] == station }
  }

  if not @is_on[station] { return :off }
  shirt = @platens[station] else return :skip
  if @reported[station] == @rotation { return :clear }
  if shirt.is_due_at(station) { :work } else { :pass }
}

pub fn Carousel.is_waiting_for(self, station: Station) -> Bool {
  claim result == @waits_for(station)

  @duty(station) is :work | :pass
}

// A pending turn can't be released by switching off a station, which may still be in the way.
pub fn Carousel.switch(edit self, station: Station, is_on: Bool) {
  if not is_on and @is_turn_requested and @is_waiting_for(station) { fail Refusal.turn_requested }
  @is_on[station] = is_on
  @has_quit[station] = false
}

// A station that hasn't reported may still be in the way, so it can't switch itself off.
pub fn Carousel.quit(edit self, station: Station) {
  if @is_waiting_for(station) { fail Refusal.unreported }
  @is_on[station] = false
  @has_quit[station] = true
}

fn Carousel.check_is_current(self, rotation: Rotation) {
  if rotation < @rotation { fail Refusal.stale }
  if rotation > @rotation { fail Refusal.early }
}

// A station that was switched off in the middle of its work can still report, so that it isn't
// asked to print the same shirt again if it's switched back on. That report does no step.
pub fn Carousel.report_clear(edit self, station: Station, rotation: Rotation) {
  claim succeeds == (rotation == old @rotation)
  claim if succeeds { not @waits_for(station) } else { self == old self }
  claim every other: Station {
    if other != station { @reported[other] == old @reported[other] }
  }

  @check_is_current(rotation)
  if @duty(station) is :work and edit @platens[station] is some(shirt) { shirt.finish_step() }
  @reported[station] = rotation
}

// This spoils the shirt whatever the station's duty, even if it has already reported clear.
pub fn Carousel.report_spoiled(edit self, station: Station, rotation: Rotation) {
  @check_is_current(rotation)
  if edit @platens[station] is some(shirt) { shirt.todo = :spoiled }
  @reported[station] = rotation
}

// This names its rotation as a report does, so that asking twice can't turn the carousel twice.
pub fn Carousel.request_turn(edit self, rotation: Rotation) {
  @check_is_current(rotation)
  @is_turn_requested = true
}

pub fn Carousel.withdraw_request(edit self) { @is_turn_requested = false }

// Nothing else moves the carousel.
pub fn Carousel.turn_if_ready(edit self) {
  claim if (old self).is_ready() { is_one_step_on(old self, self) } else { self == old self }

  // No station is let off a shirt by something that it said before that shirt arrived.
  claim if @rotation != old @rotation {
    every station: Station {
      if @needs(station) { @waits_for(station) }
    }
  }

  if not @is_turn_requested or stations.any(station => @is_waiting_for(station)) { return }
  for place in reverse 1..platen_count { @platens.swap(place - 1, place) }

  @rotation = @rotation.checked_add(1) else panic("no shop makes 2^63 turns")
  @is_turn_requested = false
}
