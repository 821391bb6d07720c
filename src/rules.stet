// What README.md says that a command does to the carousel. Shop.run claims each of these rules.
// None of this runs, and it's kept apart from the code, so that one slip can't change both.
import ./carousel { Carousel, Label, Rotation, Shirt, Station, dock, platen_count }
import ./protocol { Command, Role }
import ./refusal { Refusal }

// ## Terms

pub spec fn has_turned(before: Carousel, after: Carousel) -> Bool {
  after.rotation != before.rotation
}

pub spec fn is_report(role: Role, command: Command, station: Station, rotation: Rotation) -> Bool {
  role == :station(station) and (command == :clear(rotation) or command == :spoil(rotation))
}

// What is now on the platen that stood at this place. It follows the platen, and not a label.
spec fn same_platen(before: Carousel, after: Carousel, place: Int) -> Shirt? {
  after.platens[(place + Int(has_turned(before, after))).floor_mod(platen_count)]
}

// How many shirts on the carousel have this label.
spec fn stock(carousel: Carousel, label: Label) -> Int {
  carousel.platens.count(platen => platen?.label == label)
}

// ## The rules
// Each is about one command, from a client in this role, and the carousel before and after it.

// A report is recorded exactly when that station sends it for the current rotation.
pub spec fn records_reports(
  before: Carousel,
  after: Carousel,
  role: Role,
  command: Command,
) -> Bool {
  every station: Station {
    after.reported[station]
      == if is_report(role, command, station, before.rotation) {
        before.rotation
      } else {
        before.reported[station]
      }
  }
}

// An accepted command switches a station only if it's the operator's for that station, or its own
// QUIT. It's listed from that QUIT until the operator switches it.
pub spec fn switches_stations(
  before: Carousel,
  after: Carousel,
  role: Role,
  command: Command,
) -> Bool {
  every station: Station {
    if role is :operator and command is :switch(named, is_on) and named == station {
      after.is_on[station] == is_on and not after.has_quit[station]
    } else if role == :station(station) and command is :quit {
      not after.is_on[station] and after.has_quit[station]
    } else {
      after.is_on[station] == before.is_on[station]
        and after.has_quit[station] == before.has_quit[station]
    }
  }
}

// Each turn uses up the operator's request for that rotation, which otherwise stands until it's
// withdrawn. Only a request or a report sets a turn off, so the carousel never moves because a
// station was switched, or under the operator's hands at the dock.
pub spec fn turns_on_request(
  before: Carousel,
  after: Carousel,
  role: Role,
  command: Command,
) -> Bool {
  is_asking = role is :operator and command == :turn(before.rotation)
  is_withdrawing = role is :operator and command is :hold
  is_wanted = is_asking or (before.is_turn_requested and not is_withdrawing)
  after.is_turn_requested == (is_wanted and not has_turned(before, after))
    and if has_turned(before, after) { is_wanted and command is :turn(_) | :clear(_) | :spoil(_) }
}

// Shirts move a step with each turn, and otherwise only come and go at the dock.
pub spec fn moves_shirts(before: Carousel, after: Carousel, role: Role, command: Command) -> Bool {
  (if has_turned(before, after) { after.rotation == before.rotation + 1 })
    and (every station: Station {
      same_platen(before, after, station)?.label == before.platens[station]?.label
    })
    and if same_platen(before, after, dock) != before.platens[dock] {
      role is :operator and command is :load(_, _) | :unload(_) | :pull(_)
    }
}

// An accepted LOAD fills the empty platen at the dock, and an accepted UNLOAD or PULL takes off the
// shirt that it names.
pub spec fn works_the_dock(before: Carousel, after: Carousel, command: Command) -> Bool {
  match command {
    :load(label, route) => before.platens[dock] is none
      and after.platens[dock] is some(shirt)
      and shirt.label == label
      and if route is some(steps) { shirt.todo == :steps(steps) } else { shirt.todo is :no_route }
    :unload(label) | :pull(label) =>
      before.platens[dock]?.label == label and after.platens[dock] is none
    else => true
  }
}

// A shirt changes only by a report for this rotation from the station that it's at. A SPOIL spoils
// it, and a CLEAR does one step if that station's duty was `work`.
pub spec fn tracks_progress(
  before: Carousel,
  after: Carousel,
  role: Role,
  command: Command,
) -> Bool {
  every station: Station {
    if before.platens[station] is some(was) and same_platen(before, after, station) is some(now) {
      if not is_report(role, command, station, before.rotation) {
        now.todo == was.todo
      } else if command is :spoil(_) {
        now.todo is :spoiled
      } else if before.duty(station) is :work and was.todo is :steps(steps) {
        now.todo is :steps(left) and steps == [station] + left
      } else {
        now.todo == was.todo
      }
    }
  }
}

// Why a command is refused, or none if it has to be accepted.
pub spec fn refusal_for(carousel: Carousel, role: Role, command: Command) -> Refusal? {
  match command {
    :status => none
    :clear(_) | :spoil(_) | :quit if role is :operator => :not_allowed
    :load(_, _) | :unload(_) | :pull(_) | :turn(_) | :hold | :switch(_, _) if role is :station(_) =>
      :not_allowed
    :load(_, _) | :unload(_) | :pull(_) if carousel.is_turn_requested => :turn_requested
    :switch(station, false) if carousel.is_turn_requested and carousel.waits_for(station) =>
      :turn_requested
    :quit if role is :station(station) and carousel.waits_for(station) => :unreported
    :load(_, _) if carousel.platens[dock] is not none => :occupied
    :unload(label) | :pull(label) if carousel.platens[dock]?.label != label => :not_at_dock
    :unload(_) if carousel.platens[dock]?.todo is some(:spoiled) => :spoiled
    :unload(_) if carousel.platens[dock]?.todo is some(:steps([_, ..])) => :unfinished
    :clear(rotation) | :spoil(rotation) | :turn(rotation) if rotation < carousel.rotation => :stale
    :clear(rotation) | :spoil(rotation) | :turn(rotation) if rotation > carousel.rotation => :early
    else => none
  }
}

// ## The harms
// These follow from the rules above as they stand today. They're kept because a claim that restates
// a rule shares its mistakes, and these would refuse a change to a rule that made it unsafe.

// A wait for a station ends only with its own report, or with the operator's OFF while no turn is
// pending. So no run of commands can excuse a station first, and release that turn afterwards.
pub spec fn excuses_no_station(
  before: Carousel,
  after: Carousel,
  role: Role,
  command: Command,
) -> Bool {
  every station: Station {
    if before.waits_for(station) and (has_turned(before, after) or not after.waits_for(station)) {
      is_report(role, command, station, before.rotation)
        or (role is :operator
          and command == :switch(station, false)
          and not before.is_turn_requested)
    }
  }
}

// No shirt is lost or doubled: an operator who counts each OK knows what's on the carousel.
pub spec fn loses_no_shirt(before: Carousel, after: Carousel, command: Command) -> Bool {
  every label: Label {
    stock(after, label)
      == stock(before, label)
        + Int(command is :load(loaded, _) and loaded == label)
        - Int(command == :unload(label) or command == :pull(label))
  }
}

// A shirt that is spoiled stays spoiled until it's pulled.
pub spec fn forgets_no_misprint(before: Carousel, after: Carousel, command: Command) -> Bool {
  every place in 0..platen_count {
    if before.platens[place]?.todo is some(:spoiled) and command is not :pull(_) {
      same_platen(before, after, place)?.todo is some(:spoiled)
    }
  }
}

// A station that repeats itself can't do a second step on the same visit.
pub spec fn skips_no_step(before: Carousel, after: Carousel, command: Command) -> Bool {
  every station: Station {
    if before.reported[station] == before.rotation and command is not :spoil(_) {
      same_platen(before, after, station) == before.platens[station]
    }
  }
}
