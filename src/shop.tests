// Compares the shop, from each line that comes in to the text that goes out, with a plain model.
// The model numbers its platens and leaves the shirts on them, and forgets all reports at each
// turn. A shirt keeps its whole route, and counts the steps that are done.
import ./views

type Number = Int where 1 <= it <= 5
type Color = red | blue
type Plan = List<Number> where it.size <= 4  // An empty one is no route.

// Which rotation a line names.
type When = now | previous | next

type Step =
  | load(Color, Plan)
  | unload(Color)
  | pull(Color)
  | turn(When)
  | hold
  | switch(Number, Bool)
  | clear(Number, When)
  | spoil(Number, When)
  | quit(Number)
  | plug(Number)  // The station connects, or disconnects if it's connected.
  | finish  // Every station reports and the operator asks, so that runs reach later rotations.

type ModelShirt { color: Color, route: Plan, steps_done: Int = 0, is_spoiled: Bool = false }

type Model {
  turns: Int = 0,
  shirts: Map<Int, ModelShirt> = Map(),  // by platen
  off: Set<Int> = Set(),
  quit: Set<Int> = Set(),
  reported: Set<Int> = Set(),
  connected: Map<Int, Ticket> = Map(),  // by station
  is_requested: Bool = false,
}

fn Model.platen_at(self, place: Int) -> Int { (place - @turns).floor_mod(6) }

fn Model.shirt_at(self, place: Int) -> Text {
  if @shirts.get(@platen_at(place)) is some(shirt) { shirt.color.name } else { "-" }
}

fn Model.todo_at(self, place: Int) -> Text {
  shirt = @shirts.get(@platen_at(place)) else return ""
  if shirt.is_spoiled { return " todo=spoiled" }
  if shirt.route.is_empty() { return "" }
  if shirt.steps_done == shirt.route.size { return " todo=done" }
  var field = " todo={shirt.route[shirt.steps_done]}"
  for station in shirt.route[shirt.steps_done + 1..] { field.add(",{station}") }

  field
}

fn Model.duty(self, station: Int) -> Text {
  if @off.has(station) { return "off" }
  shirt = @shirts.get(@platen_at(station)) else return "skip"
  if @reported.has(station) { return "clear" }
  if shirt.is_spoiled { return "pass" }
  if shirt.route.is_empty() or shirt.route.get(shirt.steps_done) == station {
    "work"
  } else {
    "pass"
  }
}

fn Model.is_awaited(self, station: Int) -> Bool { @duty(station) is "work" | "pass" }

fn Model.waiting(self) -> Text {
  var names = List<Text>()
  for station in 1..=5 {
    note = if @connected.has(station) { "" } else { "(disconnected)" }
    if @is_awaited(station) { names.push("{station}{note}") }
  }

  if names.is_empty() { "-" } else { names.join(",") }
}

fn Model.quit_list(self) -> Text {
  var field = ""
  for station in @quit.keys().sorted() {
    field.add(if field == "" { " quit={station}" } else { ",{station}" })
  }

  field
}

fn Model.number(self, when: When) -> Int {
  match when {
    :previous => @turns
    :now => @turns + 1
    :next => @turns + 2
  }
}

fn Model.answer(self, when: When) -> Text {
  match when {
    :previous => if @turns == 0 { "syntax" } else { "stale" }
    :now => "OK"
    :next => "early"
  }
}

fn send(edit shop: Shop, role: Role, line: Str) -> Text {
  command = protocol.parse_command(line) else return "syntax"
  _ = shop.run(role, command) catch reason { return reason.name }
  "OK"
}

fn take_step(edit shop: Shop, edit model: Model, step: Step) {
  match step {
    :load(color, route) => {
      is_free = model.shirt_at(0) == "-"
      answer = if model.is_requested {
        "turn_requested"
      } else if is_free {
        "OK"
      } else {
        "occupied"
      }

      word = route.map(station => "{station}").join(",")
      expect send(edit shop, :operator, "LOAD {color.name} {word}") == answer
      if answer == "OK" {
        model.shirts[model.platen_at(0)] = ModelShirt { color, route }
      }
    }
    :unload(color) | :pull(color) => {
      is_there = model.shirt_at(0) == color.name
      answer = if model.is_requested {
        "turn_requested"
      } else if not is_there {
        "not_at_dock"
      } else if step is :pull(_) or model.todo_at(0) is "" | " todo=done" {
        "OK"
      } else if model.todo_at(0) == " todo=spoiled" {
        "spoiled"
      } else {
        "unfinished"
      }

      keyword = if step is :pull(_) { "PULL" } else { "UNLOAD" }
      expect send(edit shop, :operator, "{keyword} {color.name}") == answer
      if answer == "OK" { _ = model.shirts.swap_remove(model.platen_at(0)) }
    }
    :turn(when) => {
      expect send(edit shop, :operator, "TURN {model.number(when)}") == model.answer(when)
      if when is :now { model.is_requested = true }
    }
    :hold => {
      expect send(edit shop, :operator, "HOLD") == "OK"
      model.is_requested = false
    }
    :switch(station, is_on) => {
      answer = send(edit shop, :operator, "{if is_on { "ON" } else { "OFF" }} {station}")
      if not is_on and model.is_requested and model.is_awaited(station) {
        expect answer == "turn_requested"
      } else {
        expect answer == "OK"
        if is_on { model.off.swap_remove(station) } else { model.off.add(station) }
        model.quit.swap_remove(station)
      }
    }
    :clear(station, when) => {
      expect send(edit shop, :station(station), "CLEAR {model.number(when)}") == model.answer(when)
      if when is :now {
        if model.duty(station) == "work" { model.shirts[model.platen_at(station)].steps_done += 1 }
        model.reported.add(station)
      }
    }
    :spoil(station, when) => {
      expect send(edit shop, :station(station), "SPOIL {model.number(when)}") == model.answer(when)
      if when is :now {
        platen = model.platen_at(station)
        if edit model.shirts.get(platen) is some(shirt) { shirt.is_spoiled = true }
        model.reported.add(station)
      }
    }
    :quit(station) => {
      answer = send(edit shop, :station(station), "QUIT")
      if model.is_awaited(station) {
        expect answer == "unreported"
      } else {
        expect answer == "OK"
        model.off.add(station)
        model.quit.add(station)
      }
    }
    :plug(station) => if model.connected.swap_remove(station) is some(ticket) {
      shop.leave(:station(station), ticket)
    } else {
      model.connected[station] = shop.join(:station(station))
    }
    :finish => {
      for station in 1..=5 { take_step(edit shop, edit model, :clear(station, :now)) }
      take_step(edit shop, edit model, :turn(:now))
    }
  }

  if model.is_requested and model.waiting() == "-" {
    model.turns += 1
    model.reported = Set()
    model.is_requested = false
  }

  expect_same_views(shop, model)
}

fn expect_same_views(shop: Shop, model: Model) {
  rotation = model.number(:now)
  turn = if model.is_requested { "requested" } else { "held" }
  summary = "{rotation} dock={model.shirt_at(0)} turn={turn} waiting={model.waiting()}"
    + model.quit_list()
    + model.todo_at(0)
  expect views.notice(shop, :operator) == "ROTATION {summary}\n"

  var status = "CAROUSEL {summary}\n"
  for station in 1..=5 {
    job = "{model.duty(station)} {model.shirt_at(station)}"
    link = if model.connected.has(station) { "connected" } else { "disconnected" }
    expect views.notice(shop, :station(station)) == "ROTATION {rotation} {job}\n"
    status.add("STATION {station} {job} {link}{model.todo_at(station)}\n")
  }

  expect views.status(shop) == status
}

test "the shop agrees with the model" (steps: List<Step>) {
  var shop = Shop {}, model = Model {}
  for step in steps { take_step(edit shop, edit model, step) }
}

test "it also agrees when it starts with a shirt on every platen" (
  routes: [Plan; 6],
  steps: List<Step>,
) {
  var shop = Shop {}, model = Model {}
  for at, color in [Color.red, :red, :blue, :red, :blue, :blue] {
    take_step(edit shop, edit model, :load(color, routes[at]))
    take_step(edit shop, edit model, :finish)
  }

  for step in steps { take_step(edit shop, edit model, step) }
}
