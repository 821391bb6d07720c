// Parses the lines that clients send.
import ./carousel { Rotation, Label, Route, Station }

pub type Role = operator | station(Station)

pub type Command =
  | load(label: Label, route: Route?)
  | unload(Label)
  | pull(Label)
  | turn(Rotation)
  | hold
  | switch(station: Station, is_on: Bool)
  | clear(Rotation)
  | spoil(Rotation)
  | quit
  | status

// The words are this keyword, and then this number in decimal digits.
spec fn says(words: [[u8]], keyword: [u8], number: Int) -> Bool {
  words.size == 2 and words[0] == keyword and words[1].parse_digits(10) == number
}

spec fn spells_role(words: [[u8]], role: Role) -> Bool {
  match role {
    :operator => words == ["OPERATOR"]
    :station(station) => says(words, "STATION", station)
  }
}

spec fn spells_step(digit: [u8], station: Station) -> Bool {
  digit.size == 1 and digit[0] == '0' + station
}

// The word is the route's digits, with one comma between each two.
spec fn spells_route(word: [u8], route: Route) -> Bool {
  digits = word.parts(',')
  digits.size == route.size and every i in 0..route.size { spells_step(digits[i], route[i]) }
}

spec fn spells_command(words: [[u8]], command: Command) -> Bool {
  match command {
    :load(label, none) => words == ["LOAD", label]
    :load(label, some(route)) =>
      words.size == 3 and words[0] == "LOAD" and words[1] == label and spells_route(words[2], route)
    :unload(label) => words == ["UNLOAD", label]
    :pull(label) => words == ["PULL", label]
    :turn(rotation) => says(words, "TURN", rotation)
    :hold => words == ["HOLD"]
    :switch(station, is_on) => says(words, if is_on { "ON" } else { "OFF" }, station)
    :clear(rotation) => says(words, "CLEAR", rotation)
    :spoil(rotation) => says(words, "SPOIL", rotation)
    :quit => words == ["QUIT"]
    :status => words == ["STATUS"]
  }
}

// A connection's first line says who it is.
pub fn parse_role(line: [u8]) -> Role? {
  claim every role: Role {
    (result == role) == (is_utf8(line) and spells_role(line.word_list(), role))
  }

  match (try line.utf8()).words().list() {
    ["OPERATOR"] => :operator
    ["STATION", number] => :station(try parse_station(number))
    else => none
  }
}

pub fn parse_command(line: [u8]) -> Command? {
  claim every command: Command {
    (result == command) == (is_utf8(line) and spells_command(line.word_list(), command))
  }

  match (try line.utf8()).words().list() {
    ["LOAD", label] => :load(try Label.of(label), none)
    ["LOAD", label, route] => :load(try Label.of(label), try parse_route(route))
    ["UNLOAD", label] => :unload(try Label.of(label))
    ["PULL", label] => :pull(try Label.of(label))
    ["TURN", number] => :turn(try parse_rotation(number))
    ["HOLD"] => :hold
    ["ON", number] => :switch(try parse_station(number), true)
    ["OFF", number] => :switch(try parse_station(number), false)
    ["CLEAR", number] => :clear(try parse_rotation(number))
    ["SPOIL", number] => :spoil(try parse_rotation(number))
    ["QUIT"] => :quit
    ["STATUS"] => :status
    else => none
  }
}

fn parse_station(word: Str) -> Station? { Station.of(try word.parse_digits(10)) }

fn parse_route(word: Str) -> Route? {
  claim every route: Route { (result == route) == spells_route(word, route) }

  digits = word.split(',').list()
  var steps = List<Station>()
  for at, digit in digits {
    invariant steps.size == at and every i in 0..at { spells_step(digits[i], steps[i]) }

    steps.push(try parse_step(digit))
  }

  Route.of(steps)
}

fn parse_step(digit: Str) -> Station? {
  claim every station: Station { (result == station) == spells_step(digit, station) }

  if digit.size == 1 { parse_station(digit) } else { none }
}

fn parse_rotation(word: Str) -> Rotation? { Rotation.of(try word.parse_digits(10)) }
