// Parses the lines that clients send.
import ./carousel { Rotation, Shirt, Station }

pub type Role = operator | station(Station)

pub type Command =
  | load(Shirt)
  | unload(Shirt)
  | turn(Rotation)
  | hold
  | switch(station: Station, is_on: Bool)
  | clear(Rotation)
  | status

// A connection's first line says who it is.
pub fn parse_role(line: [u8]) -> Role? {
  match (try line.utf8()).words().list() {
    ["OPERATOR"] => :operator
    ["STATION", number] => :station(try parse_station(number))
    else => none
  }
}

pub fn parse_command(line: [u8]) -> Command? {
  match (try line.utf8()).words().list() {
    ["LOAD", shirt] => :load(try Shirt.of(shirt))
    ["UNLOAD", shirt] => :unload(try Shirt.of(shirt))
    ["TURN", number] => :turn(try parse_rotation(number))
    ["HOLD"] => :hold
    ["ON", number] => :switch(try parse_station(number), true)
    ["OFF", number] => :switch(try parse_station(number), false)
    ["CLEAR", number] => :clear(try parse_rotation(number))
    ["STATUS"] => :status
    else => none
  }
}

fn parse_station(word: Str) -> Station? { Station.of(try word.parse_digits(10)) }

fn parse_rotation(word: Str) -> Rotation? { Rotation.of(try word.parse_digits(10)) }
