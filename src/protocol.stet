// Parses the lines that clients send.
import ./carousel { Shirt }

pub type Command = load(Shirt) | unload(Shirt) | status

pub fn parse_command(line: [u8]) -> Command? {
  match (try line.utf8()).words().list() {
    ["LOAD", shirt] => :load(try Shirt.of(shirt))
    ["UNLOAD", shirt] => :unload(try Shirt.of(shirt))
    ["STATUS"] => :status
    else => none
  }
}
