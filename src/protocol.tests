test "a label is 1 to 32 letters, digits, hyphens and underscores" {
  label = each("a", "7", "Red-XL_2", "x".repeat(32))
  expect parse_command("LOAD {label}") is :load(shirt, none) and shirt == label
}

test "any other label is refused" {
  label = each("", "-", "-a", "a b", "a=b", "é", "a\u{1b}", "x".repeat(33))
  expect parse_command("{each("LOAD", "UNLOAD", "PULL")} {label}") is none
}

test "every byte is tried in a label, in the first place and in a later one" {
  allowed = "ABCDEFGHIJKLMNOPQRSTUVWXYZabcdefghijklmnopqrstuvwxyz0123456789_-"
  byte = u8(each(0..256))
  expect (Label.of("a{Char(byte)}") is not none) == allowed.bytes.has(byte)
  expect (Label.of("{Char(byte)}a") is not none) == (allowed.bytes.has(byte) and byte != '-')
}

expect parse_role("STATION 1") == :station(1)
expect parse_role("STATION 5") == :station(5)

test "the dock isn't a station, and nor is any other number" {
  number = each("0", "6", "-1", "+1", "", "1 2", "9".repeat(30))
  expect parse_role("STATION {number}") is none
  expect parse_command("{each("ON", "OFF")} {number}") is none
}

expect parse_command("CLEAR 12") == :clear(12)

test "a report or a turn has to name one rotation" {
  number = each("", "0", "-1", "1.0", "1 1", "18446744073709551617")
  expect parse_command("{each("CLEAR", "SPOIL", "TURN")} {number}") is none
}

expect parse_command("LOAD red") == :load("red", none)

test "a route is read as it's written" (route: Route) {
  word = route.map(station => "{station}").join(",")
  expect parse_command("LOAD red {word}") == :load("red", route)
}

test "a route has at most 20 steps" {
  expect parse_command("LOAD a {"5,".repeat(19)}5") is :load(_, some(route)) and route.size == 20
  expect parse_command("LOAD a {"5,".repeat(20)}5") is none
}

test "a route has only single digits from 1 to 5, with one comma between each two" {
  route =
    each("0", "6", "12", "01", "+1", ",", ",1", "1,", "1,,2", "1, 2", "1 2", "1;2", "1,6", "１")
  expect parse_command("LOAD a {route}") is none
}
