// A cleanup that a panic or a limit interrupts is run again (`stet doc 7.7`). A test can't time
// such a stop, so these make the cleanup's call early, and the Member's own is the repeat.
with Shared = shop.new()

fn run_cleanup(member: Member) { leave(member.role) }

test "a cleanup that runs again doesn't free a station's number from its next connection" {
  first = join("STATION 2")
  run_cleanup(first)
  second = join("STATION 2")
  _ = take first
  expect join("STATION 2") fails :taken
  _ = take second
  expect join("STATION 2") succeeds
}

test "a cleanup that runs again doesn't make room for a 101st operator" {
  first = join("OPERATOR")
  run_cleanup(first)
  var others = List<Member>()
  for _ in 0..100 { others.push(join("OPERATOR")) }
  _ = take first
  expect join("OPERATOR") fails :taken
}
