// Handles a line as talk.stet does, but without a disk, and returns the reply.
fn send(edit state: State, line: Str) -> Text {
  command = protocol.parse(line) catch reason { return "ERR {reason.name}" }
  run(edit state, command).trim_end()
}

fn send_all(edit state: State, lines: [Str]) {
  for line in lines { expect (line, send(edit state, line)) == (line, "OK") }
}

fn expect_replies(edit state: State, exchanges: [(Str, Str)]) {
  for (line, reply) in exchanges { expect (line, send(edit state, line)) == (line, "{reply}") }
}

test "a list is sealed only with its exact count, and then can't grow" {
  var state = State.new()
  expect_replies(edit state, [
    ("LIST b login works", "ERR nobuild"),
    ("OPEN b app r1 60", "OK"),
    ("SEAL b 0", "ERR bad"),
    ("LIST b login works", "OK"),
    ("LIST b login works", "OK duplicate"),
    ("SEAL b 2", "ERR count"),
    ("LIST b café/opens [at 9]", "OK"),
    ("SEAL b 1", "ERR count"),
    ("SEAL b 2", "OK"),
    ("SEAL b 2", "OK duplicate"),
    ("LIST b login works", "OK duplicate"),
    ("LIST b another", "ERR sealed"),
  ])
}
