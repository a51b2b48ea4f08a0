// What the scenes send to the server, and expect from it. Every build here is of the suite "s".
import server/scenarios { power_loss, start, write_bytes }

// A scene doesn't read while it writes, so a write has to fit in the connection's 64 KB.
const max_lines_per_write = 300

// Sends lines on the named connection, which stays open, and returns the lines that come back.
pub fn send(connection: Str, lines: [Str]) -> List<Text> {
  text = lines.map(line => "{line}\n").join("")
  write_bytes(connection, text, 1s).bytes().utf8_lossy().lines().map(line => "{line}")
}

// Expects "OK" for each line.
pub fn send_all(connection: Str, lines: [Text]) {
  replies = send(connection, lines.map(line => line[..]))
  expect replies == List<Text>.filled(lines.size, "OK")
}

// Sends each line only once the one before it has had its reply.
pub fn expect_each_reply(connection: Str, exchanges: [(Str, Str)]) {
  for (line, reply) in exchanges {
    expect (line, send(connection, [line])) == (line, ["{reply}"])
  }
}

// ## Builds

// Opens, lists and seals a build, on the connection "ci".
pub fn set_up(id: Str, test_names: [Text], timeout: Int = 60, revision: Str = "r") {
  all_lines = set_up_lines(id, test_names, timeout, revision)
  for lines in all_lines.chunks(max_lines_per_write) { send_all("ci", lines) }
}

// The lines of a build of one test, from its OPEN to its worker's DONE.
pub fn whole_build(id: Str, revision: Str, test_name: Str, outcome: Str) -> List<Text> {
  set_up_lines(id, [test_name], 60, revision)
    + ["ASSIGN {id} w {test_name}", "RESULT {id} w 1 {outcome} {test_name}", "DONE {id} w"]
}

fn set_up_lines(id: Str, test_names: [Text], timeout: Int, revision: Str) -> List<Text> {
  ["OPEN {id} s {revision} {timeout}"]
    + test_names.map(name => "LIST {id} {name}")
    + ["SEAL {id} {test_names.size}"]
}

// ## Verdicts

// Returns a verdict's lines, with just the status in place of the first.
pub fn ask_verdict(id: Str) -> List<Text> {
  var lines = send("reader", ["VERDICT {id}"])
  lines[0] = "{lines[0].words().list()[1]}"
  lines
}

// The first line of a verdict on a build whose tests have all passed or are missing.
pub fn status_line(status: Str, passed: Int = 0, missing: Int = 0, lost: Int = 0) -> Text {
  "OK {status} listed={passed + missing} passed={passed} new=0 longstanding=0 flaky=0 "
    + "missing={missing} skipped=0 lost={lost}"
}

// ## Faults

// Sends the lines through a fault, expects those that were confirmed to be duplicates when they're
// all sent again, and then cuts the power and restarts the server. The scene runs many times, with
// a crash, a power loss or a bad disk at each write and sync in turn.
pub fn resend_after_faults(lines: [Str]) {
  first = simulate(() => send("first", lines))

  again = send("again", lines)
  expect again.size == lines.size
  for index, reply in first {
    if reply == "OK" { expect again[index] == "OK duplicate" }
  }

  power_loss()
  start([])
}
