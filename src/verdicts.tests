import ./helpers { send, send_all, start_build }

// Runs a whole build on one worker. Each test comes with its outcomes, as in "fail pass".
fn run_build(edit state: State, build: Str, revision: Str, tests: [(Str, Str)]) {
  start_build(edit state, build, revision, tests.map(((name, _)) => name))
  for (name, outcomes) in tests {
    send_all(edit state, ["ASSIGN {build} w {name}"])
    for index, outcome in outcomes.words().list() {
      send_all(edit state, ["RESULT {build} w {index + 1} {outcome} {name}"])
    }
  }

  send_all(edit state, ["DONE {build} w"])
  _ = send(edit state, "CLOSE {build}")
}

// Returns a build's status, and then the lines that name tests and workers.
fn verdict(edit state: State, build: Str) -> List<Text> {
  reply = send(edit state, "VERDICT {build}")
  lines = reply.lines()
  expect lines.last() == "END"
  var found: List<Text> = [lines[0].words().list()[1]]
  for line in lines[1..lines.size - 1] { found.push(line) }
  found
}

test "a verdict counts every test, and names each one that didn't simply pass" {
  var state = State.new()
  run_build(edit state, "b", "r1", [
    ("passes", "pass"),
    ("breaks", "fail fail"),
    ("wobbles a bit", "fail fail pass"),
    ("never runs", ""),
    ("is skipped", "skip"),
  ])
  expect send(edit state, "VERDICT b") == """
    OK failed listed=5 passed=1 new=1 flaky=1 missing=1 skipped=1 lost=0
    new 0 2 breaks
    skipped 0 0 is skipped
    missing 0 0 never runs
    flaky 1 2 wobbles a bit
    END
    """
  expect send(edit state, "STATUS b") == send(edit state, "VERDICT b").lines()[0]
  expect send(edit state, "VERDICT other") == "ERR nobuild"
}

test "a build's status follows from its worst test" {
  (outcomes, status) = each(
    ("pass", "passed"),
    ("fail pass", "passed"),
    ("pass fail", "passed"),
    ("skip", "passed"),
    ("", "incomplete"),
    ("fail", "failed"),
    ("fail skip", "failed"),
  )
  var state = State.new()
  run_build(edit state, "b", "r1", [("other", "pass"), ("t", outcomes)])
  expect verdict(edit state, "b")[0] == status
}

test "a build doesn't pass before it has ended, or if its list was never sealed" {
  var state = State.new()
  send_all(edit state, ["OPEN b app r1 60"])
  expect verdict(edit state, "b") == ["listing"]
  send_all(edit state, ["CLOSE b"])
  expect verdict(edit state, "b") == ["incomplete"]

  start_build(edit state, "b2", "r1", ["t"])
  send_all(edit state, ["ASSIGN b2 w t", "RESULT b2 w 1 pass t"])
  expect verdict(edit state, "b2") == ["running"]
  send_all(edit state, ["DONE b2 w"])
  expect verdict(edit state, "b2") == ["passed"]
  expect verdict(edit state, "b") == ["incomplete"]
}

test "a resent result is counted once, and can't stand in for a missing one" {
  var state = State.new()
  start_build(edit state, "b", "r1", ["t", "u"])
  send_all(edit state, ["ASSIGN b w t", "RESULT b w 1 fail t", "RESULT b w 2 pass t"])
  for line in ["RESULT b w 1 fail t", "RESULT b w 2 pass t"] { _ = send(edit state, line) }
  send_all(edit state, ["CLOSE b"])
  expect verdict(edit state, "b") == ["incomplete", "flaky 1 1 t", "missing 0 0 u", "lost w"]
}
