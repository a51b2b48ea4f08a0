import ./helpers { run_build, send, send_all, start_build }

// Returns a build's status, and then the lines that name tests and workers.
fn verdict(edit state: State, build: Str) -> List<Text> {
  reply = send(edit state, "VERDICT {build}")
  lines = reply.lines()
  expect lines.last() == "END"
  var found: List<Text> = [lines[0].words().list()[1]]
  for line in lines[1..lines.size - 1] { found.push(line) }
  found
}

test "a verdict counts every test, and names each one that didn't simply pass" {
  var state = State.new()
  run_build(edit state, "b", "r1", [
    ("passes", "pass"),
    ("breaks", "fail fail"),
    ("wobbles a bit", "fail fail pass"),
    ("never runs", ""),
    ("is skipped", "skip"),
  ])
  expect send(edit state, "VERDICT b") == """
    OK failed listed=5 passed=1 new=1 longstanding=0 flaky=1 missing=1 skipped=1 lost=0
    new 0 2 breaks
    skipped 0 0 is skipped
    missing 0 0 never runs
    flaky 1 2 wobbles a bit
    END
    """
  expect send(edit state, "STATUS b") == send(edit state, "VERDICT b").lines()[0]
  expect send(edit state, "VERDICT other") == "ERR nobuild"
}

test "a verdict's tests, and then its lost workers, come in the order of their names' bytes" {
  var state = State.new()
  start_build(edit state, "b", "r", ["é", "t2", "t10", "lost w", "END", "a"])
  send_all(edit state, ["PING b w2", "PING b w10", "PING b W", "CLOSE b"])
  expect send(edit state, "VERDICT b") == """
    OK incomplete listed=6 passed=0 new=0 longstanding=0 flaky=0 missing=6 skipped=0 lost=3
    missing 0 0 END
    missing 0 0 a
    missing 0 0 lost w
    missing 0 0 t10
    missing 0 0 t2
    missing 0 0 é
    lost W
    lost w10
    lost w2
    END
    """
}

test "a build's status follows from its worst test" {
  (outcomes, status) = each(
    ("pass", "passed"),
    ("fail pass", "passed"),
    ("pass fail", "passed"),
    ("skip", "passed"),
    ("", "incomplete"),
    ("fail", "failed"),
    ("fail skip", "failed"),
  )
  var state = State.new()
  run_build(edit state, "b", "r1", [("other", "pass"), ("t", outcomes)])
  expect verdict(edit state, "b")[0] == status
}

test "a build doesn't pass before it has ended, or if its list was never sealed" {
  var state = State.new()
  send_all(edit state, ["OPEN b app r1 60"])
  expect verdict(edit state, "b") == ["listing"]
  send_all(edit state, ["CLOSE b"])
  expect verdict(edit state, "b") == ["incomplete"]

  start_build(edit state, "b2", "r1", ["t"])
  send_all(edit state, ["ASSIGN b2 w t", "RESULT b2 w 1 pass t"])
  expect verdict(edit state, "b2") == ["running"]
  send_all(edit state, ["DONE b2 w"])
  expect verdict(edit state, "b2") == ["passed"]
  expect verdict(edit state, "b") == ["incomplete"]
}

test "a resent result is counted once, and can't stand in for a missing one" {
  var state = State.new()
  start_build(edit state, "b", "r1", ["t", "u"])
  send_all(edit state, ["ASSIGN b w t", "RESULT b w 1 fail t", "RESULT b w 2 pass t"])
  for line in ["RESULT b w 1 fail t", "RESULT b w 2 pass t"] { _ = send(edit state, line) }
  send_all(edit state, ["CLOSE b"])
  expect verdict(edit state, "b") == ["incomplete", "flaky 1 1 t", "missing 0 0 u", "lost w"]
}

// Runs a build of the one test "t" for each step, and returns the verdict on the last.
fn last_verdict(steps: [(Str, Str)]) -> List<Text> {
  var state = State.new()
  for index, (revision, outcomes) in steps {
    run_build(edit state, "b{index + 1}", revision, [("t", outcomes)])
  }

  verdict(edit state, "b{steps.size}")
}

test "a test that changes its answer on one revision is flaky, even across builds" {
  expect last_verdict([("r1", "fail"), ("r1", "pass")]) == ["passed", "flaky 1 0 t"]
  expect last_verdict([("r1", "pass"), ("r2", "pass"), ("r1", "fail")]) == ["failed", "flaky 0 1 t"]
}

test "a test that changes its answer between revisions isn't flaky" {
  expect last_verdict([("r1", "pass"), ("r2", "fail")]) == ["failed", "new 0 1 t"]
  expect last_verdict([("r1", "fail"), ("r2", "pass")]) == ["passed"]
  expect last_verdict([("r1", "fail pass"), ("r2", "fail")]) == ["failed", "new 0 1 t"]
}

test "a failure is longstanding if the last earlier revision that ran the test was broken too" {
  longstanding: List<Text> = ["failed", "longstanding 0 1 t"]
  expect last_verdict([("r1", "fail"), ("r2", "fail")]) == longstanding
  expect last_verdict([("z", "fail"), ("y", "skip"), ("x", ""), ("a", "fail")]) == longstanding
  expect last_verdict([("r1", "fail"), ("r2", "pass"), ("r3", "fail")]) == ["failed", "new 0 1 t"]
}

test "running a revision again doesn't make its breakage longstanding" {
  expect last_verdict([("r1", "fail"), ("r1", "fail")]) == ["failed", "new 0 1 t"]
  expect last_verdict([("r1", "fail"), ("r2", "fail"), ("r1", "fail")]) == ["failed", "new 0 1 t"]
}

test "an earlier build's result doesn't stand in for a missing one" {
  expect last_verdict([("r1", "pass"), ("r1", "")]) == ["incomplete", "missing 0 0 t"]
}

test "suites don't share their history" {
  revision = each("r1", "r2")
  var state = State.new()
  run_build(edit state, "b1", "r1", [("t", "pass"), ("u", "fail")])
  send_all(edit state, ["OPEN b2 windows {revision} 60", "LIST b2 t", "LIST b2 u", "SEAL b2 2"])
  for name in ["t", "u"] {
    send_all(edit state, ["ASSIGN b2 w {name}", "RESULT b2 w 1 fail {name}"])
  }

  expect verdict(edit state, "b2") == ["running", "new 0 1 t", "new 0 1 u"]
}

test "later builds don't change a verdict" {
  var state = State.new()
  run_build(edit state, "b1", "r1", [("t", "fail")])
  run_build(edit state, "b2", "r2", [("t", "fail")])
  run_build(edit state, "b3", "r1", [("t", "pass")])
  run_build(edit state, "b4", "r2", [("t", "pass")])
  expect verdict(edit state, "b1") == ["failed", "new 0 1 t"]
  expect verdict(edit state, "b2") == ["failed", "longstanding 0 1 t"]
}

// ## Revisions that have a parent

// Runs a build of the one test "t" on each revision in turn. It has the revision's name.
fn build_each(edit state: State, steps: [(Str, Str)]) {
  for (revision, outcomes) in steps { run_build(edit state, revision, revision, [("t", outcomes)]) }
}

test "two pull requests are each compared with their base, and not with each other" {
  var state = State.new()
  send_all(edit state, ["PARENT app a1 m1", "PARENT app b1 m1"])
  run_build(edit state, "m1", "m1", [("cart", "fail"), ("login", "pass")])
  for name in ["a1", "b1"] {
    run_build(edit state, name, name, [("cart", "fail"), ("login", "fail")])
    expect send(edit state, "VERDICT {name}") == """
      OK failed listed=2 passed=0 new=1 longstanding=1 flaky=0 missing=0 skipped=0 lost=0
      longstanding 0 1 cart
      new 0 1 login
      END
      """
  }

  expect send(edit state, "SINCE app b1 login") == "OK broken first=b1 good=m1"
  expect send(edit state, "SINCE app b1 cart") == "OK broken first=m1"
  expect send(edit state, "SINCE app m1 login") == "OK unbroken"
  for unknown in ["other b1 cart", "app other cart", "app b1 other"] {
    expect send(edit state, "SINCE {unknown}") == "ERR norun"
  }
}

test "an ancestor that didn't run the test is passed over, even if it runs it later" {
  var state = State.new()
  for n in reverse 2..=5 { send_all(edit state, ["PARENT app r{n} r{n - 1}"]) }
  build_each(edit state, [("r1", "pass"), ("r3", "fail"), ("r4", "skip"), ("r5", "fail")])
  expect verdict(edit state, "r5") == ["failed", "longstanding 0 1 t"]
  expect send(edit state, "SINCE app r5 t") == "OK broken first=r3 good=r1"
  expect send(edit state, "SINCE app r4 t") == "ERR norun"

  build_each(edit state, [("r2", "fail")])
  for build in ["r2", "r3"] { expect verdict(edit state, build) == ["failed", "new 0 1 t"] }
  expect send(edit state, "SINCE app r5 t") == "OK broken first=r2 good=r1"
}

test "a test that was flaky on the parent wasn't broken there" {
  var state = State.new()
  send_all(edit state, ["PARENT app r2 r1", "PARENT app r3 r2"])
  build_each(edit state, [("r1", "fail"), ("r2", "fail pass"), ("r3", "fail")])
  expect verdict(edit state, "r2") == ["passed", "flaky 1 1 t"]
  expect verdict(edit state, "r3") == ["failed", "new 0 1 t"]
  expect send(edit state, "SINCE app r3 t") == "OK broken first=r3 good=r2"
  expect send(edit state, "SINCE app r2 t") == "OK unbroken"
}

test "the order of opening only counts for a revision with no parent" {
  var state = State.new()
  build_each(edit state, [("r1", "fail"), ("r2", "fail")])
  expect verdict(edit state, "r2") == ["failed", "longstanding 0 1 t"]
  expect send(edit state, "SINCE app r2 t") == "OK broken first=r2"

  build_each(edit state, [("r3", "skip")])
  send_all(edit state, ["PARENT app r4 r3"])
  build_each(edit state, [("r4", "fail")])
  expect verdict(edit state, "r4") == ["failed", "new 0 1 t"]
}

test "PARENT gives neither revision a place in the order of opening" {
  var state = State.new()
  send_all(edit state, ["PARENT app child base"])
  build_each(edit state, [("other", "pass"), ("child", "fail"), ("base", "fail")])
  expect verdict(edit state, "base") == ["failed", "longstanding 0 1 t"]
}

test "a parent that comes after a result counts only from the test's next result" {
  (next, line) = each(("fail", "new 0 2 t"), ("skip", "new 0 1 t"))
  var state = State.new()
  build_each(edit state, [("m1", "pass"), ("a1", "fail")])
  start_build(edit state, "b", "b1", ["t"])
  send_all(edit state, ["ASSIGN b w t", "RESULT b w 1 fail t", "PARENT app b1 m1"])
  expect send(edit state, "RESULT b w 1 fail t") == "OK duplicate"
  expect verdict(edit state, "b") == ["running", "longstanding 0 1 t"]
  expect send(edit state, "SINCE app b1 t") == "OK broken first=b1 good=m1"

  send_all(edit state, ["RESULT b w 2 {next} t"])
  expect verdict(edit state, "b") == ["running", line]
}

test "each result is judged by the lineage as it is then, though it grows while the build runs" {
  var state = State.new()
  build_each(edit state, [("r1", "fail")])
  start_build(edit state, "b", "r3", ["t"])
  send_all(edit state, ["PARENT app r3 r2", "ASSIGN b w t", "RESULT b w 1 fail t"])
  expect verdict(edit state, "b") == ["running", "new 0 1 t"]

  send_all(edit state, ["PARENT app r2 r1", "RESULT b w 2 skip t"])
  expect verdict(edit state, "b") == ["running", "longstanding 0 1 t"]

  build_each(edit state, [("r2", "pass")])
  send_all(edit state, ["RESULT b w 3 fail t"])
  expect verdict(edit state, "b") == ["running", "new 0 2 t"]
}

test "a lineage has at most 1,000 ancestors, but a cycle is refused however long it is" {
  set_time_limit(120s)
  var state = State.new()
  for n in 1..=1_500 { send_all(edit state, ["PARENT app r{n} r{n - 1}"]) }
  build_each(edit state, [("r0", "fail"), ("r1001", "fail"), ("r1000", "fail")])
  expect verdict(edit state, "r1001") == ["failed", "new 0 1 t"]
  expect verdict(edit state, "r1000") == ["failed", "longstanding 0 1 t"]
  expect send(edit state, "SINCE app r1000 t") == "OK broken first=r0"
  expect send(edit state, "SINCE app r1001 t") == "OK broken first=r1000"
  expect send(edit state, "PARENT app r0 r1500") == "ERR cycle"
}
