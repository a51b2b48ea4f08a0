import ./helpers { expect_replies, run_build, send, send_all, start_build }

test "OPEN is a duplicate only if its plan is the same, and doesn't open an ended build again" {
  var state = State.new()
  expect_replies(edit state, [
    ("OPEN b s r 60", "OK"),
    ("OPEN b s r 61", "ERR conflict"),
    ("OPEN b s r 060", "OK duplicate"),
    ("CLOSE b", "OK"),
    ("OPEN b s r 60", "OK duplicate"),
  ])
  expect send(edit state, "STATUS b")
    == "OK incomplete listed=0 passed=0 new=0 longstanding=0 flaky=0 missing=0 skipped=0 lost=0"
}

test "a test's name is taken just as it's written, unless it's unsafe to print" {
  var state = State.new()
  expect_replies(edit state, [
    ("OPEN b s r 60", "OK"),
    ("LIST b a\tb", "ERR bad"),
    ("LIST b a\u{202e}b", "ERR bad"),
  ])
  send_all(edit state, ["LIST b a b", "LIST b A b", "LIST b a  b", "SEAL b 3"])
}

test "a list is sealed only with its exact count, and then can't grow" {
  var state = State.new()
  expect_replies(edit state, [
    ("LIST b login works", "ERR nobuild"),
    ("OPEN b app r1 60", "OK"),
    ("SEAL b 0", "ERR bad"),
    ("LIST b login works", "OK"),
    ("LIST b login works", "OK duplicate"),
    ("SEAL b 2", "ERR count"),
    ("LIST b café/opens [at 9]", "OK"),
    ("SEAL b 1", "ERR count"),
    ("SEAL b 2", "OK"),
    ("SEAL b 2", "OK duplicate"),
    ("LIST b login works", "OK duplicate"),
    ("LIST b another", "ERR sealed"),
  ])
}

test "a worker can report only a listed test that it has announced" {
  var state = State.new()
  expect_replies(edit state, [
    ("ASSIGN b w1 t", "ERR nobuild"),
    ("OPEN b app r1 60", "OK"),
    ("LIST b t", "OK"),
    ("ASSIGN b w1 t", "ERR unsealed"),
    ("RESULT b w1 1 pass t", "ERR unsealed"),
    ("SEAL b 1", "OK"),
    ("ASSIGN b w1 other", "ERR unlisted"),
    ("RESULT b w1 1 pass other", "ERR unlisted"),
    ("RESULT b w1 1 pass t", "ERR unassigned"),
    ("ASSIGN b w1 t", "OK"),
    ("ASSIGN b w1 t", "OK duplicate"),
    ("RESULT b w2 1 pass t", "ERR unassigned"),
    ("RESULT b w1 1 pass t", "OK"),
  ])
}

test "a resent result is a duplicate, but a retry or another worker's result is new" {
  var state = State.new()
  start_build(edit state, "b", "r1", ["t"])
  send_all(edit state, ["ASSIGN b w1 t", "ASSIGN b w2 t"])
  expect_replies(edit state, [
    ("RESULT b w1 2 fail t", "OK"),
    ("RESULT b w1 2 fail t", "OK duplicate"),
    ("RESULT b w1 2 pass t", "ERR conflict"),
    ("RESULT b w1 1 fail t", "OK"),
    ("RESULT b w2 2 pass t", "OK"),
    ("RESULT b w1 2 fail t", "OK duplicate"),
  ])
}

test "an attempt is the same with leading zeros, and can't have a sign" {
  var state = State.new()
  start_build(edit state, "b", "r", ["t"])
  send_all(edit state, ["ASSIGN b w t", "RESULT b w 1 fail t"])
  expect_replies(edit state, [
    ("RESULT b w 01 fail t", "OK duplicate"),
    ("RESULT b w 001 pass t", "ERR conflict"),
    ("RESULT b w +2 pass t", "ERR bad"),
  ])
  expect send(edit state, "VERDICT b") == """
    OK running listed=1 passed=0 new=1 longstanding=0 flaky=0 missing=0 skipped=0 lost=0
    new 0 1 t
    END
    """
}

test "a test has at most 100 workers and 500 results, and a resend still works then" {
  var state = State.new()
  start_build(edit state, "b", "r1", ["t"])
  for n in 1..=100 { send_all(edit state, ["ASSIGN b w{n} t"]) }
  for n in 1..=500 { send_all(edit state, ["RESULT b w1 {n} fail t"]) }
  expect_replies(edit state, [
    ("ASSIGN b w101 t", "ERR quota"),
    ("ASSIGN b w100 t", "OK duplicate"),
    ("RESULT b w1 501 pass t", "ERR quota"),
    ("RESULT b w1 500 fail t", "OK duplicate"),
  ])
}

test "a build ends when every test has a result and every worker is done" {
  var state = State.new()
  start_build(edit state, "b", "r1", ["t", "u"])
  send_all(edit state, [
    "ASSIGN b w1 t",
    "RESULT b w1 1 fail t",
    "RESULT b w1 2 fail t",
    "DONE b w1",
  ])
  expect not state.has_ended("b")

  // This worker starts after the first has finished, and a third has nothing to run.
  send_all(edit state, ["ASSIGN b w2 u", "PING b w3", "RESULT b w2 1 pass u", "DONE b w2"])
  expect not state.has_ended("b")
  send_all(edit state, ["DONE b w3"])
  expect state.has_ended("b")
}

test "a worker that's done can only resend" {
  var state = State.new()
  start_build(edit state, "b", "r1", ["t", "u"])
  send_all(edit state, ["ASSIGN b w1 t", "RESULT b w1 1 fail t", "DONE b w1"])
  expect_replies(edit state, [
    ("ASSIGN b w1 t", "OK duplicate"),
    ("RESULT b w1 1 fail t", "OK duplicate"),
    ("DONE b w1", "OK duplicate"),
    ("ASSIGN b w1 u", "ERR done"),
    ("RESULT b w1 2 pass t", "ERR done"),
    ("PING b w1", "ERR done"),
  ])

  // Its resends didn't put it back to work.
  send_all(edit state, ["ASSIGN b w2 u", "RESULT b w2 1 pass u", "DONE b w2"])
  expect state.has_ended("b")
}

test "a closed build takes nothing new" {
  var state = State.new()
  start_build(edit state, "b", "r1", ["t"])
  send_all(edit state, ["ASSIGN b w1 t", "RESULT b w1 1 fail t", "CLOSE b"])
  send_all(edit state, ["OPEN early app r1 60", "LIST early t", "CLOSE early"])
  expect_replies(edit state, [
    ("RESULT b w1 1 fail t", "OK duplicate"),
    ("SEAL b 1", "OK duplicate"),
    ("CLOSE b", "OK duplicate"),
    ("RESULT b w1 2 pass t", "ERR ended"),
    ("ASSIGN b w2 t", "ERR ended"),
    ("PING b w1", "ERR ended"),
    ("DONE b w1", "ERR ended"),
    ("LIST early u", "ERR ended"),
    ("SEAL early 1", "ERR ended"),
    ("CLOSE other", "ERR nobuild"),
  ])
}

// ## Reusing a pass

test "a rerun only has to run what didn't pass" {
  var state = State.new()
  start_build(edit state, "b1", "r", ["a", "b", "c"])
  for name in ["a", "b"] {
    send_all(edit state, ["ASSIGN b1 w {name}", "RESULT b1 w 1 pass {name}"])
  }

  send_all(edit state, ["CLOSE b1"])
  start_build(edit state, "b2", "r", ["a", "b", "c"])
  expect_replies(edit state, [
    ("REUSE b2 b1 a", "OK"),
    ("REUSE b2 b1 b", "OK"),
    ("REUSE b2 b1 c", "ERR nopass"),
  ])
  expect send(edit state, "STATUS b2")
    == "OK running listed=3 passed=2 new=0 longstanding=0 flaky=0 missing=1 skipped=0 lost=0"

  send_all(edit state, ["ASSIGN b2 w c", "RESULT b2 w 1 pass c", "DONE b2 w"])
  expect send(edit state, "VERDICT b2")
    == "OK passed listed=3 passed=3 new=0 longstanding=0 flaky=0 missing=0 skipped=0 lost=0\nEND"
}

test "a test that failed, was flaky, was skipped or wasn't listed has to run again" {
  var state = State.new()
  run_build(edit state, "b1", "r", [("a", "fail"), ("b", "fail pass"), ("c", "skip")])
  start_build(edit state, "b2", "r", ["a", "b", "c", "d"])
  for name in ["a", "b", "c", "d"] {
    expect send(edit state, "REUSE b2 b1 {name}") == "ERR nopass"
  }

  expect send(edit state, "STATUS b2")
    == "OK running listed=4 passed=0 new=0 longstanding=0 flaky=0 missing=4 skipped=0 lost=0"
}

test "a reused pass can be reused in turn, and a second from any build is a duplicate" {
  var state = State.new()
  run_build(edit state, "b1", "r", [("a", "pass")])
  start_build(edit state, "b2", "r", ["a", "b"])
  send_all(edit state, ["REUSE b2 b1 a", "CLOSE b2"])
  expect send(edit state, "VERDICT b2") == """
    OK incomplete listed=2 passed=1 new=0 longstanding=0 flaky=0 missing=1 skipped=0 lost=0
    missing 0 0 b
    END
    """

  start_build(edit state, "b3", "r", ["a", "b"])
  expect_replies(edit state, [
    ("REUSE b3 b2 a", "OK"),
    ("REUSE b3 b1 a", "OK duplicate"),
    ("REUSE b3 b3 a", "OK duplicate"),
    ("REUSE b3 nope a", "ERR nobuild"),
  ])
}

test "a build that has ended takes no reused pass" {
  var state = State.new()
  run_build(edit state, "b1", "r", [("a", "pass")])
  run_build(edit state, "b2", "r", [("a", ""), ("b", "")])
  verdict = send(edit state, "VERDICT b2")
  expect_replies(edit state, [
    ("REUSE b2 b1 a", "ERR ended"),
    ("REUSE b2 b1 b", "ERR nopass"),
    ("REUSE b1 b1 a", "ERR ended"),
  ])
  expect send(edit state, "VERDICT b2") == verdict
}

test "a pass from another suite or revision is refused, so a breakage isn't called flaky" {
  code = each("app r2", "other r")
  var state = State.new()
  run_build(edit state, "b1", "r", [("a", "pass")])
  send_all(edit state, ["OPEN b2 {code} 60", "LIST b2 a", "LIST b2 b", "SEAL b2 2"])
  expect_replies(edit state, [("REUSE b2 b1 a", "ERR mismatch"), ("REUSE b2 b1 b", "ERR nopass")])
  send_all(edit state, ["ASSIGN b2 w a", "RESULT b2 w 1 fail a"])
  expect send(edit state, "VERDICT b2").lines()[1] == "new 0 1 a"
}

test "a reused pass counts once beside a worker's failure, and its build waits for the worker" {
  (reuse, report) = ("REUSE b2 b1 a", "RESULT b2 w 1 fail a")
  (first, second) = each((reuse, report), (report, reuse))
  var state = State.new()
  run_build(edit state, "b1", "r", [("a", "pass pass")])
  start_build(edit state, "b2", "r", ["a"])
  send_all(edit state, ["ASSIGN b2 w a", first, second])
  expect send(edit state, reuse) == "OK duplicate"
  expect not state.has_ended("b2")

  send_all(edit state, ["DONE b2 w"])
  expect send(edit state, "VERDICT b2") == """
    OK failed listed=1 passed=0 new=0 longstanding=0 flaky=1 missing=0 skipped=0 lost=0
    flaky 1 1 a
    END
    """
}

test "only a worker's pass excuses a failure, and not a reused one" {
  (retry, status, line) = each(("skip", "failed", "flaky 1 1 a"), ("pass", "passed", "flaky 2 1 a"))
  var lines: List<Text> = [
    "ASSIGN b2 w a",
    "RESULT b2 w 1 fail a",
    "RESULT b2 w 2 {retry} a",
    "DONE b2 w",
  ]
  lines.insert(each(0..=3), "REUSE b2 b1 a")
  var state = State.new()
  run_build(edit state, "b1", "r", [("a", "pass")])
  start_build(edit state, "b2", "r", ["a", "other"])
  send_all(edit state, ["ASSIGN b2 w other", "RESULT b2 w 1 pass other"])
  send_all(edit state, lines.map(it => it[..]))
  expect send(edit state, "VERDICT b2") == """
    OK {status} listed=2 passed=1 new=0 longstanding=0 flaky=1 missing=0 skipped=0 lost=0
    {line}
    END
    """
}

test "a reused pass is flaky if the test has since failed on its revision" {
  var state = State.new()
  run_build(edit state, "b1", "r", [("a", "pass")])
  run_build(edit state, "b2", "r", [("a", "fail")])
  for build in ["b3", "b4"] { start_build(edit state, build, "r", ["a"]) }
  expect_replies(edit state, [("REUSE b3 b1 a", "OK"), ("REUSE b4 b3 a", "ERR nopass")])
  expect send(edit state, "VERDICT b3") == """
    OK passed listed=1 passed=0 new=0 longstanding=0 flaky=1 missing=0 skipped=0 lost=0
    flaky 1 0 a
    END
    """
}

test "a reused pass is one of a test's 500 results" {
  (reuse, report) = ("REUSE b2 b1 a", "RESULT b2 w 500 skip a")
  (last, too_many) = each((reuse, report), (report, reuse))
  var state = State.new()
  run_build(edit state, "b1", "r", [("a", "pass")])
  start_build(edit state, "b2", "r", ["a"])
  send_all(edit state, ["ASSIGN b2 w a"])
  for n in 1..500 { send_all(edit state, ["RESULT b2 w {n} skip a"]) }
  expect_replies(edit state, [(last, "OK"), (too_many, "ERR quota"), (last, "OK duplicate")])
}
