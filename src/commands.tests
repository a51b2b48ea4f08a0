import ./helpers { expect_replies, send_all, start_build }

test "a list is sealed only with its exact count, and then can't grow" {
  var state = State.new()
  expect_replies(edit state, [
    ("LIST b login works", "ERR nobuild"),
    ("OPEN b app r1 60", "OK"),
    ("SEAL b 0", "ERR bad"),
    ("LIST b login works", "OK"),
    ("LIST b login works", "OK duplicate"),
    ("SEAL b 2", "ERR count"),
    ("LIST b café/opens [at 9]", "OK"),
    ("SEAL b 1", "ERR count"),
    ("SEAL b 2", "OK"),
    ("SEAL b 2", "OK duplicate"),
    ("LIST b login works", "OK duplicate"),
    ("LIST b another", "ERR sealed"),
  ])
}

test "a worker can report only a listed test that it has announced" {
  var state = State.new()
  expect_replies(edit state, [
    ("ASSIGN b w1 t", "ERR nobuild"),
    ("OPEN b app r1 60", "OK"),
    ("LIST b t", "OK"),
    ("ASSIGN b w1 t", "ERR unsealed"),
    ("RESULT b w1 1 pass t", "ERR unsealed"),
    ("SEAL b 1", "OK"),
    ("ASSIGN b w1 other", "ERR unlisted"),
    ("RESULT b w1 1 pass other", "ERR unlisted"),
    ("RESULT b w1 1 pass t", "ERR unassigned"),
    ("ASSIGN b w1 t", "OK"),
    ("ASSIGN b w1 t", "OK duplicate"),
    ("RESULT b w2 1 pass t", "ERR unassigned"),
    ("RESULT b w1 1 pass t", "OK"),
  ])
}

test "a resent result is a duplicate, but a retry or another worker's result is new" {
  var state = State.new()
  start_build(edit state, "b", "r1", ["t"])
  send_all(edit state, ["ASSIGN b w1 t", "ASSIGN b w2 t"])
  expect_replies(edit state, [
    ("RESULT b w1 2 fail t", "OK"),
    ("RESULT b w1 2 fail t", "OK duplicate"),
    ("RESULT b w1 2 pass t", "ERR conflict"),
    ("RESULT b w1 1 fail t", "OK"),
    ("RESULT b w2 2 pass t", "OK"),
    ("RESULT b w1 2 fail t", "OK duplicate"),
  ])
}

test "a test has at most 100 workers and 500 results, and a resend still works then" {
  var state = State.new()
  start_build(edit state, "b", "r1", ["t"])
  for n in 1..=100 { send_all(edit state, ["ASSIGN b w{n} t"]) }
  for n in 1..=500 { send_all(edit state, ["RESULT b w1 {n} fail t"]) }
  expect_replies(edit state, [
    ("ASSIGN b w101 t", "ERR quota"),
    ("ASSIGN b w100 t", "OK duplicate"),
    ("RESULT b w1 501 pass t", "ERR quota"),
    ("RESULT b w1 500 fail t", "OK duplicate"),
  ])
}

test "a build ends when every test has a result and every worker is done" {
  var state = State.new()
  start_build(edit state, "b", "r1", ["t", "u"])
  send_all(edit state, [
    "ASSIGN b w1 t",
    "RESULT b w1 1 fail t",
    "RESULT b w1 2 fail t",
    "DONE b w1",
  ])
  expect not state.has_ended("b")

  // This worker starts after the first has finished, and a third has nothing to run.
  send_all(edit state, ["ASSIGN b w2 u", "PING b w3", "RESULT b w2 1 pass u", "DONE b w2"])
  expect not state.has_ended("b")
  send_all(edit state, ["DONE b w3"])
  expect state.has_ended("b")
}

test "a worker that's done can only resend" {
  var state = State.new()
  start_build(edit state, "b", "r1", ["t", "u"])
  send_all(edit state, ["ASSIGN b w1 t", "RESULT b w1 1 fail t", "DONE b w1"])
  expect_replies(edit state, [
    ("ASSIGN b w1 t", "OK duplicate"),
    ("RESULT b w1 1 fail t", "OK duplicate"),
    ("DONE b w1", "OK duplicate"),
    ("ASSIGN b w1 u", "ERR done"),
    ("RESULT b w1 2 pass t", "ERR done"),
    ("PING b w1", "ERR done"),
  ])

  // Its resends didn't put it back to work.
  send_all(edit state, ["ASSIGN b w2 u", "RESULT b w2 1 pass u", "DONE b w2"])
  expect state.has_ended("b")
}

test "a closed build takes nothing new" {
  var state = State.new()
  start_build(edit state, "b", "r1", ["t"])
  send_all(edit state, ["ASSIGN b w1 t", "RESULT b w1 1 fail t", "CLOSE b"])
  send_all(edit state, ["OPEN early app r1 60", "LIST early t", "CLOSE early"])
  expect_replies(edit state, [
    ("RESULT b w1 1 fail t", "OK duplicate"),
    ("SEAL b 1", "OK duplicate"),
    ("CLOSE b", "OK duplicate"),
    ("RESULT b w1 2 pass t", "ERR ended"),
    ("ASSIGN b w2 t", "ERR ended"),
    ("PING b w1", "ERR ended"),
    ("DONE b w1", "ERR ended"),
    ("LIST early u", "ERR ended"),
    ("SEAL early 1", "ERR ended"),
    ("CLOSE other", "ERR nobuild"),
  ])
}
