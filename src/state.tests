// These tests reach into a State, to try what commands can't bring about, or only slowly.
import ./helpers { run_build, send, send_all, start_build }

// Returns a State whose build "b" is running. Its test "t" has failed, and "u" has no result.
fn running_state() -> State {
  var state = State.new()
  _ = state.open("b", Plan { suite: "app", revision: "r1", timeout: 60 })
  for name in ["t", "u"] { _ = state.list("b", "{name}") }
  _ = state.seal("b", 2)
  _ = state.assign("b", "w", "t")
  _ = state.record("b", "t", ResultId { worker: "w", attempt: 1 }, :failure)
  state
}

// ## The rules
// These tests break each rule in `State.rules` on purpose, which the commands never do.

fn is_allowed(before: State, make_edit: fn(edit State) fails Rejection) -> Bool {
  var after = copy before, tx = saved_state.fake_tx("", Moment.epoch())
  make_edit(edit after)
  saved_state.run_rules(before, after, edit tx)
  tx.broken_rule is none
}

test "a result can be added, but neither it nor a listed test can be removed" {
  before = running_state()
  expect is_allowed(before, state => {
    _ = state.record("b", "t", ResultId { worker: "w", attempt: 2 }, :pass)
  })

  expect not is_allowed(before, state => state.entries.put(("b", "t"), Entry.new()))
  expect not is_allowed(before, state => state.entries.remove(("b", "u")))
}

test "a reused pass can't be removed" {
  var before = running_state(), entry = Entry.new()
  entry.reuse_pass()
  before.entries.put(("b", "u"), entry)
  expect is_allowed(before, state => { _ = state.assign("b", "w", "u") })
  expect not is_allowed(before, state => state.entries.put(("b", "u"), Entry.new()))
}

test "nothing can change in a build that has ended" {
  var before = running_state()
  _ = before.close("b")
  expect is_allowed(before, state => { _ = state.close("b") })
  expect not is_allowed(before, state => state.entries.put(("b", "new"), Entry.new()))
  expect not is_allowed(before, state => state.departed.remove(("b", "w")))
  expect not is_allowed(before, state => {
    _ = state.builds.update("b", build => { build.has_ended = false })
  })
}

test "a parent can be added, but not changed or removed" {
  var before = State.new()
  _ = before.link("app", "r2", "r1")
  expect is_allowed(before, state => { _ = state.link("app", "r1", "r0") })
  expect not is_allowed(
    before,
    state => history.overwrite_parent(edit state.history, "app", "r2", "r0"),
  )
  expect not is_allowed(
    before,
    state => history.overwrite_parent(edit state.history, "app", "r2", none),
  )
}

// ## Silence

test "a worker that speaks just before the watchdog acts isn't lost, and its build goes on" {
  var state = running_state()
  [worker_pulse] = state.pulses() else panic("one worker is at work")
  _ = state.ping("b", "w")
  state.give_up(worker_pulse)
  expect state.working.has(("b", "w"))

  _ = state.finish("b", "w")
  [build_pulse] = state.pulses() else panic("the build is open")
  _ = state.ping("b", "late")
  state.give_up(build_pulse)
  expect not state.has_ended("b")
}

// ## Older data

test "a build that an older server passed on a reused pass stays so, but one still running fails" {
  var state = State.new()
  run_build(edit state, "b1", "r", [("a", "pass")])
  for id in ["ended", "running"] {
    start_build(edit state, id, "r", ["a"])
    send_all(edit state, ["ASSIGN {id} w a", "RESULT {id} w 1 fail a", "REUSE {id} b1 a"])
  }

  state.depart("ended", "w", :done)
  _ = state.builds.update("ended", build => { build.has_ended = true })

  expect send(edit state, "CLOSE ended") == "OK duplicate"
  expect send(edit state, "STATUS ended").starts_with("OK passed ")
  send_all(edit state, ["DONE running w"])
  expect send(edit state, "STATUS running").starts_with("OK failed ")
}

// ## Quotas

test "a list has at most a million tests" {
  var state = State.new()
  _ = state.open("b", Plan { suite: "app", revision: "r1", timeout: 60 })
  _ = state.builds.update("b", build => { build.listed = 999_999 })
  expect state.list("b", "last") == :accepted
  expect state.list("b", "too many") fails :quota
  expect state.seal("b", 1_000_000) == :accepted
}

test "at most 10,000 builds are open, and ending one makes room" {
  set_time_limit(120s)
  var state = State.new()
  plan = Plan { suite: "app", revision: "r1", timeout: 60 }
  for n in 0..10_000 { _ = state.open("b{n}", plan) }
  expect state.open("next", plan) fails :quota
  _ = state.close("b0")
  expect state.open("next", plan) == :accepted
}

test "a build has at most 10,000 workers, and a lost one keeps its place" {
  set_time_limit(120s)
  var state = running_state()
  state.give_up(state.pulses()[0])
  for n in 1..10_000 { _ = state.ping("b", "w{n}") }
  expect state.ping("b", "stranger") fails :quota
  expect state.ping("b", "w") == :accepted
}

test "at most 100,000 workers are at work" {
  set_time_limit(120s)
  var state = running_state()
  for n in 1..100_000 { state.working.put(("other", "w{n}"), AtWork { activity: 0 }) }
  expect state.ping("b", "next") fails :quota
  expect state.finish("b", "w") == :accepted
  expect state.ping("b", "next") == :accepted
}
