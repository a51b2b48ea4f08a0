// Reusing a pass from an earlier build.
import tasks
import server/scenarios { start, wait, write_bytes }
import ../main { with_server }
import ./client {
  ask_verdict, expect_each_reply, resend_after_faults, send, send_all, set_up, status_line,
  whole_build,
}

with scenarios

test "a reused pass ends its build at once if it was the last one missing, and survives a kill" {
  name = "cart adds up"
  status = status_line("passed", passed: 1)
  with_server(() => {
    set_up("b1", [name])
    send_all("w", ["ASSIGN b1 w {name}", "RESULT b1 w 1 pass {name}"])
    send_all("w", ["RESULT b1 w 2 pass {name}", "DONE b1 w"])
    set_up("b2", [name])
    expect send("ci", ["REUSE b2 b1 {name}", "STATUS b2"]) == ["OK", status]
    scenarios.kill()
    start([])
    expect send("again", ["REUSE b2 b1 {name}", "STATUS b2"]) == ["OK duplicate", status]
  })
}

test "REUSE's refusals come in order, and leave the connection open" {
  with_server(() => {
    set_up("b1", ["a"])
    send_all("w", ["ASSIGN b1 w a", "RESULT b1 w 1 pass a"])
    expect_each_reply("ci", [
      ("OPEN b2 s r 60", "OK"),
      ("LIST b2 a", "OK"),
      ("REUSE b2 b1", "ERR bad"),
      ("REUSE b2 nope a", "ERR nobuild"),
      ("REUSE nope b1 a", "ERR nobuild"),
      ("REUSE b2 b1 a", "ERR unsealed"),
      ("SEAL b2 1", "OK"),
      ("REUSE b2 b1 z", "ERR unlisted"),
      ("REUSE b2 b1 a", "ERR nopass"),
      ("REUSE b2 b2 a", "ERR nopass"),
      ("DONE b1 w", "OK"),
      ("REUSE b2 b1 a", "OK"),
    ])
  })
}

test "a build waits for as long as REUSE is resent, and then ends" {
  with_server(() => {
    send_all("earlier", whole_build("b1", "r", "a", "pass"))
    set_up("b2", ["a", "b"], timeout: 3)
    for n in 0..8 {
      wait(1s)
      expect send("ci", ["REUSE b2 b1 a"]) == [if n == 0 { "OK" } else { "OK duplicate" }]
    }

    expect send("ci", ["STATUS b2"])[0].starts_with("OK running ")
    expect write_bytes("ci", "STATUS b2 20\n", 20s).bytes()
      == status_line("incomplete", passed: 1, missing: 1) + "\n"
  })
}

test "a new REUSE starts its build's wait again, and a refused one doesn't" {
  with_server(() => {
    send_all("earlier", whole_build("b1", "r", "a", "pass"))
    set_up("b", ["a", "t"])
    wait(50s)
    send_all("ci", ["REUSE b b1 a"])
    wait(50s)
    expect send("ci", ["REUSE b b1 t"]) == ["ERR nopass"]
    expect ask_verdict("b")[0] == "running"
    wait(15s)
    expect ask_verdict("b") == ["incomplete", "missing 0 0 t", "END"]
  })
}

test "REUSE keeps no worker alive" {
  with_server(() => {
    send_all("earlier", whole_build("b1", "r", "a", "pass"))
    set_up("b", ["a"])
    send_all("w", ["PING b w"])
    wait(50s)
    expect send("ci", ["REUSE b b1 a", "REUSE b b1 a"]) == ["OK", "OK duplicate"]
    expect ask_verdict("b") == ["running", "END"]
    wait(15s)
    expect ask_verdict("b") == ["passed", "lost w", "END"]
  })
}

test "a pass that's reused on two connections at once, while a worker reports, is counted once" {
  with_server(() => {
    send_all("earlier", whole_build("b1", "r", "a", "pass"))
    set_up("b", ["a"])
    send_all("w", ["ASSIGN b w a"])
    lines = ["REUSE b b1 a", "REUSE b b1 a", "RESULT b w 1 fail a"]
    replies = simulate(only: [], () => tasks.map_index(3, i => send("c-{i}", [lines[i]])[0]))
    expect replies.sorted() == ["OK", "OK", "OK duplicate"]
    expect ask_verdict("b") == ["running", "flaky 1 1 a", "END"]
  })
}

test "whatever fails, a confirmed REUSE is kept, and sending it again ends the build" {
  set_time_limit(120s)
  with_server(() => {
    send_all("earlier", whole_build("b1", "r", "a", "pass"))
    set_up("b", ["a"])
    resend_after_faults(["REUSE b b1 a"])
    expect ask_verdict("b") == ["passed", "END"]
  })
}
