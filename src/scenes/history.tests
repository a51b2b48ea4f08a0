// What's known of earlier revisions, by the order of opening and by PARENT.
import tasks
import server/scenarios { power_loss, start, wait }
import ../main { with_server }
import ./client {
  ask_verdict, expect_each_reply, resend_after_faults, send, send_all, set_up, status_line,
  whole_build,
}

with scenarios

// This tries `History.is_cut_at` on saved rows, where positions 255 and 256 differ in two bytes.
test "an old revision that's run again is compared with the one before it, after a restart" {
  set_time_limit(120s)
  with_server(() => {
    var lines = List<Text>()
    for n in 0..255 { lines.append(whole_build("b{n}", "r{n}", "t", "pass")) }
    for (n, outcome) in [(255, "fail"), (256, "skip"), (257, "skip"), (258, "fail")] {
      lines.append(whole_build("b{n}", "r{n}", "t", outcome))
    }

    send_all("ci", lines)
    power_loss()
    start([])
    for (n, line) in [
      (255, "new 0 1 t"),
      (257, "longstanding 0 1 t"),
      (254, "flaky 0 1 t"),
      (259, "longstanding 0 1 t"),
    ] {
      send_all("again", whole_build("again{n}", "r{n}", "t", "fail"))
      expect (n, send("reader", ["VERDICT again{n}"])[1]) == (n, "{line}")
    }
  })
}

test "a parent survives a kill, and no reply to PARENT or SINCE closes the connection" {
  with_server(() => {
    send_all("ci", ["PARENT s b a", "PARENT s c b"])
    scenarios.kill()
    start([])
    expect_each_reply("again", [
      ("PARENT s b a", "OK duplicate"),
      ("PARENT s b x", "ERR conflict"),
      ("PARENT s b c", "ERR conflict"),
      ("PARENT s a c", "ERR cycle"),
      ("PARENT s a a", "ERR cycle"),
      ("PARENT other a c", "OK"),
      ("PARENT s a", "ERR bad"),
      ("PARENT s a x y", "ERR bad"),
      ("SINCE s a", "ERR bad"),
      ("SINCE s c t", "ERR norun"),
      ("PARENT s a x", "OK"),
    ])
  })
}

test "of two links that race and can't both stand, just one is accepted" {
  (rival, refusal) = each(
    ("PARENT s a b", "ERR cycle"),
    ("PARENT s b x", "ERR conflict"),
    ("PARENT s b a", "OK duplicate"),
  )
  with_server(() => {
    lines = ["PARENT s b a", rival]
    replies = simulate(only: [], () => tasks.map_index(2, i => send("ci-{i}", [lines[i]])[0]))
    expect replies.has("OK") and replies.has(refusal)
  })
}

test "whatever fails, a confirmed parent is kept, and a cycle is still refused" {
  set_time_limit(120s)
  with_server(() => {
    resend_after_faults(["PARENT s b a", "PARENT s d c", "PARENT s c b"])
    expect send("last", ["PARENT s a d"]) == ["ERR cycle"]
  })
}

test "SINCE sees the lines streamed before it, and doesn't wait for a build to end" {
  with_server(() => {
    send_all("before", whole_build("base", "r0", "t", "pass"))
    power_loss()
    start([])
    set_up("b", ["t"], revision: "r1")
    send_all("w", ["ASSIGN b w t"])
    expect send("w", [
      "SINCE s r1 t",
      "RESULT b w 1 fail t",
      "SINCE s r1 t",
      "PARENT s r1 r0",
      "SINCE s r1 t\r",
      "SINCE s r0 t",
    ])
      == [
        "ERR norun",
        "OK",
        "OK broken first=r1",
        "OK",
        "OK broken first=r1 good=r0",
        "OK unbroken",
      ]
  })
}

test "PARENT and SINCE keep no build open, and no worker alive" {
  with_server(() => {
    send_all("ci", ["OPEN b s r 3", "LIST b t", "SEAL b 1", "PING b w"])
    send_all("ci", ["OPEN listing s r 3", "LIST listing t"])
    for n in 0..10 {
      wait(1s)
      expect send("ci", ["PARENT s r r0", "PARENT s r{n} r{n + 1}", "SINCE s r t"])
        == [if n == 0 { "OK" } else { "OK duplicate" }, "OK", "ERR norun"]
    }

    expect send("ci", ["STATUS listing"]) == [status_line("incomplete", missing: 1)]
    expect ask_verdict("b") == ["incomplete", "missing 0 0 t", "lost w", "END"]
  })
}
