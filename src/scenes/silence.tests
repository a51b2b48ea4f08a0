// When the server gives up on a worker or a build that has gone silent.
import server/scenarios { power_loss, set_disk_fault, start, wait, write_bytes }
import ../main { with_server }
import ./client { ask_verdict, send, send_all, set_up, status_line }

with scenarios

test "a dead worker's tests are missing, after one timeout for it and one for a replacement" {
  with_server(() => {
    set_up("b", ["t", "u"])
    _ = send("w1", ["ASSIGN b w1 t", "ASSIGN b w1 u", "RESULT b w1 1 pass t"])
    wait(58s)
    expect ask_verdict("b") == ["running", "missing 0 0 u", "END"]
    wait(5s)
    expect ask_verdict("b") == ["running", "missing 0 0 u", "lost w1", "END"]
    wait(55s)
    expect ask_verdict("b")[0] == "running"
    wait(6s)
    expect ask_verdict("b") == ["incomplete", "missing 0 0 u", "lost w1", "END"]
    expect send("w1", ["RESULT b w1 1 pass u"]) == ["ERR ended"]
  })
}

test "a replacement can finish a dead worker's tests" {
  with_server(() => {
    set_up("b", ["t"])
    _ = send("w1", ["ASSIGN b w1 t"])
    _ = send("w2", ["ASSIGN b w2 t", "RESULT b w2 1 pass t", "DONE b w2"])
    expect ask_verdict("b") == ["running", "END"]
    wait(63s)
    expect ask_verdict("b") == ["passed", "lost w1", "END"]
  })
}

test "a lost worker can come back while its build runs" {
  with_server(() => {
    set_up("b", ["t"])
    _ = send("w", ["ASSIGN b w t"])
    wait(90s)
    expect send("w", ["RESULT b w 1 pass t"]) == ["OK"]
    expect ask_verdict("b") == ["running", "END"]
    expect send("w", ["DONE b w"]) == ["OK"]
    expect ask_verdict("b") == ["passed", "END"]
  })
}

test "a ping or a resend keeps its own worker alive, and no other" {
  line = each("PING b slow", "ASSIGN b slow t")
  with_server(() => {
    set_up("b", ["t"])
    _ = send("w", ["ASSIGN b slow t", "PING b dead"])
    for _ in 0..4 {
      wait(50s)
      expect send("w", [line])[0].starts_with("OK")
    }

    expect ask_verdict("b") == ["running", "missing 0 0 t", "lost dead", "END"]
  })
}

test "a build that nobody works on ends by itself" {
  with_server(() => {
    _ = send("ci", ["OPEN b s r1 60"])
    wait(50s)
    _ = send("ci", ["LIST b t"])
    wait(50s)
    expect ask_verdict("b")[0] == "listing"
    wait(15s)
    expect ask_verdict("b") == ["incomplete", "missing 0 0 t", "END"]
  })
}

test "a CI that's resending its list keeps its build" {
  with_server(() => {
    send_all("ci", ["OPEN b s r 3", "LIST b t"])
    for _ in 0..8 {
      wait(1s)
      expect send("ci", ["LIST b t"]) == ["OK duplicate"]
    }

    expect send("ci", ["SEAL b 1", "STATUS b"]) == ["OK", status_line("running", missing: 1)]
  })
}

test "a build waits for as long as its list keeps coming, and then for one more timeout" {
  set_time_limit(120s)
  (timeout, is_disk_slow) = (each(1, 3), each(false, true))
  pattern = each("nnnnnn", "nrrrrr", "nrnrnr", "nrrnnr")  // Each line is new or resent.
  with_server(() => {
    send_all("ci", ["OPEN b s r1 {timeout}"])
    if is_disk_slow { set_disk_fault(:slow(4s)) }

    var listed = 0, replies = List<u8>(), expected = ""
    for kind in pattern.bytes {
      if kind == 'n' { listed += 1 }
      expected.add(if kind == 'n' { "OK\n" } else { "OK duplicate\n" })

      // A write takes up to 200 ms, so the lines come just under a timeout apart.
      replies.append(write_bytes("ci", "LIST b t{listed}\n", 100ms).bytes())
      wait(Duration.from_seconds(timeout) - 250ms)
    }

    expect ask_verdict("b")[0] == "listing"
    set_disk_fault(:ok)
    wait(15s)
    replies.append(write_bytes("ci", "", 100ms).bytes())
    expect replies.utf8_lossy() == expected
    expect ask_verdict("b")[0] == "incomplete"
  })
}

test "resending a sealed list doesn't keep its build open" {
  with_server(() => {
    set_up("b", ["t"], timeout: 3)
    for _ in 0..8 {
      wait(1s)
      expect send("ci", ["OPEN b s r 3", "LIST b t", "SEAL b 1"])
        == ["OK duplicate", "OK duplicate", "OK duplicate"]
    }

    expect send("ci", ["STATUS b"]) == [status_line("incomplete", missing: 1)]
  })
}

test "a resent OPEN, a rejected command and a reader don't keep a build open" {
  with_server(() => {
    send_all("ci", ["OPEN b s r 3", "LIST b t"])
    for _ in 0..8 {
      wait(1s)
      expect send("ci", ["OPEN b s r 3", "SEAL b 2"]) == ["OK duplicate", "ERR count"]
      _ = ask_verdict("b")
    }

    expect send("ci", ["STATUS b"]) == [status_line("incomplete", missing: 1)]
  })
}

test "sealing a list gives its workers a whole timeout to turn up" {
  with_server(() => {
    send_all("ci", ["OPEN b s r1 60", "LIST b t"])
    wait(50s)
    send_all("ci", ["SEAL b 1"])
    wait(50s)
    expect ask_verdict("b")[0] == "running"
    wait(15s)
    expect ask_verdict("b") == ["incomplete", "missing 0 0 t", "END"]
  })
}

// The proofs can't read the index of open builds, which is how the watchdog finds them.
test "each open build ends after its own timeout, whatever its stage, even across a restart" {
  restarts = each(false, true)
  with_server(() => {
    lines: List<Text> = [
      "OPEN empty s r1 10",
      "OPEN sealed s r1 30",
      "LIST sealed t",
      "SEAL sealed 1",
      "OPEN abandoned s r1 25",
      "LIST abandoned t",
      "SEAL abandoned 1",
      "ASSIGN abandoned w t",
      "OPEN patient s r1 3600",
    ]
    send_all("ci", lines)
    if restarts {
      power_loss()
      start([])
    }

    expect statuses() == ["listing", "running", "running", "listing"]
    wait(15s)
    expect statuses() == ["incomplete", "running", "running", "listing"]
    wait(20s)
    expect statuses() == ["incomplete", "incomplete", "running", "listing"]
    wait(20s)
    expect statuses() == ["incomplete", "incomplete", "incomplete", "listing"]
  })
}

fn statuses() -> List<Text> {
  replies = send("reader", ["STATUS empty", "STATUS sealed", "STATUS abandoned", "STATUS patient"])
  replies.map(reply => "{reply.words().list()[1]}")
}

test "more dead workers than fit in one change are all lost at once, and a live one isn't" {
  set_time_limit(120s)
  with_server(() => {
    set_up("b", ["t"])
    pings = List.filled_by(1_001, n => "PING b w{n}")
    send_all("w", pings)
    expect send("w", ["ASSIGN b live t"]) == ["OK"]
    wait(30s)
    expect send("w", ["RESULT b live 1 pass t"]) == ["OK"]
    wait(32s)
    expect send("reader", ["STATUS b"]) == [status_line("running", passed: 1, lost: 1_001)]
    expect send("w", ["DONE b live"]) == ["OK"]
    expect ask_verdict("b")[0] == "passed"
  })
}

test "the server's own trouble isn't counted as a worker's silence" {
  trouble = each("restart", "date", "disk")
  with_server(() => {
    set_up("b", ["t"])
    _ = send("w", ["ASSIGN b w t"])
    match trouble {
      "restart" => {
        scenarios.kill()
        wait(1h, jumps: 1)
        start([])
      }
      "date" => scenarios.move_clock(24h)
      else => {
        set_disk_fault(:full)
        wait(130s)
        set_disk_fault(:ok)
      }
    }

    wait(30s)
    expect ask_verdict("b") == ["running", "missing 0 0 t", "END"]
    wait(100s)
    expect ask_verdict("b") == ["incomplete", "missing 0 0 t", "lost w", "END"]
  })
}

test "a worker whose pings couldn't be saved can still report its retry" {
  with_server(() => {
    set_up("b", ["t"])
    send_all("w", ["ASSIGN b w t", "RESULT b w 1 fail t"])
    set_disk_fault(:full)
    for n in 0..5 {
      wait(10s)
      expect send("w-{n}", ["PING b w"]) == ["ERR down"]
    }

    wait(7s)
    set_disk_fault(:ok)
    wait(5s)
    send_all("again", ["RESULT b w 2 pass t", "DONE b w"])
    expect ask_verdict("b") == ["passed", "flaky 1 1 t", "END"]
  })
}

// The client speaks every 8 seconds, and may be silent for 10. The store fails for `length`, which
// tries an outage that ends at each point of the first timeout and of the second.
test "a client that keeps trying is never given up on, whenever the store recovers" {
  set_time_limit(120s)
  (is_worker, fails_syncs, length) = (each(true, false), each(false, true), each(9..=24))
  with_server(() => {
    send_all("ci", ["OPEN b s r1 10", "LIST b t"])
    if is_worker {
      send_all("w", ["SEAL b 1", "ASSIGN b w t", "RESULT b w 1 fail t"])
    }

    set_disk_fault(if fails_syncs { :error } else { :full })

    // The store takes a moment to notice that the disk is back, so this goes on until an "OK".
    for second in 1..=40 {
      wait(1s)
      if second == length { set_disk_fault(:ok) }
      if second % 8 != 0 { continue }

      reply = send("try-{second}", [if is_worker { "PING b w" } else { "LIST b u" }])
      if second >= length and reply == ["OK"] { break }
      expect reply == ["ERR down"] and second <= length + 5
    }

    expect ask_verdict("b")[0] == if is_worker { "running" } else { "listing" }

    // Its own silence still counts.
    wait(12s)
    expect ask_verdict("b")[0] == if is_worker { "failed" } else { "incomplete" }
  })
}
