// These tests run the real main on a simulated network, disk and clock.
import sim
import tasks
import server/scenarios {
  checkpoint, power_loss, send_sigterm, set_disk_fault, start, wait, write_bytes, write_bytes_until,
}
import ./scenes/client {
  ask_verdict, expect_each_reply, resend_after_faults, send, send_all, set_up, status_line,
  whole_build,
}

with scenarios

fn with_server(scenario: fn()) {
  scenarios.run(main, settings: ["--listen", "127.0.0.1:8090"], scenario)
}

test "a reader gets the verdict on what two workers sent" {
  with_server(() => {
    expect send("reader", ["VERDICT b"]) == ["ERR nobuild"]
    set_up("b", ["t", "u"])
    _ = send("w1", ["ASSIGN b w1 t", "RESULT b w1 1 fail t", "RESULT b w1 2 pass t", "DONE b w1"])
    expect ask_verdict("b") == ["running", "flaky 1 1 t", "missing 0 0 u", "END"]
    _ = send("w2", ["ASSIGN b w2 u", "RESULT b w2 1 pass u", "DONE b w2"])
    expect ask_verdict("b") == ["passed", "flaky 1 1 t", "END"]
  })
}

test "a line that a dying worker cuts short isn't a result for some other test" {
  with_server(() => {
    set_up("b", ["t", "t2"])
    _ = send("w", ["ASSIGN b w t", "ASSIGN b w t2"])
    _ = write_bytes("w", "RESULT b w 1 pass t", 1s)
    scenarios.close("w")
    expect ask_verdict("b") == ["running", "missing 0 0 t", "missing 0 0 t2", "END"]
  })
}

test "a build that was opened survives a power failure" {
  with_server(() => {
    expect send("before", ["OPEN b s r1 60"]) == ["OK"]
    power_loss()
    start([])
    expect send("after", ["OPEN b s r1 60", "OPEN b s r2 60"]) == ["OK duplicate", "ERR conflict"]
  })
}

test "a line that isn't a command closes the connection, and the lines after it aren't run" {
  with_server(() => {
    reply = write_bytes("stranger", "OPEN b\nHELLO\nOPEN b s r1 60\n", 1s)
    expect reply.bytes() == "ERR bad\nERR unknown\n"
    expect reply.is_closed()
    expect send("ci", ["OPEN b s r1 60"]) == ["OK"]
  })
}

test "a command that looks like an HTTP request is answered, even as a connection's first line" {
  (build, name) = (each("b", "/main"), each("HTTP/2", "HTTP/1.1", "GET / HTTP/1.1"))
  with_server(() => {
    send_all("ci", ["OPEN {build} s r1 60"])
    send_all("reconnected", ["LIST {build} {name}", "SEAL {build} 1"])
  })
}

// A web page can have its visitor's browser send this to any port, with a body of its choice.
test "the commands in an HTTP request's body aren't run" {
  (method, path) = (each("GET", "POST", "OPTIONS"), each("/", "/".repeat(3_000)))
  with_server(() => {
    request = "{method} {path} HTTP/1.1\r\nHost: ci\r\n\r\nOPEN b s r1 60\n"
    expect write_bytes("browser", request, 1s).is_closed()
    expect send("reader", ["STATUS b"]) == ["ERR nobuild"]
  })
}

test "a line that's too long closes the connection" {
  with_server(() => {
    reply = write_bytes("ci", "OPEN {"b".repeat(3_000)} s r1 60\n", 1s)
    expect reply.bytes() == "ERR long\n"
    expect reply.is_closed()
  })
}

test "a command with every argument at its limit is accepted" {
  (name, test_name) = ("~".repeat(128), "é".repeat(512))
  lines: List<Text> = [
    "OPEN {name} {name} {name} 3600",
    "LIST {name} {test_name}",
    "SEAL {name} 1",
    "ASSIGN {name} {name} {test_name}",
    "RESULT {name} {name} {Int.max_value()} fail {test_name}",
  ]
  with_server(() => {
    send_all("ci", lines)
    expect send("reader", ["VERDICT {name}"])[1] == "new 0 1 {test_name}"
  })
}

test "a command that can't be saved isn't confirmed, and the lines after it aren't run" {
  with_server(() => {
    set_disk_fault(:full)
    expect send("first", ["OPEN a s r1 60", "OPEN b s r1 60"]) == ["ERR down"]
    set_disk_fault(:ok)
    expect send("second", ["OPEN a s r1 60", "OPEN b s r1 60"]) == ["OK", "OK"]
  })
}

test "a shutdown doesn't wait for an idle client" {
  with_server(() => {
    expect send("ci", ["OPEN b s r1 60"]) == ["OK"]
    since = checkpoint()
    send_sigterm()
    expect since.exit_codes() == [0]
    expect checkpoint().at - since.at < 1000
  })
}

// ## Silence

test "a dead worker's tests are missing, after one timeout for it and one for a replacement" {
  with_server(() => {
    set_up("b", ["t", "u"])
    _ = send("w1", ["ASSIGN b w1 t", "ASSIGN b w1 u", "RESULT b w1 1 pass t"])
    wait(58s)
    expect ask_verdict("b") == ["running", "missing 0 0 u", "END"]
    wait(5s)
    expect ask_verdict("b") == ["running", "missing 0 0 u", "lost w1", "END"]
    wait(55s)
    expect ask_verdict("b")[0] == "running"
    wait(6s)
    expect ask_verdict("b") == ["incomplete", "missing 0 0 u", "lost w1", "END"]
    expect send("w1", ["RESULT b w1 1 pass u"]) == ["ERR ended"]
  })
}

test "a replacement can finish a dead worker's tests" {
  with_server(() => {
    set_up("b", ["t"])
    _ = send("w1", ["ASSIGN b w1 t"])
    _ = send("w2", ["ASSIGN b w2 t", "RESULT b w2 1 pass t", "DONE b w2"])
    expect ask_verdict("b") == ["running", "END"]
    wait(63s)
    expect ask_verdict("b") == ["passed", "lost w1", "END"]
  })
}

test "a lost worker can come back while its build runs" {
  with_server(() => {
    set_up("b", ["t"])
    _ = send("w", ["ASSIGN b w t"])
    wait(90s)
    expect send("w", ["RESULT b w 1 pass t"]) == ["OK"]
    expect ask_verdict("b") == ["running", "END"]
    expect send("w", ["DONE b w"]) == ["OK"]
    expect ask_verdict("b") == ["passed", "END"]
  })
}

test "a ping or a resend keeps its own worker alive, and no other" {
  line = each("PING b slow", "ASSIGN b slow t")
  with_server(() => {
    set_up("b", ["t"])
    _ = send("w", ["ASSIGN b slow t", "PING b dead"])
    for _ in 0..4 {
      wait(50s)
      expect send("w", [line])[0].starts_with("OK")
    }

    expect ask_verdict("b") == ["running", "missing 0 0 t", "lost dead", "END"]
  })
}

test "a build that nobody works on ends by itself" {
  with_server(() => {
    _ = send("ci", ["OPEN b s r1 60"])
    wait(50s)
    _ = send("ci", ["LIST b t"])
    wait(50s)
    expect ask_verdict("b")[0] == "listing"
    wait(15s)
    expect ask_verdict("b") == ["incomplete", "missing 0 0 t", "END"]
  })
}

test "a CI that's resending its list keeps its build" {
  with_server(() => {
    send_all("ci", ["OPEN b s r 3", "LIST b t"])
    for _ in 0..8 {
      wait(1s)
      expect send("ci", ["LIST b t"]) == ["OK duplicate"]
    }

    expect send("ci", ["SEAL b 1", "STATUS b"]) == ["OK", status_line("running", missing: 1)]
  })
}

test "a build waits for as long as its list keeps coming, and then for one more timeout" {
  set_time_limit(120s)
  (timeout, is_disk_slow) = (each(1, 3), each(false, true))
  pattern = each("nnnnnn", "nrrrrr", "nrnrnr", "nrrnnr")  // Each line is new or resent.
  with_server(() => {
    send_all("ci", ["OPEN b s r1 {timeout}"])
    if is_disk_slow { set_disk_fault(:slow(4s)) }

    var listed = 0, replies = List<u8>(), expected = ""
    for kind in pattern.bytes {
      if kind == 'n' { listed += 1 }
      expected.add(if kind == 'n' { "OK\n" } else { "OK duplicate\n" })

      // A write takes up to 200 ms, so the lines come just under a timeout apart.
      replies.append(write_bytes("ci", "LIST b t{listed}\n", 100ms).bytes())
      wait(Duration.from_seconds(timeout) - 250ms)
    }

    expect ask_verdict("b")[0] == "listing"
    set_disk_fault(:ok)
    wait(15s)
    replies.append(write_bytes("ci", "", 100ms).bytes())
    expect replies.utf8_lossy() == expected
    expect ask_verdict("b")[0] == "incomplete"
  })
}

test "resending a sealed list doesn't keep its build open" {
  with_server(() => {
    set_up("b", ["t"], timeout: 3)
    for _ in 0..8 {
      wait(1s)
      expect send("ci", ["OPEN b s r 3", "LIST b t", "SEAL b 1"])
        == ["OK duplicate", "OK duplicate", "OK duplicate"]
    }

    expect send("ci", ["STATUS b"]) == [status_line("incomplete", missing: 1)]
  })
}

test "a resent OPEN, a rejected command and a reader don't keep a build open" {
  with_server(() => {
    send_all("ci", ["OPEN b s r 3", "LIST b t"])
    for _ in 0..8 {
      wait(1s)
      expect send("ci", ["OPEN b s r 3", "SEAL b 2"]) == ["OK duplicate", "ERR count"]
      _ = ask_verdict("b")
    }

    expect send("ci", ["STATUS b"]) == [status_line("incomplete", missing: 1)]
  })
}

test "sealing a list gives its workers a whole timeout to turn up" {
  with_server(() => {
    send_all("ci", ["OPEN b s r1 60", "LIST b t"])
    wait(50s)
    send_all("ci", ["SEAL b 1"])
    wait(50s)
    expect ask_verdict("b")[0] == "running"
    wait(15s)
    expect ask_verdict("b") == ["incomplete", "missing 0 0 t", "END"]
  })
}

// The proofs can't read the index of open builds, which is how the watchdog finds them.
test "each open build ends after its own timeout, whatever its stage, even across a restart" {
  restarts = each(false, true)
  with_server(() => {
    lines: List<Text> = [
      "OPEN empty s r1 10",
      "OPEN sealed s r1 30",
      "LIST sealed t",
      "SEAL sealed 1",
      "OPEN abandoned s r1 25",
      "LIST abandoned t",
      "SEAL abandoned 1",
      "ASSIGN abandoned w t",
      "OPEN patient s r1 3600",
    ]
    send_all("ci", lines)
    if restarts {
      power_loss()
      start([])
    }

    expect statuses() == ["listing", "running", "running", "listing"]
    wait(15s)
    expect statuses() == ["incomplete", "running", "running", "listing"]
    wait(20s)
    expect statuses() == ["incomplete", "incomplete", "running", "listing"]
    wait(20s)
    expect statuses() == ["incomplete", "incomplete", "incomplete", "listing"]
  })
}

fn statuses() -> List<Text> {
  replies = send("reader", ["STATUS empty", "STATUS sealed", "STATUS abandoned", "STATUS patient"])
  replies.map(reply => "{reply.words().list()[1]}")
}

test "more dead workers than fit in one change are all lost at once, and a live one isn't" {
  set_time_limit(120s)
  with_server(() => {
    set_up("b", ["t"])
    pings = List.filled_by(1_001, n => "PING b w{n}")
    send_all("w", pings)
    expect send("w", ["ASSIGN b live t"]) == ["OK"]
    wait(30s)
    expect send("w", ["RESULT b live 1 pass t"]) == ["OK"]
    wait(32s)
    expect send("reader", ["STATUS b"]) == [status_line("running", passed: 1, lost: 1_001)]
    expect send("w", ["DONE b live"]) == ["OK"]
    expect ask_verdict("b")[0] == "passed"
  })
}

test "the server's own trouble isn't counted as a worker's silence" {
  trouble = each("restart", "date", "disk")
  with_server(() => {
    set_up("b", ["t"])
    _ = send("w", ["ASSIGN b w t"])
    match trouble {
      "restart" => {
        scenarios.kill()
        wait(1h, jumps: 1)
        start([])
      }
      "date" => scenarios.move_clock(24h)
      else => {
        set_disk_fault(:full)
        wait(130s)
        set_disk_fault(:ok)
      }
    }

    wait(30s)
    expect ask_verdict("b") == ["running", "missing 0 0 t", "END"]
    wait(100s)
    expect ask_verdict("b") == ["incomplete", "missing 0 0 t", "lost w", "END"]
  })
}

test "a worker whose pings couldn't be saved can still report its retry" {
  with_server(() => {
    set_up("b", ["t"])
    send_all("w", ["ASSIGN b w t", "RESULT b w 1 fail t"])
    set_disk_fault(:full)
    for n in 0..5 {
      wait(10s)
      expect send("w-{n}", ["PING b w"]) == ["ERR down"]
    }

    wait(7s)
    set_disk_fault(:ok)
    wait(5s)
    send_all("again", ["RESULT b w 2 pass t", "DONE b w"])
    expect ask_verdict("b") == ["passed", "flaky 1 1 t", "END"]
  })
}

// The client speaks every 8 seconds, and may be silent for 10. The store fails for `length`, which
// tries an outage that ends at each point of the first timeout and of the second.
test "a client that keeps trying is never given up on, whenever the store recovers" {
  set_time_limit(120s)
  (is_worker, fails_syncs, length) = (each(true, false), each(false, true), each(9..=24))
  with_server(() => {
    send_all("ci", ["OPEN b s r1 10", "LIST b t"])
    if is_worker {
      send_all("w", ["SEAL b 1", "ASSIGN b w t", "RESULT b w 1 fail t"])
    }

    set_disk_fault(if fails_syncs { :error } else { :full })

    // The store takes a moment to notice that the disk is back, so this goes on until an "OK".
    for second in 1..=40 {
      wait(1s)
      if second == length { set_disk_fault(:ok) }
      if second % 8 != 0 { continue }

      reply = send("try-{second}", [if is_worker { "PING b w" } else { "LIST b u" }])
      if second >= length and reply == ["OK"] { break }
      expect reply == ["ERR down"] and second <= length + 5
    }

    expect ask_verdict("b")[0] == if is_worker { "running" } else { "listing" }

    // Its own silence still counts.
    wait(12s)
    expect ask_verdict("b")[0] == if is_worker { "failed" } else { "incomplete" }
  })
}

// ## A busy store

// Lines that are saved in at least eight batches, one after another.
fn backlog_of(kind: Str) -> Text {
  match kind {
    "stream" => "PING other w\n".repeat(4_000)
    "bad lines" => "PING other w\nPING\n".repeat(8)
    else => "PING other w\nSINCE s r t\n".repeat(8)
  }
}

// The build "b" has a timeout of 3, and is sent one of each kind of line that keeps a build going.
test "a line that arrives in time counts, whatever is ahead of it on its connection" {
  set_time_limit(120s)
  kind = each("stream", "bad lines", "queries")
  (stage, line, status) = each(
    (0, "LIST b a", "listing"),
    (0, "SEAL b 2", "running"),
    (1, "REUSE b b1 a", "running"),
    (1, "ASSIGN b new a", "running"),
    (2, "PING b w", "running"),
    (2, "RESULT b w 1 pass a", "running"),
    (2, "DONE b w", "running"),
  )
  with_server(() => {
    send_all("earlier", whole_build("b1", "r", "a", "pass"))
    set_up("other", ["t"])
    lines: List<Text> = ["OPEN b s r 3", "LIST b a", "LIST b t", "SEAL b 2", "ASSIGN b w a"]
    send_all("shared", lines[..3 + stage])

    set_disk_fault(:slow(2s))
    text = "{backlog_of(kind)}{line}\nSTATUS b\n"
    reply = write_bytes_until("shared", text, 60s, it => it.bytes().contains(" lost="))
    replies = reply.bytes().utf8_lossy()
    [confirmation, summary] = replies.lines().last_items(2) else panic("both are answered")
    expect confirmation.starts_with("OK")
    expect summary.starts_with("OK {status} ") and summary.ends_with(" lost=0")
  })
}

test "a dead worker's build ends, whatever another client does meanwhile" {
  set_time_limit(120s)
  habit = each("pings", "is refused", "waits", "doesn't read", "never ends its line")
  with_server(() => {
    set_up("other", ["t"], timeout: 600)
    set_up("b", ["t"], timeout: 3)
    send_all("client", ["ASSIGN b w t"])
    set_disk_fault(:slow(500ms))
    if habit == "doesn't read" {
      _ = write_bytes(
        "client",
        "STATUS other\nPING other w\n" + "STATUS other\n".repeat(2_000),
        100ms,
      )
    }

    end = checkpoint().at + 20_000
    while checkpoint().at < end {
      match habit {
        "pings" => _ = write_bytes("client", "PING other w\n", 100ms)
        "is refused" =>
          _ = write_bytes("client", "PING other w\nRESULT b w 1 pass unknown\n", 100ms)
        "waits" => _ = write_bytes("client", "STATUS other 600\nPING b w\n", 100ms)
        "never ends its line" => _ = write_bytes("client", "P", 100ms)
        else => wait(200ms)
      }
    }

    expect ask_verdict("b") == ["incomplete", "missing 0 0 t", "lost w", "END"]
  })
}

// ## Waiting

test "a waiting reader gets the verdict as soon as the build ends" {
  with_server(() => {
    set_up("b", ["t"])
    expect send("reader", ["STATUS other 600", "VERDICT b 600"]) == ["ERR nobuild"]
    _ = send("w", ["ASSIGN b w t", "RESULT b w 1 pass t"])
    expect send("reader", []) == []
    _ = send("w", ["DONE b w"])
    expect write_bytes("reader", "", 10ms).bytes().starts_with("OK passed ")
  })
}

test "a waiting reader is told that the build is running, when its time is up" {
  with_server(() => {
    set_up("b", ["t"])
    expect send("reader", ["STATUS b 10"]) == []
    wait(7s)
    expect send("reader", []) == []
    wait(1s)
    expect send("reader", []) == [status_line("running", missing: 1)]
  })
}

test "a reader whose wait is cut short by a stop gets only ERR down, and can ask again" {
  with_server(() => {
    set_up("b", ["a"])
    for verb in ["VERDICT", "STATUS"] { expect send(verb, ["{verb} b 600"]) == [] }
    since = checkpoint()
    send_sigterm()
    expect since.exit_codes() == [0] and checkpoint().at - since.at < 1_500
    for verb in ["VERDICT", "STATUS"] {
      reply = write_bytes(verb, "", 1s)
      expect reply.bytes().utf8_lossy() == "ERR down\n" and reply.is_closed()
    }

    start([])
    expect write_bytes("again", "STATUS b 1\n", 2s).bytes()
      == status_line("running", missing: 1) + "\n"
  })
}

test "whenever the server stops, a reader gets an answer only if its build or its time has ended" {
  set_time_limit(120s)
  (verb, seconds, is_closed) = (each("STATUS", "VERDICT"), each(2, 600), each(false, true))
  delay = each(0ms, 500ms, 1_900ms, 3s)
  with_server(() => {
    set_up("b", ["a"])

    // Its second request only comes up once the first is answered.
    expect write_bytes("reader", "{verb} b {seconds}\nSTATUS b 600\n", 1ms).bytes() == ""
    wait(delay)
    if is_closed { send_all("ci", ["CLOSE b"]) }
    send_sigterm()

    reply = write_bytes("reader", "", 1s)
    text = reply.bytes().utf8_lossy()
    statuses =
      text.lines().filter(line => line.starts_with("OK ")).map(line => line.cut_text(" listed").0)

    // A wait notices a stop within a second, so one that's nearly over runs out first.
    has_timed_out = seconds == 2 and (delay == 3s or (delay == 1_900ms and not is_closed))
    expect statuses
      == if is_closed {
        [if has_timed_out { "OK running" } else { "OK incomplete" }, "OK incomplete"]
      } else if has_timed_out {
        ["OK running"]
      } else {
        []
      }

    expect text.ends_with("ERR down\n") == not is_closed
    expect reply.is_closed()
  })
}

fn with_room_for(connections: Int, scenario: fn()) {
  listening = listener.Options { ..talk.options, max_connections: connections }
  with_limits(listening, drafts.max_draft_size, scenario)
}

fn with_limits(listening: listener.Options, max_draft_size: Size, scenario: fn()) {
  scenarios.run(
    () => {
      run(listening, max_draft_size) catch _ { return 1 }
      0
    },
    settings: ["--listen", "127.0.0.1:8090"],
    scenario,
  )
}

// Sends a line on a connection of its own, and returns the reply.
fn call(line: Str) -> Text {
  reply = write_bytes("caller", "{line}\n", 100ms).bytes().utf8_lossy()
  scenarios.close("caller")
  reply.trim_end()
}

data Waiter { name: Text, build: Text, seconds: Int, has_hung_up: Bool }

// A plain model of who is waiting, which checks what each reader is told.
type Readers { places: Int, open_builds: Set<Text>, waiters: List<Waiter> = [] }

// Zero seconds stands for a reader that gives none.
fn Readers.ask(edit self, reader: Waiter) {
  Waiter { name, build, seconds, has_hung_up } = reader
  verb = if Sim.below(2) == 0 { "STATUS" } else { "VERDICT" }
  patience = if seconds > 0 { " {seconds}" } else { "" }
  reply = write_bytes(name, "{verb} {build}{patience}\n", 100ms)
  has_to_wait = seconds > 0 and @open_builds.has(build)
  is_refused = has_to_wait and @waiters.size == @places
  expect reply.is_closed() == is_refused
  if is_refused {
    expect reply.bytes() == "ERR busy\n"
  } else if has_to_wait {
    expect reply.bytes() == ""
    @waiters.push(reader)
    if not has_hung_up { return }
  } else if build == "nope" {
    expect reply.bytes() == "ERR nobuild\n"
  } else {
    expect reply.bytes()
      .starts_with(if @open_builds.has(build) { "OK listing " } else { "OK incomplete " })
  }

  scenarios.close(name)
}

fn Readers.expect_answers(edit self, status: Str, is_over: fn(Waiter) -> Bool) {
  for waiter in @waiters {
    if waiter.has_hung_up or not is_over(waiter) { continue }
    expect write_bytes(waiter.name, "", 100ms).bytes().starts_with("OK {status} ")
    scenarios.close(waiter.name)
  }

  @waiters.retain(waiter => not is_over(waiter))
}

test "whatever readers do, they wait in just half of the connections, and builds go on" {
  set_time_limit(120s)
  room = each(4, 7)
  with_room_for(room, () => simulate(only: [], () => {
    for line in [
      "OPEN b s r1 3600", "LIST b t", "SEAL b 1", "OPEN x s r1 3600", "OPEN y s r1 3600",
    ] {
      expect call(line) == "OK"
    }

    var readers = Readers { places: room / 2, open_builds: Set.of(["x", "y"]) }
    for n in 0..25 {
      match Sim.below(12) {
        0 => {
          expect call("CLOSE y").starts_with("OK")
          readers.open_builds.swap_remove("y")
          readers.expect_answers("incomplete", waiter => waiter.build == "y")
        }
        1 => {
          wait(20s)  // The other steps take less than this in all.
          readers.expect_answers("listing", waiter => waiter.seconds == 20)
        }
        else => readers.ask(Waiter {
          name: "reader-{n}",
          build: ["x", "x", "y", "y", "nope"][Sim.below(5)],
          seconds: [0, 20, 20, 3_600][Sim.below(4)],
          has_hung_up: Sim.below(2) == 0,
        })
      }

      expect call("PING b w") == "OK"
    }

    // A worker dies, and the readers keep coming.
    for line in ["OPEN dead s r1 3", "LIST dead t", "SEAL dead 1", "PING dead w"] {
      expect call(line) == "OK"
    }

    for n in 0..9 {
      readers.ask(Waiter { name: "late-{n}", build: "x", seconds: 3_600, has_hung_up: true })
      wait(1s)
    }

    expect call("STATUS dead 60").starts_with("OK incomplete ")
  }))
}

// ## Large verdicts

// These take three pages, and far more than a connection holds.
fn many_names() -> List<Text> { List.filled_by(2_100, n => "{n.zero_pad(110)}") }

fn last_name() -> Text { 2_099.zero_pad(110) }

fn all_missing(status: Str) -> List<Text> {
  [status_line(status, missing: 2_100)] + many_names().map(name => "missing 0 0 {name}") + ["END"]
}

test "a reader gets the whole verdict on one moment, however it stalls and whatever is saved" {
  set_time_limit(120s)
  stall = each(5s, 90s, 50m)
  (has_ended, max_draft_size) =
    each((true, drafts.max_draft_size), (true, 1_000), (false, drafts.max_draft_size))
  with_limits(talk.options, max_draft_size, () => {
    set_up("b", many_names(), timeout: 3_600)
    expect send("reader", ["VERDICT b 2"]) == []
    if has_ended { send_all("ci", ["CLOSE b"]) } else { wait(2s) }

    _ = send("w", [
      "OPEN other s r 60",
      "ASSIGN b w {last_name()}",
      "RESULT b w 1 pass {last_name()}",
    ])
    wait(stall, jumps: 5)

    lines = send("reader", [])
    expect lines.last() == "END"
    expect lines == all_missing(if has_ended { "incomplete" } else { "running" })
  })
}

test "a running build's verdict that outgrows its draft still shows one moment" {
  with_limits(talk.options, 1_000, () => {
    set_up("b", many_names(), timeout: 3_600)
    for reader in ["first", "second"] { expect send(reader, ["VERDICT b 3"]) == [] }
    wait(3s)
    send_all("w", ["ASSIGN b w {last_name()}", "RESULT b w 1 pass {last_name()}"])
    for reader in ["first", "second"] { expect send(reader, []) == all_missing("running") }
  })
}

test "a stop that a stalled reader draws out gets nobody taken for silent" {
  (has_worker, silence) = (each(true, false), each(0ms, 500ms, 1_500ms))
  with_server(() => {
    set_up("b", many_names(), timeout: 3_600)
    expect send("reader", ["VERDICT b 2"]) == []
    wait(2s)
    send_all("ci", ["OPEN x s r 2", "LIST x t"])
    if has_worker {
      send_all("ci", ["SEAL x 1", "ASSIGN x w t", "RESULT x w 1 fail t"])
    }

    wait(silence)
    send_sigterm()
    start([])
    send_all("again", [if has_worker { "RESULT x w 2 pass t" } else { "SEAL x 1" }])
  })
}

test "readers who ask at the same time each see what was confirmed before they asked" {
  verb = each("STATUS", "VERDICT")
  with_server(() => {
    set_up("b", ["t"])
    send_all("ci", ["PING b w0", "PING b w1", "PING b w2"])
    expect ask_verdict("b")[0] == "running"
    replies = simulate(only: [], () => tasks.map_index(3, i => match i {
      0 => send("c-0", ["ASSIGN b w0 t", "RESULT b w0 1 skip t", "{verb} b"])
      1 => send("c-1", ["{verb} b", "OPEN other s r 60", "{verb} other"])
      else => send("c-2", ["{verb} b", "{verb} b"])
    }))

    expect replies[0][2].contains(" skipped=1 ")
    expect replies[1].any(line => line.starts_with("OK listing listed=0 "))
    expect ask_verdict("b") == ["running", "skipped 0 0 t", "END"]
    expect send("ci", ["CLOSE b", "{verb} b"])[1].ends_with(" lost=3")
  })
}

// ## Streams, races and crashes

test "streamed lines are answered in order, and a rejected one doesn't affect its neighbors" {
  with_server(() => {
    set_up("b", ["t"])
    expect send("w", [
      "ASSIGN b w t\r",
      "RESULT b stranger 1 fail t",
      "RESULT b w 1 pass t\r",
      "RESULT b w one fail t",
      "RESULT b w 1 pass t",
      "STATUS other",
      "DONE b w",
      "PING b {"w".repeat(3_000)}",
    ]) == ["OK", "ERR unassigned", "OK", "ERR bad", "OK duplicate", "ERR nobuild", "OK", "ERR long"]
    expect ask_verdict("b") == ["passed", "END"]
  })
}

test "a result that's sent on two connections at once is counted once" {
  with_server(() => {
    set_up("b", ["t"])
    _ = send("w", ["ASSIGN b w t"])
    replies =
      simulate(only: [], () => tasks.map_index(2, i => send("w-{i}", ["RESULT b w 1 fail t"])[0]))
    expect replies.sorted() == ["OK", "OK duplicate"]
    expect ask_verdict("b") == ["running", "new 0 1 t", "END"]
  })
}

test "a result that races with CLOSE is in the verdict exactly if it was confirmed" {
  with_server(() => {
    set_up("b", ["t"])
    _ = send("w", ["ASSIGN b w t"])
    (reply, _) = simulate(
      only: [],
      () => tasks.all(() => send("w", ["RESULT b w 1 pass t"]), () => send("ci", ["CLOSE b"])),
    )
    if reply == ["OK"] {
      expect ask_verdict("b") == ["passed", "lost w", "END"]
    } else {
      expect reply == ["ERR ended"]
      expect ask_verdict("b") == ["incomplete", "missing 0 0 t", "lost w", "END"]
    }
  })
}

test "whatever fails, a confirmed result is kept, and sending it all again counts each once" {
  set_time_limit(120s)
  with_server(() => {
    set_up("b", ["t"])
    resend_after_faults(["ASSIGN b w t", "RESULT b w 1 fail t", "RESULT b w 2 pass t", "DONE b w"])
    expect ask_verdict("b") == ["passed", "flaky 1 1 t", "END"]
  })
}

// ## History

// This tries `History.is_cut_at` on saved rows, where positions 255 and 256 differ in two bytes.
test "an old revision that's run again is compared with the one before it, after a restart" {
  set_time_limit(120s)
  with_server(() => {
    var lines = List<Text>()
    for n in 0..255 { lines.append(whole_build("b{n}", "r{n}", "t", "pass")) }
    for (n, outcome) in [(255, "fail"), (256, "skip"), (257, "skip"), (258, "fail")] {
      lines.append(whole_build("b{n}", "r{n}", "t", outcome))
    }

    send_all("ci", lines)
    power_loss()
    start([])
    for (n, line) in [
      (255, "new 0 1 t"),
      (257, "longstanding 0 1 t"),
      (254, "flaky 0 1 t"),
      (259, "longstanding 0 1 t"),
    ] {
      send_all("again", whole_build("again{n}", "r{n}", "t", "fail"))
      expect (n, send("reader", ["VERDICT again{n}"])[1]) == (n, "{line}")
    }
  })
}

// ## Ancestry

test "a parent survives a kill, and no reply to PARENT or SINCE closes the connection" {
  with_server(() => {
    send_all("ci", ["PARENT s b a", "PARENT s c b"])
    scenarios.kill()
    start([])
    expect_each_reply("again", [
      ("PARENT s b a", "OK duplicate"),
      ("PARENT s b x", "ERR conflict"),
      ("PARENT s b c", "ERR conflict"),
      ("PARENT s a c", "ERR cycle"),
      ("PARENT s a a", "ERR cycle"),
      ("PARENT other a c", "OK"),
      ("PARENT s a", "ERR bad"),
      ("PARENT s a x y", "ERR bad"),
      ("SINCE s a", "ERR bad"),
      ("SINCE s c t", "ERR norun"),
      ("PARENT s a x", "OK"),
    ])
  })
}

test "of two links that race and can't both stand, just one is accepted" {
  (rival, refusal) = each(
    ("PARENT s a b", "ERR cycle"),
    ("PARENT s b x", "ERR conflict"),
    ("PARENT s b a", "OK duplicate"),
  )
  with_server(() => {
    lines = ["PARENT s b a", rival]
    replies = simulate(only: [], () => tasks.map_index(2, i => send("ci-{i}", [lines[i]])[0]))
    expect replies.has("OK") and replies.has(refusal)
  })
}

test "whatever fails, a confirmed parent is kept, and a cycle is still refused" {
  set_time_limit(120s)
  with_server(() => {
    resend_after_faults(["PARENT s b a", "PARENT s d c", "PARENT s c b"])
    expect send("last", ["PARENT s a d"]) == ["ERR cycle"]
  })
}

test "SINCE sees the lines streamed before it, and doesn't wait for a build to end" {
  with_server(() => {
    send_all("before", whole_build("base", "r0", "t", "pass"))
    power_loss()
    start([])
    set_up("b", ["t"], revision: "r1")
    send_all("w", ["ASSIGN b w t"])
    expect send("w", [
      "SINCE s r1 t",
      "RESULT b w 1 fail t",
      "SINCE s r1 t",
      "PARENT s r1 r0",
      "SINCE s r1 t\r",
      "SINCE s r0 t",
    ])
      == [
        "ERR norun",
        "OK",
        "OK broken first=r1",
        "OK",
        "OK broken first=r1 good=r0",
        "OK unbroken",
      ]
  })
}

test "PARENT and SINCE keep no build open, and no worker alive" {
  with_server(() => {
    send_all("ci", ["OPEN b s r 3", "LIST b t", "SEAL b 1", "PING b w"])
    send_all("ci", ["OPEN listing s r 3", "LIST listing t"])
    for n in 0..10 {
      wait(1s)
      expect send("ci", ["PARENT s r r0", "PARENT s r{n} r{n + 1}", "SINCE s r t"])
        == [if n == 0 { "OK" } else { "OK duplicate" }, "OK", "ERR norun"]
    }

    expect send("ci", ["STATUS listing"]) == [status_line("incomplete", missing: 1)]
    expect ask_verdict("b") == ["incomplete", "missing 0 0 t", "lost w", "END"]
  })
}

// ## Reusing a pass

test "a reused pass ends its build at once if it was the last one missing, and survives a kill" {
  name = "cart adds up"
  status = status_line("passed", passed: 1)
  with_server(() => {
    set_up("b1", [name])
    send_all("w", ["ASSIGN b1 w {name}", "RESULT b1 w 1 pass {name}"])
    send_all("w", ["RESULT b1 w 2 pass {name}", "DONE b1 w"])
    set_up("b2", [name])
    expect send("ci", ["REUSE b2 b1 {name}", "STATUS b2"]) == ["OK", status]
    scenarios.kill()
    start([])
    expect send("again", ["REUSE b2 b1 {name}", "STATUS b2"]) == ["OK duplicate", status]
  })
}

test "REUSE's refusals come in order, and leave the connection open" {
  with_server(() => {
    set_up("b1", ["a"])
    send_all("w", ["ASSIGN b1 w a", "RESULT b1 w 1 pass a"])
    expect_each_reply("ci", [
      ("OPEN b2 s r 60", "OK"),
      ("LIST b2 a", "OK"),
      ("REUSE b2 b1", "ERR bad"),
      ("REUSE b2 nope a", "ERR nobuild"),
      ("REUSE nope b1 a", "ERR nobuild"),
      ("REUSE b2 b1 a", "ERR unsealed"),
      ("SEAL b2 1", "OK"),
      ("REUSE b2 b1 z", "ERR unlisted"),
      ("REUSE b2 b1 a", "ERR nopass"),
      ("REUSE b2 b2 a", "ERR nopass"),
      ("DONE b1 w", "OK"),
      ("REUSE b2 b1 a", "OK"),
    ])
  })
}

test "a build waits for as long as REUSE is resent, and then ends" {
  with_server(() => {
    send_all("earlier", whole_build("b1", "r", "a", "pass"))
    set_up("b2", ["a", "b"], timeout: 3)
    for n in 0..8 {
      wait(1s)
      expect send("ci", ["REUSE b2 b1 a"]) == [if n == 0 { "OK" } else { "OK duplicate" }]
    }

    expect send("ci", ["STATUS b2"])[0].starts_with("OK running ")
    expect write_bytes("ci", "STATUS b2 20\n", 20s).bytes()
      == status_line("incomplete", passed: 1, missing: 1) + "\n"
  })
}

test "a new REUSE starts its build's wait again, and a refused one doesn't" {
  with_server(() => {
    send_all("earlier", whole_build("b1", "r", "a", "pass"))
    set_up("b", ["a", "t"])
    wait(50s)
    send_all("ci", ["REUSE b b1 a"])
    wait(50s)
    expect send("ci", ["REUSE b b1 t"]) == ["ERR nopass"]
    expect ask_verdict("b")[0] == "running"
    wait(15s)
    expect ask_verdict("b") == ["incomplete", "missing 0 0 t", "END"]
  })
}

test "REUSE keeps no worker alive" {
  with_server(() => {
    send_all("earlier", whole_build("b1", "r", "a", "pass"))
    set_up("b", ["a"])
    send_all("w", ["PING b w"])
    wait(50s)
    expect send("ci", ["REUSE b b1 a", "REUSE b b1 a"]) == ["OK", "OK duplicate"]
    expect ask_verdict("b") == ["running", "END"]
    wait(15s)
    expect ask_verdict("b") == ["passed", "lost w", "END"]
  })
}

test "a pass that's reused on two connections at once, while a worker reports, is counted once" {
  with_server(() => {
    send_all("earlier", whole_build("b1", "r", "a", "pass"))
    set_up("b", ["a"])
    send_all("w", ["ASSIGN b w a"])
    lines = ["REUSE b b1 a", "REUSE b b1 a", "RESULT b w 1 fail a"]
    replies = simulate(only: [], () => tasks.map_index(3, i => send("c-{i}", [lines[i]])[0]))
    expect replies.sorted() == ["OK", "OK", "OK duplicate"]
    expect ask_verdict("b") == ["running", "flaky 1 1 a", "END"]
  })
}

test "whatever fails, a confirmed REUSE is kept, and sending it again ends the build" {
  set_time_limit(120s)
  with_server(() => {
    send_all("earlier", whole_build("b1", "r", "a", "pass"))
    set_up("b", ["a"])
    resend_after_faults(["REUSE b b1 a"])
    expect ask_verdict("b") == ["passed", "END"]
  })
}

// ## Tokens

test "if the server has tokens, nothing is read or changed without one" {
  token = "0123456789abcdef0123456789abcdef"
  scenarios.run(main, settings: ["--listen", "127.0.0.1:8090", "TOKENS=ci:{token}"], () => {
    openings = [
      "AUTH wrong", "AUTH ", "AUTH", "STATUS b", "OPEN b s r1 60", "PARENT s b a", "SINCE s b t",
      "REUSE b a t",
    ]
    for index, opening in openings {
      reply = write_bytes("stranger-{index}", "{opening}\nOPEN b s r1 60\n", 10s)
      expect reply.bytes() == "ERR denied\n"
      expect reply.is_closed()
    }

    expect send("ci", ["AUTH {token}", "OPEN b s r1 60"]) == ["OK", "OK"]
  })
}

test "the server refuses to start if TOKENS is set and empty" {
  scenarios.run(main, autostart: false, () => {
    server = scenarios.start_command("TOKENS= --listen 127.0.0.1:8090")
    expect server.wait_for_exit(10s) == 2
    expect server.stderr().contains("TOKENS: it's empty")
    expect server.stdout() == ""
  })
}

test "whatever TOKENS is set to, the server either refuses to start or denies a stranger" {
  value = each(
    "",
    " ",
    ",",
    ":",
    "ci",
    "ci:",
    ":secret",
    "ci:,farm:secret",
    "ci:secret",
    `{}`,
    `{"":"ci"}`,
  )
  scenarios.run(main, autostart: false, () => {
    server = scenarios.start_command("TOKENS='{value}' --listen 127.0.0.1:8090")
    if server.wait_for_exit(10s) is some(code) {
      expect code == 2 and server.stdout() == ""
    } else {
      for index, line in ["OPEN b s r1 60", "AUTH "] {
        expect send("stranger-{index}", [line]) == ["ERR denied"]
      }
    }
  })
}
