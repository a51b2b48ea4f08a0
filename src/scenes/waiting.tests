// Readers who wait for a build to end.
import sim
import server/scenarios { checkpoint, send_sigterm, start, wait, write_bytes }
import ../main { with_room_for, with_server }
import ./client { send, send_all, set_up, status_line }

with scenarios

test "a waiting reader gets the verdict as soon as the build ends" {
  with_server(() => {
    set_up("b", ["t"])
    expect send("reader", ["STATUS other 600", "VERDICT b 600"]) == ["ERR nobuild"]
    _ = send("w", ["ASSIGN b w t", "RESULT b w 1 pass t"])
    expect send("reader", []) == []
    _ = send("w", ["DONE b w"])
    expect write_bytes("reader", "", 10ms).bytes().starts_with("OK passed ")
  })
}

test "a waiting reader is told that the build is running, when its time is up" {
  with_server(() => {
    set_up("b", ["t"])
    expect send("reader", ["STATUS b 10"]) == []
    wait(7s)
    expect send("reader", []) == []
    wait(1s)
    expect send("reader", []) == [status_line("running", missing: 1)]
  })
}

test "a reader whose wait is cut short by a stop gets only ERR down, and can ask again" {
  with_server(() => {
    set_up("b", ["a"])
    for verb in ["VERDICT", "STATUS"] { expect send(verb, ["{verb} b 600"]) == [] }
    since = checkpoint()
    send_sigterm()
    expect since.exit_codes() == [0] and checkpoint().at - since.at < 1_500
    for verb in ["VERDICT", "STATUS"] {
      reply = write_bytes(verb, "", 1s)
      expect reply.bytes().utf8_lossy() == "ERR down\n" and reply.is_closed()
    }

    start([])
    expect write_bytes("again", "STATUS b 1\n", 2s).bytes()
      == status_line("running", missing: 1) + "\n"
  })
}

test "whenever the server stops, a reader gets an answer only if its build or its time has ended" {
  set_time_limit(120s)
  (verb, seconds, is_closed) = (each("STATUS", "VERDICT"), each(2, 600), each(false, true))
  delay = each(0ms, 500ms, 1_900ms, 3s)
  with_server(() => {
    set_up("b", ["a"])

    // Its second request only comes up once the first is answered.
    expect write_bytes("reader", "{verb} b {seconds}\nSTATUS b 600\n", 1ms).bytes() == ""
    wait(delay)
    if is_closed { send_all("ci", ["CLOSE b"]) }
    send_sigterm()

    reply = write_bytes("reader", "", 1s)
    text = reply.bytes().utf8_lossy()
    statuses =
      text.lines().filter(line => line.starts_with("OK ")).map(line => line.cut_text(" listed").0)

    // A wait notices a stop within a second, so one that's nearly over runs out first.
    has_timed_out = seconds == 2 and (delay == 3s or (delay == 1_900ms and not is_closed))
    expect statuses
      == if is_closed {
        [if has_timed_out { "OK running" } else { "OK incomplete" }, "OK incomplete"]
      } else if has_timed_out {
        ["OK running"]
      } else {
        []
      }

    expect text.ends_with("ERR down\n") == not is_closed
    expect reply.is_closed()
  })
}

// ## A limit on waiting readers

// Sends a line on a connection of its own, and returns the reply.
fn call(line: Str) -> Text {
  reply = write_bytes("caller", "{line}\n", 100ms).bytes().utf8_lossy()
  scenarios.close("caller")
  reply.trim_end()
}

data Waiter { name: Text, build: Text, seconds: Int, has_hung_up: Bool }

// A plain model of who is waiting, which checks what each reader is told.
type Readers { places: Int, open_builds: Set<Text>, waiters: List<Waiter> = [] }

// Zero seconds stands for a reader that gives none.
fn Readers.ask(edit self, reader: Waiter) {
  Waiter { name, build, seconds, has_hung_up } = reader
  verb = if Sim.below(2) == 0 { "STATUS" } else { "VERDICT" }
  patience = if seconds > 0 { " {seconds}" } else { "" }
  reply = write_bytes(name, "{verb} {build}{patience}\n", 100ms)
  has_to_wait = seconds > 0 and @open_builds.has(build)
  is_refused = has_to_wait and @waiters.size == @places
  expect reply.is_closed() == is_refused
  if is_refused {
    expect reply.bytes() == "ERR busy\n"
  } else if has_to_wait {
    expect reply.bytes() == ""
    @waiters.push(reader)
    if not has_hung_up { return }
  } else if build == "nope" {
    expect reply.bytes() == "ERR nobuild\n"
  } else {
    expect reply.bytes()
      .starts_with(if @open_builds.has(build) { "OK listing " } else { "OK incomplete " })
  }

  scenarios.close(name)
}

fn Readers.expect_answers(edit self, status: Str, is_over: fn(Waiter) -> Bool) {
  for waiter in @waiters {
    if waiter.has_hung_up or not is_over(waiter) { continue }
    expect write_bytes(waiter.name, "", 100ms).bytes().starts_with("OK {status} ")
    scenarios.close(waiter.name)
  }

  @waiters.retain(waiter => not is_over(waiter))
}

test "whatever readers do, they wait in just half of the connections, and builds go on" {
  set_time_limit(120s)
  room = each(4, 7)
  with_room_for(room, () => simulate(only: [], () => {
    for line in [
      "OPEN b s r1 3600", "LIST b t", "SEAL b 1", "OPEN x s r1 3600", "OPEN y s r1 3600",
    ] {
      expect call(line) == "OK"
    }

    var readers = Readers { places: room / 2, open_builds: Set.of(["x", "y"]) }
    for n in 0..25 {
      match Sim.below(12) {
        0 => {
          expect call("CLOSE y").starts_with("OK")
          readers.open_builds.swap_remove("y")
          readers.expect_answers("incomplete", waiter => waiter.build == "y")
        }
        1 => {
          wait(20s)  // The other steps take less than this in all.
          readers.expect_answers("listing", waiter => waiter.seconds == 20)
        }
        else => readers.ask(Waiter {
          name: "reader-{n}",
          build: ["x", "x", "y", "y", "nope"][Sim.below(5)],
          seconds: [0, 20, 20, 3_600][Sim.below(4)],
          has_hung_up: Sim.below(2) == 0,
        })
      }

      expect call("PING b w") == "OK"
    }

    // A worker dies, and the readers keep coming.
    for line in ["OPEN dead s r1 3", "LIST dead t", "SEAL dead 1", "PING dead w"] {
      expect call(line) == "OK"
    }

    for n in 0..9 {
      readers.ask(Waiter { name: "late-{n}", build: "x", seconds: 3_600, has_hung_up: true })
      wait(1s)
    }

    expect call("STATUS dead 60").starts_with("OK incomplete ")
  }))
}
