// Verdicts that are large, read slowly or shared among readers.
import tasks
import server/scenarios { send_sigterm, start, wait }
import ../drafts
import ../main { with_draft_size, with_server }
import ./client { ask_verdict, send, send_all, set_up, status_line }

with scenarios

// These take three pages, and far more than a connection holds.
fn many_names() -> List<Text> { List.filled_by(2_100, n => "{n.zero_pad(110)}") }

fn last_name() -> Text { 2_099.zero_pad(110) }

fn all_missing(status: Str) -> List<Text> {
  [status_line(status, missing: 2_100)] + many_names().map(name => "missing 0 0 {name}") + ["END"]
}

test "a reader gets the whole verdict on one moment, however it stalls and whatever is saved" {
  set_time_limit(120s)
  stall = each(5s, 90s, 50m)
  (has_ended, max_draft_size) =
    each((true, drafts.max_draft_size), (true, 1_000), (false, drafts.max_draft_size))
  with_draft_size(max_draft_size, () => {
    set_up("b", many_names(), timeout: 3_600)
    expect send("reader", ["VERDICT b 2"]) == []
    if has_ended { send_all("ci", ["CLOSE b"]) } else { wait(2s) }

    _ = send("w", [
      "OPEN other s r 60",
      "ASSIGN b w {last_name()}",
      "RESULT b w 1 pass {last_name()}",
    ])
    wait(stall, jumps: 5)

    lines = send("reader", [])
    expect lines.last() == "END"
    expect lines == all_missing(if has_ended { "incomplete" } else { "running" })
  })
}

test "a running build's verdict that outgrows its draft still shows one moment" {
  with_draft_size(1_000, () => {
    set_up("b", many_names(), timeout: 3_600)
    for reader in ["first", "second"] { expect send(reader, ["VERDICT b 3"]) == [] }
    wait(3s)
    send_all("w", ["ASSIGN b w {last_name()}", "RESULT b w 1 pass {last_name()}"])
    for reader in ["first", "second"] { expect send(reader, []) == all_missing("running") }
  })
}

test "a stop that a stalled reader draws out gets nobody taken for silent" {
  (has_worker, silence) = (each(true, false), each(0ms, 500ms, 1_500ms))
  with_server(() => {
    set_up("b", many_names(), timeout: 3_600)
    expect send("reader", ["VERDICT b 2"]) == []
    wait(2s)
    send_all("ci", ["OPEN x s r 2", "LIST x t"])
    if has_worker {
      send_all("ci", ["SEAL x 1", "ASSIGN x w t", "RESULT x w 1 fail t"])
    }

    wait(silence)
    send_sigterm()
    start([])
    send_all("again", [if has_worker { "RESULT x w 2 pass t" } else { "SEAL x 1" }])
  })
}

test "readers who ask at the same time each see what was confirmed before they asked" {
  verb = each("STATUS", "VERDICT")
  with_server(() => {
    set_up("b", ["t"])
    send_all("ci", ["PING b w0", "PING b w1", "PING b w2"])
    expect ask_verdict("b")[0] == "running"
    replies = simulate(only: [], () => tasks.map_index(3, i => match i {
      0 => send("c-0", ["ASSIGN b w0 t", "RESULT b w0 1 skip t", "{verb} b"])
      1 => send("c-1", ["{verb} b", "OPEN other s r 60", "{verb} other"])
      else => send("c-2", ["{verb} b", "{verb} b"])
    }))

    expect replies[0][2].contains(" skipped=1 ")
    expect replies[1].any(line => line.starts_with("OK listing listed=0 "))
    expect ask_verdict("b") == ["running", "skipped 0 0 t", "END"]
    expect send("ci", ["CLOSE b", "{verb} b"])[1].ends_with(" lost=3")
  })
}
