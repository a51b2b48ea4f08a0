// A backlog gets nobody taken for silent, and keeps no dead worker's build from ending.
import server/scenarios { checkpoint, set_disk_fault, wait, write_bytes, write_bytes_until }
import ../main { with_server }
import ./client { ask_verdict, send_all, set_up, status_line, whole_build }

with scenarios

// Lines that are saved in at least eight batches, one after another.
fn backlog_of(kind: Str) -> Text {
  match kind {
    "stream" => "PING other w\n".repeat(4_000)
    "bad lines" => "PING other w\nPING\n".repeat(8)
    else => "PING other w\nSINCE s r t\n".repeat(8)
  }
}

// The build "b" has a timeout of 3, and is sent one of each kind of line that keeps a build going.
test "a line that arrives in time counts, whatever is ahead of it on its connection" {
  set_time_limit(120s)
  kind = each("stream", "bad lines", "queries")
  (stage, line, status) = each(
    (0, "LIST b a", "listing"),
    (0, "SEAL b 2", "running"),
    (1, "REUSE b b1 a", "running"),
    (1, "ASSIGN b new a", "running"),
    (2, "PING b w", "running"),
    (2, "RESULT b w 1 pass a", "running"),
    (2, "DONE b w", "running"),
  )
  with_server(() => {
    send_all("earlier", whole_build("b1", "r", "a", "pass"))
    set_up("other", ["t"])
    lines: List<Text> = ["OPEN b s r 3", "LIST b a", "LIST b t", "SEAL b 2", "ASSIGN b w a"]
    send_all("shared", lines[..3 + stage])

    set_disk_fault(:slow(2s))
    text = "{backlog_of(kind)}{line}\nSTATUS b\n"
    reply = write_bytes_until("shared", text, 60s, it => it.bytes().contains(" lost="))
    replies = reply.bytes().utf8_lossy()
    [confirmation, summary] = replies.lines().last_items(2) else panic("both are answered")
    expect confirmation.starts_with("OK")
    expect summary.starts_with("OK {status} ") and summary.ends_with(" lost=0")
  })
}

// Nothing tells the server to wait for this connection, except that it looks through its lines.
test "a line that arrives in time counts, even on a connection that its worker hasn't used before" {
  with_server(() => {
    set_up("other", ["t"])
    set_up("b", ["t"], timeout: 3)
    send_all("before", ["ASSIGN b w t"])

    set_disk_fault(:slow(2s))
    text = "{backlog_of("stream")}PING b w\nSTATUS b\n"
    reply = write_bytes_until("shared", text, 60s, it => it.bytes().contains(" lost="))
    expect reply.bytes().ends_with("\nOK\n{status_line("running", missing: 1)}\n")
  })
}

test "a dead worker's build ends, whatever another client does meanwhile" {
  set_time_limit(120s)
  habit = each("pings", "is refused", "waits", "doesn't read", "never ends its line")
  with_server(() => {
    set_up("other", ["t"], timeout: 600)
    set_up("b", ["t"], timeout: 3)
    send_all("client", ["ASSIGN b w t"])
    set_disk_fault(:slow(500ms))
    if habit == "doesn't read" {
      _ = write_bytes(
        "client",
        "STATUS other\nPING other w\n" + "STATUS other\n".repeat(2_000),
        100ms,
      )
    }

    end = checkpoint().at + 20_000
    while checkpoint().at < end {
      match habit {
        "pings" => _ = write_bytes("client", "PING other w\n", 100ms)
        "is refused" =>
          _ = write_bytes("client", "PING other w\nRESULT b w 1 pass unknown\n", 100ms)
        "waits" => _ = write_bytes("client", "STATUS other 600\nPING b w\n", 100ms)
        "never ends its line" => _ = write_bytes("client", "P", 100ms)
        else => wait(200ms)
      }
    }

    expect ask_verdict("b") == ["incomplete", "missing 0 0 t", "lost w", "END"]
  })
}
