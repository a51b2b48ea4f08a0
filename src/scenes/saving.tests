// What's confirmed is saved once, despite races, crashes and a bad disk.
import tasks
import server/scenarios { power_loss, set_disk_fault, start }
import ../main { with_server }
import ./client { ask_verdict, resend_after_faults, send, set_up }

with scenarios

test "a build that was opened survives a power failure" {
  with_server(() => {
    expect send("before", ["OPEN b s r1 60"]) == ["OK"]
    power_loss()
    start([])
    expect send("after", ["OPEN b s r1 60", "OPEN b s r2 60"]) == ["OK duplicate", "ERR conflict"]
  })
}

test "a command that can't be saved isn't confirmed, and the lines after it aren't run" {
  with_server(() => {
    set_disk_fault(:full)
    expect send("first", ["OPEN a s r1 60", "OPEN b s r1 60"]) == ["ERR down"]
    set_disk_fault(:ok)
    expect send("second", ["OPEN a s r1 60", "OPEN b s r1 60"]) == ["OK", "OK"]
  })
}

test "a result that's sent on two connections at once is counted once" {
  with_server(() => {
    set_up("b", ["t"])
    _ = send("w", ["ASSIGN b w t"])
    replies =
      simulate(only: [], () => tasks.map_index(2, i => send("w-{i}", ["RESULT b w 1 fail t"])[0]))
    expect replies.sorted() == ["OK", "OK duplicate"]
    expect ask_verdict("b") == ["running", "new 0 1 t", "END"]
  })
}

test "a result that races with CLOSE is in the verdict exactly if it was confirmed" {
  with_server(() => {
    set_up("b", ["t"])
    _ = send("w", ["ASSIGN b w t"])
    (reply, _) = simulate(
      only: [],
      () => tasks.all(() => send("w", ["RESULT b w 1 pass t"]), () => send("ci", ["CLOSE b"])),
    )
    if reply == ["OK"] {
      expect ask_verdict("b") == ["passed", "lost w", "END"]
    } else {
      expect reply == ["ERR ended"]
      expect ask_verdict("b") == ["incomplete", "missing 0 0 t", "lost w", "END"]
    }
  })
}

test "whatever fails, a confirmed result is kept, and sending it all again counts each once" {
  set_time_limit(120s)
  with_server(() => {
    set_up("b", ["t"])
    resend_after_faults(["ASSIGN b w t", "RESULT b w 1 fail t", "RESULT b w 2 pass t", "DONE b w"])
    expect ask_verdict("b") == ["passed", "flaky 1 1 t", "END"]
  })
}
