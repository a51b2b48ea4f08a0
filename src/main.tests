// A *scene* runs the real main on a simulated network, disk and clock. This file has the ways to
// start it, and the scenes about starting and stopping. The rest are in scenes/, by subject.
import server/scenarios { checkpoint, send_sigterm, write_bytes }
import ./scenes/client { ask_verdict, send, set_up }

with scenarios

const address = "127.0.0.1:8090"

pub fn with_server(scene: fn()) { scenarios.run(main, settings: ["--listen", address], scene) }

fn with_tokens(tokens: Str, scene: fn()) {
  scenarios.run(main, settings: ["--listen", address, "TOKENS={tokens}"], scene)
}

pub fn with_room_for(connections: Int, scene: fn()) {
  listening = listener.Options { ..talk.options, max_connections: connections }
  with_limits(listening, drafts.max_draft_size, scene)
}

pub fn with_draft_size(max_draft_size: Size, scene: fn()) {
  with_limits(talk.options, max_draft_size, scene)
}

fn with_limits(listening: listener.Options, max_draft_size: Size, scene: fn()) {
  scenarios.run(
    () => {
      run(listening, max_draft_size) catch _ { return 1 }
      0
    },
    settings: ["--listen", address],
    scene,
  )
}

test "a reader gets the verdict on what two workers sent" {
  with_server(() => {
    expect send("reader", ["VERDICT b"]) == ["ERR nobuild"]
    set_up("b", ["t", "u"])
    _ = send("w1", ["ASSIGN b w1 t", "RESULT b w1 1 fail t", "RESULT b w1 2 pass t", "DONE b w1"])
    expect ask_verdict("b") == ["running", "flaky 1 1 t", "missing 0 0 u", "END"]
    _ = send("w2", ["ASSIGN b w2 u", "RESULT b w2 1 pass u", "DONE b w2"])
    expect ask_verdict("b") == ["passed", "flaky 1 1 t", "END"]
  })
}

test "a shutdown doesn't wait for an idle client" {
  with_server(() => {
    expect send("ci", ["OPEN b s r1 60"]) == ["OK"]
    since = checkpoint()
    send_sigterm()
    expect since.exit_codes() == [0]
    expect checkpoint().at - since.at < 1000
  })
}

// ## Tokens

test "if the server has tokens, nothing is read or changed without one" {
  token = "0123456789abcdef0123456789abcdef"
  with_tokens("ci:{token}", () => {
    openings = [
      "AUTH wrong", "AUTH ", "AUTH", "STATUS b", "OPEN b s r1 60", "PARENT s b a", "SINCE s b t",
      "REUSE b a t",
    ]
    for index, opening in openings {
      reply = write_bytes("stranger-{index}", "{opening}\nOPEN b s r1 60\n", 10s)
      expect reply.bytes() == "ERR denied\n"
      expect reply.is_closed()
    }

    expect send("ci", ["AUTH {token}", "OPEN b s r1 60"]) == ["OK", "OK"]
  })
}

test "any token may do anything, but a second AUTH isn't a command" {
  (ci, farm) = ("a".repeat(32), "b".repeat(32))
  with_tokens("ci:{ci},farm:{farm}", () => {
    expect send("ci", ["AUTH {ci}", "OPEN b s r 60"]) == ["OK", "OK"]
    reply = write_bytes("farm", "AUTH {farm}\nCLOSE b\nAUTH {farm}\nOPEN c s r 60\n", 1s)
    expect reply.bytes() == "OK\nOK\nERR unknown\n" and reply.is_closed()
    expect send("ci", ["STATUS c"]) == ["ERR nobuild"]
  })
}

test "AUTH isn't a command if the server has no tokens" {
  with_server(() => {
    reply = write_bytes("ci", "AUTH {"a".repeat(32)}\n", 1s)
    expect reply.bytes() == "ERR unknown\n" and reply.is_closed()
  })
}

test "the server refuses to start if TOKENS is set and empty" {
  scenarios.run(main, autostart: false, () => {
    server = scenarios.start_command("TOKENS= --listen {address}")
    expect server.wait_for_exit(10s) == 2
    expect server.stderr().contains("TOKENS: it's empty")
    expect server.stdout() == ""
  })
}

test "whatever TOKENS is set to, the server either refuses to start or denies a stranger" {
  value = each(
    "",
    " ",
    ",",
    ":",
    "ci",
    "ci:",
    ":secret",
    "ci:,farm:secret",
    "ci:secret",
    `{}`,
    `{"":"ci"}`,
  )
  scenarios.run(main, autostart: false, () => {
    server = scenarios.start_command("TOKENS='{value}' --listen {address}")
    if server.wait_for_exit(10s) is some(code) {
      expect code == 2 and server.stdout() == ""
    } else {
      for index, line in ["OPEN b s r1 60", "AUTH "] {
        expect send("stranger-{index}", [line]) == ["ERR denied"]
      }
    }
  })
}
