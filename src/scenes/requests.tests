// How a connection's lines are read and answered.
import server/scenarios { checkpoint, set_disk_fault, wait, write_bytes }
import ../main { with_server }
import ./client { ask_verdict, send, send_all, set_up, status_line }

with scenarios

test "a line that a dying worker cuts short isn't a result for some other test" {
  with_server(() => {
    set_up("b", ["t", "t2"])
    _ = send("w", ["ASSIGN b w t", "ASSIGN b w t2"])
    _ = write_bytes("w", "RESULT b w 1 pass t", 1s)
    scenarios.close("w")
    expect ask_verdict("b") == ["running", "missing 0 0 t", "missing 0 0 t2", "END"]
  })
}

test "a pause of a minute closes a connection in the middle of a line, but not between lines" {
  with_server(() => {
    set_up("b", ["t"], timeout: 600)
    send_all("first", ["ASSIGN b w t"])
    send_all("second", ["PING b w"])

    began = checkpoint().at
    reply = write_bytes("first", "RESULT b w 1 pass t", 70s)
    expect reply.bytes() == "" and reply.is_closed()
    expect 60_000 <= checkpoint().at - began < 60_500

    wait(5s)
    expect send("second", ["VERDICT b"])
      == [status_line("running", missing: 1), "missing 0 0 t", "END"]
  })
}

test "a line that isn't a command closes the connection, and the lines after it aren't run" {
  with_server(() => {
    reply = write_bytes("stranger", "OPEN b\nHELLO\nOPEN b s r1 60\n", 1s)
    expect reply.bytes() == "ERR bad\nERR unknown\n"
    expect reply.is_closed()
    expect send("ci", ["OPEN b s r1 60"]) == ["OK"]
  })
}

test "a command that looks like an HTTP request is answered, even as a connection's first line" {
  (build, name) = (each("b", "/main"), each("HTTP/2", "HTTP/1.1", "GET / HTTP/1.1"))
  with_server(() => {
    send_all("ci", ["OPEN {build} s r1 60"])
    send_all("reconnected", ["LIST {build} {name}", "SEAL {build} 1"])
  })
}

// A web page can have its visitor's browser send this to any port, with a body of its choice.
test "the commands in an HTTP request's body aren't run" {
  (method, path) = (each("GET", "POST", "OPTIONS"), each("/", "/".repeat(3_000)))
  with_server(() => {
    request = "{method} {path} HTTP/1.1\r\nHost: ci\r\n\r\nOPEN b s r1 60\n"
    expect write_bytes("browser", request, 1s).is_closed()
    expect send("reader", ["STATUS b"]) == ["ERR nobuild"]
  })
}

test "a line that's too long closes the connection" {
  with_server(() => {
    reply = write_bytes("ci", "OPEN {"b".repeat(3_000)} s r1 60\n", 1s)
    expect reply.bytes() == "ERR long\n"
    expect reply.is_closed()
  })
}

test "a line may have 2,048 bytes, besides its line ending" {
  ending = each("\n", "\r\n")
  (size, replies, is_closed) =
    each((2_048, "OK\nERR bad\nERR nobuild\n", false), (2_049, "OK\nERR long\n", true))
  with_server(() => {
    long_line = "LIST b ".pad_end(size, 'x')
    reply = write_bytes("ci", "OPEN b s r 60{ending}{long_line}{ending}STATUS nope{ending}", 1s)
    expect reply.bytes() == replies
    expect reply.is_closed() == is_closed
  })
}

test "a command with every argument at its limit is accepted" {
  (name, test_name) = ("~".repeat(128), "é".repeat(512))
  lines: List<Text> = [
    "OPEN {name} {name} {name} 3600",
    "LIST {name} {test_name}",
    "SEAL {name} 1",
    "ASSIGN {name} {name} {test_name}",
    "RESULT {name} {name} {Int.max_value()} fail {test_name}",
  ]
  with_server(() => {
    send_all("ci", lines)
    expect send("reader", ["VERDICT {name}"])[1] == "new 0 1 {test_name}"
  })
}

test "streamed lines are answered in order, and a rejected one doesn't affect its neighbors" {
  with_server(() => {
    set_up("b", ["t"])
    expect send("w", [
      "ASSIGN b w t\r",
      "RESULT b stranger 1 fail t",
      "RESULT b w 1 pass t\r",
      "RESULT b w one fail t",
      "RESULT b w 1 pass t",
      "STATUS other",
      "DONE b w",
      "PING b {"w".repeat(3_000)}",
    ]) == ["OK", "ERR unassigned", "OK", "ERR bad", "OK duplicate", "ERR nobuild", "OK", "ERR long"]
    expect ask_verdict("b") == ["passed", "END"]
  })
}

test "a client may leave its replies unread for over a minute only once it has asked for a verdict" {
  has_asked = each(false, true)
  with_server(() => {
    if has_asked { expect send("client", ["STATUS b"]) == ["ERR nobuild"] }

    // The replies only come once the client has stopped reading, and overfill its connection.
    set_disk_fault(:slow(2s))
    expect write_bytes("client", "OPEN b s r 600\n" + "PING c w\n".repeat(7_000), 1s).bytes() == ""
    wait(90s)

    reply = write_bytes("client", "", 10s)
    expect reply.is_closed() == not has_asked
    expect (reply.bytes() == "OK\n" + "ERR nobuild\n".repeat(7_000)) == has_asked
  })
}
