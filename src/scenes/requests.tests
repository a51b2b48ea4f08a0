// How a connection's lines are read and answered.
import server/scenarios { write_bytes }
import ../main { with_server }
import ./client { ask_verdict, send, send_all, set_up }

with scenarios

test "a line that a dying worker cuts short isn't a result for some other test" {
  with_server(() => {
    set_up("b", ["t", "t2"])
    _ = send("w", ["ASSIGN b w t", "ASSIGN b w t2"])
    _ = write_bytes("w", "RESULT b w 1 pass t", 1s)
    scenarios.close("w")
    expect ask_verdict("b") == ["running", "missing 0 0 t", "missing 0 0 t2", "END"]
  })
}

test "a line that isn't a command closes the connection, and the lines after it aren't run" {
  with_server(() => {
    reply = write_bytes("stranger", "OPEN b\nHELLO\nOPEN b s r1 60\n", 1s)
    expect reply.bytes() == "ERR bad\nERR unknown\n"
    expect reply.is_closed()
    expect send("ci", ["OPEN b s r1 60"]) == ["OK"]
  })
}

test "a command that looks like an HTTP request is answered, even as a connection's first line" {
  (build, name) = (each("b", "/main"), each("HTTP/2", "HTTP/1.1", "GET / HTTP/1.1"))
  with_server(() => {
    send_all("ci", ["OPEN {build} s r1 60"])
    send_all("reconnected", ["LIST {build} {name}", "SEAL {build} 1"])
  })
}

// A web page can have its visitor's browser send this to any port, with a body of its choice.
test "the commands in an HTTP request's body aren't run" {
  (method, path) = (each("GET", "POST", "OPTIONS"), each("/", "/".repeat(3_000)))
  with_server(() => {
    request = "{method} {path} HTTP/1.1\r\nHost: ci\r\n\r\nOPEN b s r1 60\n"
    expect write_bytes("browser", request, 1s).is_closed()
    expect send("reader", ["STATUS b"]) == ["ERR nobuild"]
  })
}

test "a line that's too long closes the connection" {
  with_server(() => {
    reply = write_bytes("ci", "OPEN {"b".repeat(3_000)} s r1 60\n", 1s)
    expect reply.bytes() == "ERR long\n"
    expect reply.is_closed()
  })
}

test "a command with every argument at its limit is accepted" {
  (name, test_name) = ("~".repeat(128), "é".repeat(512))
  lines: List<Text> = [
    "OPEN {name} {name} {name} 3600",
    "LIST {name} {test_name}",
    "SEAL {name} 1",
    "ASSIGN {name} {name} {test_name}",
    "RESULT {name} {name} {Int.max_value()} fail {test_name}",
  ]
  with_server(() => {
    send_all("ci", lines)
    expect send("reader", ["VERDICT {name}"])[1] == "new 0 1 {test_name}"
  })
}

test "streamed lines are answered in order, and a rejected one doesn't affect its neighbors" {
  with_server(() => {
    set_up("b", ["t"])
    expect send("w", [
      "ASSIGN b w t\r",
      "RESULT b stranger 1 fail t",
      "RESULT b w 1 pass t\r",
      "RESULT b w one fail t",
      "RESULT b w 1 pass t",
      "STATUS other",
      "DONE b w",
      "PING b {"w".repeat(3_000)}",
    ]) == ["OK", "ERR unassigned", "OK", "ERR bad", "OK duplicate", "ERR nobuild", "OK", "ERR long"]
    expect ask_verdict("b") == ["passed", "END"]
  })
}
