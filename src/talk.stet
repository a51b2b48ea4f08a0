// Handles one connection. A command gets its reply only once it's safely on disk.
import net
import server/listener
import server/rules
import ./commands
import ./protocol
import ./state { database }
import ./words

const max_line_size = 2_048

pub const options: listener.Options = listener.Options {
  // A worker may be silent for as long as its build allows.
  idle_timeout: Duration.from_seconds(words.max_timeout_seconds),
  request_read_timeout: 60s,
  shutdown_timeout: 4s,
}

pub fn handle_connection(edit connection: listener.Connection) {
  loop {
    connection.mark_idle()  // A shutdown doesn't wait for a connection that is between requests.
    line = connection.read_line(max_line_size)
    command = protocol.parse(line) catch reason {
      connection.send("ERR {reason.name}\n")

      // The client may be speaking another protocol, so its later lines mustn't run as commands.
      if reason is :unknown { return }
      continue
    }

    reply = database.change(
      rules.no_caller(),
      (state, _) => commands.run(edit state, command),
    ) catch e {
      Log.line("can't save a change: {e}")
      return connection.send("ERR down\n")
    }

    connection.send(reply)
  }
}

pub fn send_goodbye(socket: net.Conn, reason: listener.EndReason) {
  match reason {
    :full => _ = Net.write(socket, "ERR busy\n")
    :too_long => _ = Net.write(socket, "ERR long\n")
    :draining | :idle | :stopped(_) | :closed | :aborted => {}
  }
}
