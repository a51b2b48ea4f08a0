// Handles one connection. A command gets its reply only once it's safely on disk.
import error
import net
import semaphore
import tasks
import server/auth_throttle
import server/config
import server/listener
import server/rules
import server/saved_state
import server/store
import ./commands
import ./drafts { Reading }
import ./inbox { max_line_size }
import ./progress { Progress }
import ./protocol { Command, Query, Since }
import ./replies { Rejection }
import ./state { database, State }
import ./verdicts
import ./watchdog { Trouble }
import ./words { Name, TestName }

pub const options: listener.Options = listener.Options {
  // A worker may be silent for as long as its build allows.
  idle_timeout: Duration.from_seconds(words.max_timeout_seconds),
  request_read_timeout: 60s,
  shutdown_timeout: 4s,

  // The watchdog can't see a worker that waits in line, and would take it for silent.
  queues_new_callers: false,

  // The listener would take "LIST b HTTP/2" for a browser's request, and hang up. A real one starts
  // with a word that isn't a command, so `answer_requests` closes it.
  http: true,
}

// A reader holds one of these while it waits. One that has hung up looks just like one that has
// only closed its sending side, so waits can't be cut short, and their number is limited instead.
pub shared port WaitingPlaces = semaphore.Semaphore

// The other half of the connections is left for workers, and for readers that needn't wait.
pub fn waiting_places(listening: listener.Options) -> semaphore.Semaphore {
  semaphore.Semaphore.new(listening.effective_max_connections() / 2)
}

pub fn handle_connection(edit connection: listener.Connection, tokens: config.Tokens?) {
  // If there are tokens, nothing is read or changed until the client has sent a good one.
  claim before answer_requests(_) { tokens is none or last sign_in returned true }
  claim never uses saved_state.Store except [answer_requests]

  if tokens is some(accepted) and not sign_in(edit connection, accepted) { return }
  answer_requests(edit connection)
}

// The first line has to be "AUTH token". Returns whether the token was good.
fn sign_in(edit connection: listener.Connection, tokens: config.Tokens) -> Bool {
  claim if succeeds and result { last auth_throttle.verify_token_text returned :valid(_) }

  line = connection.read_line(max_line_size)
  token = line.utf8()?.strip_prefix("AUTH ") else {
    connection.send("ERR denied\n")
    return false
  }

  outcome = auth_throttle.verify_token_text(connection.socket, token, tokens)
  connection.send(match outcome {
    :valid(_) => "OK\n"
    :invalid => "ERR denied\n"
    :try_later => "ERR busy\n"
  })

  outcome is :valid(_)
}

fn answer_requests(edit connection: listener.Connection) {
  var progress = Progress.new()
  loop {
    connection.mark_idle()  // A shutdown doesn't wait for a connection that is between requests.
    line = inbox.read_line(edit connection, edit progress)
    respond(edit connection, edit progress, line) catch e {
      match e {
        // The client may be speaking another protocol, so its later lines mustn't run as commands.
        Rejection(:unknown) => return connection.send("ERR unknown\n")
        // Its connection is closed, so that refused readers don't fill the server either.
        Rejection(:busy) => return connection.send("ERR busy\n")
        // The client has to resend this line, so the later ones mustn't run before it.
        Rejection(:down) => return connection.send("ERR down\n")
        Rejection(reason) => connection.send("ERR {reason.name}\n")
        listener.EndReason(reason) => fail reason
        error.Error(failure) => {
          Log.line("the store failed: {failure}")
          return connection.send("ERR down\n")
        }
      }
    }
  }
}

fn respond(edit connection: listener.Connection, edit progress: Progress, line: [u8]) {
  match protocol.parse(line) {
    :query(query) => {
      if query.patience is some(seconds) {
        wait_for_end(edit connection, query.build, Duration.from_seconds(seconds))
      }

      lengthen_write_timeout_for_good(edit connection)
      _ = send_verdict(edit connection, drafts.read(query))
    }
    :since(since) => connection.send(look_up(progress, since))
    :command(command) => {
      batch = inbox.take_batch(edit connection, edit progress, command)
      run_commands(edit connection, progress, batch)
    }
  }
}

// A slow reader's progress only shows every 360 KB or so, and until then it seems stalled. The
// timeout isn't put back after the verdict, whose last lines may only go out with a later reply.
fn lengthen_write_timeout_for_good(edit connection: listener.Connection) {
  connection.write_timeout = options.idle_timeout
}

fn look_up(progress: Progress, since: Since) -> Text {
  _ticket = progress.ticket()
  store.read_state(database.state(), state => verdicts.where_broken(state, since))
}

fn run_commands(edit connection: listener.Connection, progress: Progress, batch: [Command]) {
  // Nothing is confirmed until the store has said that it's on disk.
  claim before listener.Connection.send(_, bytes) {
    last saved_state.Database<State>.change<Text>(_, _) returned saved and bytes == saved.bytes
  }

  connection.send(save(progress, batch))
  connection.flush()  // The lines that have been read ahead may take long.
}

// Returns the replies.
fn save(progress: Progress, batch: [Command]) -> Text {
  _ticket = progress.ticket()
  database.change(rules.no_caller(), (state, _) => commands.run(edit state, batch)) catch e {
    Trouble.raise()
    fail e
  }
}

// Returns only when the build has ended or the time is up. Until then, it fails with `:busy` if
// there's no place to wait, and with `:down` if the server is stopping.
fn wait_for_end(edit connection: listener.Connection, id: Name, patience: Duration) {
  connection.flush()
  deadline = Clock.monotonic() + patience
  if not has_to_wait(id, deadline) { return }

  semaphore.with_permit(WaitingPlaces, timeout: 0s, () => {
    while has_to_wait(id, deadline) {
      news = database.watch(state => state.has_ended(id))

      // A shutdown doesn't end this wait, so it's kept short.
      _ = connection.wait_for(news.key, min(deadline - Clock.monotonic(), 1s), () => news.is_due())
    }
  }) catch tasks.CancelReason(_) {
    fail Rejection.busy
  }
}

fn has_to_wait(id: Name, deadline: MonotonicTime) -> Bool {
  is_over = Clock.monotonic() >= deadline
    or store.read_state(database.state(), state => state.build(id).has_ended)
  if not is_over and listener.is_draining() { fail Rejection.down }
  not is_over
}

// The result is all that was sent, which only proofs can read.
fn send_verdict(edit connection: listener.Connection, reading: Reading) -> Sent {
  // It all shows the draft's moment, so long as the store's states come in order.
  spec source = reading.draft.source
  claim if succeeds
      and every saved_state.Database<State>.state(_) returned later { later.may_follow(source) } {
    result == verdicts.reply_for(source, reading.draft.id, reading.draft.names_tests)
  }

  claim never uses listener.Connection.send except [send_more]

  id = reading.draft.id
  var sent: Sent = proof_only([]), rest = copy reading.draft.rest
  send_more(edit connection, edit sent, reading.draft.text)
  while rest is some(left) {
    invariant rest is none or reading.draft.rest is not none
    invariant if every saved_state.Database<State>.state(_) returned later {
      later.may_follow(source)
    } {
      sent + verdicts.rest_of(source, id, rest)
        == verdicts.reply_for(source, id, reading.draft.names_tests)
    }

    page = reading.next_page(left)
    send_more(edit connection, edit sent, page.text)
    rest = page.rest
  }

  sent
}

type Sent = ProofOnly<List<u8>>

fn send_more(edit connection: listener.Connection, edit sent: Sent, text: Str) {
  claim if succeeds {
    sent == old sent + text.bytes and listener.Connection.send.calls.size == 1
  }

  claim before listener.Connection.send(_, bytes) { bytes == text.bytes }

  connection.send(text)
  sent = proof_only(sent + text.bytes)
}

pub fn send_goodbye(socket: net.Conn, reason: listener.EndReason) {
  match reason {
    :full => {
      Trouble.raise()
      _ = Net.write(socket, "ERR busy\n")
    }
    :too_long => _ = Net.write(socket, "ERR long\n")
    :draining | :idle | :stopped(_) | :closed | :aborted => {}
  }
}
