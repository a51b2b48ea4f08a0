// collector --listen HOST:PORT [--data DIR]
//
// Gathers test results from parallel workers, and gives each build a verdict. README.md has the
// protocol. If TOKENS is set, to pairs such as `name:token`, each client has to send one of them.
import cli
import net
import settings
import system
import tasks
import server/config
import server/listener
import server/saved_state
import server/saved_state_disk
import ./backlog { Backlog, Rounds }
import ./drafts { Drafts, Shelf }
import ./state { database }
import ./talk { WaitingPlaces }
import ./watchdog { Trouble, TroubleFlag }

// A connection is served with no tokens to check only if there's no TOKENS variable at all.
claim before talk.handle_connection(_, tokens) {
  tokens is not none or (last Env.names returned names and not names.has("TOKENS"))
}

data Options is cli.Cli {
  listen: net.Address,  // where workers and readers connect
  data: cli.File?,      // the folder that holds the builds (data by default)
}

fn serve(address: net.Address, listening: listener.Options, tokens: config.Tokens?) {
  has_listened = listener.serve(
    address.host,
    address.port,
    listening,
    port => Console.line("listening on {address.line_with_port(port)}"),
    connection => talk.handle_connection(edit connection, tokens),
    talk.send_goodbye,
    background: watchdog.run,
  )
  if not has_listened { tasks.quit(1) }
}

// `settings.has` takes an empty variable for one that isn't set, so this looks for its name too.
fn read_tokens() -> config.Tokens? {
  if settings.has("TOKENS") { return config.tokens_from_env("TOKENS") }
  if Env.names().has("TOKENS") {
    fail config.invalid(
      "TOKENS",
      "it's empty. Give it name:token pairs, or unset it to let everyone in",
    )
  }

  none
}

fn main() { run(talk.options) }

fn run(listening: listener.Options, max_draft_size: Size = drafts.max_draft_size) {
  system.private_file_modes()
  options = cli.read<Options>("collector")
  tokens = read_tokens()
  data: Path = options.data?.path() else "data"
  with saved_state.Store = saved_state_disk.open_in(database, data),
      Backlog = Rounds.new(),
      Drafts = Shelf.new(max_draft_size),
      Trouble = TroubleFlag.new(),
      WaitingPlaces = talk.waiting_places(listening) {
    database.upkeep().run(() => serve(options.listen, listening, tokens))
  }
}
