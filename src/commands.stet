// Carries out the commands that write. Nothing here waits, so its tests need no fakes.
import ./protocol { Command }
import ./replies { Ack, Rejection }
import ./state { State }

// Returns a line of reply for each command.
pub fn run(edit state: State, batch: [Command]) -> Text {
  claim state.keeps_results_of(old state)
  claim state.keeps_ended_builds_of(old state)

  var replies = ""
  for command in batch {
    invariant state.keeps_results_of(old state) and state.keeps_ended_builds_of(old state)

    replies.add(reply_to(edit state, command))
  }

  replies
}

// A batch is saved even if some of it is rejected, so each command checks before it edits.
fn reply_to(edit state: State, command: Command) -> Text {
  ack = apply(edit state, command) catch reason { return "ERR {reason.name}\n" }
  match ack {
    :accepted => "OK\n"
    :duplicate => "OK duplicate\n"
  }
}

fn apply(edit state: State, command: Command) -> Ack fails Rejection {
  claim state.keeps_results_of(old state)
  claim state.keeps_ended_builds_of(old state)
  claim if fails { identical(state, old state) }

  match command {
    :open(build, plan) => state.open(build, plan)
    :list(build, test_name) => state.list(build, test_name)
    :seal(build, count) => state.seal(build, count)
    :assign(build, worker, test_name) => state.assign(build, worker, test_name)
    :record(build, id, outcome, test_name) => state.record(build, test_name, id, outcome)
    :ping(build, worker) => state.ping(build, worker)
    :finish(build, worker) => state.finish(build, worker)
    :close(build) => state.close(build)
  }
}
