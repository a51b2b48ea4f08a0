// Carries out the commands that write. Nothing here waits, so its tests need no fakes.
import ./protocol { Command }
import ./replies { Ack, Rejection }
import ./state { State, step_may_follow }

// Returns a line of reply for each command.
pub fn run(edit state: State, batch: [Command]) -> Text {
  claim state.may_follow(old state)

  var replies = ""
  for command in batch {
    spec before = state
    replies.add(reply_to(edit state, command))
    proof step_may_follow(before, state)
  }

  replies
}

// A batch is saved even if some of it is rejected, so each command checks before it edits.
fn reply_to(edit state: State, command: Command) -> Text {
  claim state.is_step_from(old state)

  ack = apply(edit state, command) catch reason { return "ERR {reason.name}\n" }
  match ack {
    :accepted => "OK\n"
    :duplicate => "OK duplicate\n"
  }
}

fn apply(edit state: State, command: Command) -> Ack fails Rejection {
  claim state.is_step_from(old state)
  claim if fails { identical(state, old state) }

  match command {
    :open(build, plan) => state.open(build, plan)
    :list(build, test_name) => state.list(build, test_name)
    :seal(build, count) => state.seal(build, count)
    :assign(build, worker, test_name) => state.assign(build, worker, test_name)
    :record(build, id, outcome, test_name) => state.record(build, test_name, id, outcome)
    :ping(build, worker) => state.ping(build, worker)
    :finish(build, worker) => state.finish(build, worker)
    :close(build) => state.close(build)
  }
}
