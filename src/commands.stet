// Carries out the commands that write. Nothing here waits, so its tests need no fakes.
import ./protocol { Command }
import ./replies { Ack, Rejection }
import ./state { State, step_may_follow }
import ./words { Name }

// Returns a line of reply for each command.
pub fn run(edit state: State, batch: [Command]) -> Text {
  claim state.may_follow(old state)

  // Each command is carried out once, in order, and the result is their replies.
  claim before reply_to(_, command) { batch.get(reply_to.calls.size) == command }
  claim reply_to.calls.size == batch.size
  claim result.bytes == reply_to.calls.flat_map(call => (call.result else "").bytes)

  var replies = ""
  for command in batch {
    spec before = state
    replies.add(reply_to(edit state, command))
    proof step_may_follow(before, state)
  }

  replies
}

// A batch is saved even if some of it is rejected, so each command checks before it edits.
fn reply_to(edit state: State, command: Command) -> Text {
  claim state.is_step_from(old state)

  // **Accepted.** A command gets "OK" exactly if it's new and valid.
  claim if has_known_answer(old state, command) {
    (result == "OK\n") == is_new_and_valid(old state, command)
  }

  // What's confirmed has been done, and anything else has changed nothing.
  claim if result == "OK\n" or result == "OK duplicate\n" {
    is_done(state, command)
  } else {
    identical(state, old state)
  }

  claim if is_resent_result(old state, command) { result == "OK duplicate\n" }

  ack = apply(edit state, command) catch reason { return "ERR {reason.name}\n" }
  match ack {
    :accepted => "OK\n"
    :duplicate => "OK duplicate\n"
  }
}

fn apply(edit state: State, command: Command) -> Ack fails Rejection {
  claim state.is_step_from(old state)
  claim if fails { identical(state, old state) } else { is_done(state, command) }
  claim if has_known_answer(old state, command) {
    (succeeds and result is :accepted) == is_new_and_valid(old state, command)
  }

  claim if is_resent_result(old state, command) { succeeds and result is :duplicate }

  // **Never early.** Only CLOSE ends a build that isn't complete, or stops another's worker.
  claim match command {
    :close(closed) => state.stops_nothing_outside(old state, closed)
    :finish(finished, leaver) => state.stops_only(old state, finished, leaver)
    :reuse(rerun, _, _) => state.only_completes(old state, rerun)
    else => state.stops_nothing_since(old state)
  }

  // **Nothing made up.** Only RESULT gives a test a worker's result, only REUSE gives it a reused
  // pass, only SEAL seals a list, and only PARENT gives a revision a parent.
  claim command is :record(..) or state.has_same_worker_results_as(old state)
  claim command is :reuse(..) or state.has_same_reused_passes_as(old state)
  claim command is :seal(..) or state.has_same_seals_as(old state)
  claim command is :link(..) or state.has_same_links_as(old state)

  // A worker's command shows that it's alive, even if it's a resend.
  claim if succeeds
      and worker_kept_alive_by(command) is some((job, name))
      and (old state).can_work(job, name) {
    state.has_heard_since(old state, job, name)
  }

  // **Listing.** Each LIST or SEAL that's confirmed while its build is listing starts the timeout
  // again, even a resend, and so does each REUSE while it's running. Any other resend of the CI's
  // changes nothing, and so starts no timeout.
  claim if succeeds {
    match command {
      :list(job, _) | :seal(job, _) if (old state).is_listing(job) =>
        state.restarts_timeout_of(old state, job)
      :open(..) | :list(..) | :seal(..) | :close(_) =>
        is_new_and_valid(old state, command) or identical(state, old state)
      :reuse(job, _, _) => state.restarts_timeout_of(old state, job)
      :link(..) => state.only_changes_links(old state)
      :assign(..) | :record(..) | :ping(..) | :finish(..) => true
    }
  }

  match command {
    :open(build, plan) => state.open(build, plan)
    :list(build, test_name) => state.list(build, test_name)
    :seal(build, count) => state.seal(build, count)
    :assign(build, worker, test_name) => state.assign(build, worker, test_name)
    :record(build, id, outcome, test_name) => state.record(build, test_name, id, outcome)
    :ping(build, worker) => state.ping(build, worker)
    :finish(build, worker) => state.finish(build, worker)
    :close(build) => state.close(build)
    :link(suite, revision, parent) => state.link(suite, revision, parent)
    :reuse(build, earlier, test_name) => state.reuse(build, earlier, test_name)
  }
}

// The quota of open builds comes from an index on disk, which a proof can't read, so OPEN is left
// out. PARENT relies on the links being sound, which every change keeps them.
spec fn has_known_answer(state: State, command: Command) -> Bool {
  command is not :open(..) and (command is not :link(..) or state.has_sound_links())
}

spec fn is_new_and_valid(state: State, command: Command) -> Bool {
  match command {
    :open(build, _) => state.builds.row(build) is none
    :list(build, test_name) => state.can_list(build, test_name)
    :seal(build, count) => state.can_seal(build, count)
    :assign(build, worker, test_name) => state.can_assign(build, worker, test_name)
    :record(build, id, _, test_name) => state.can_record(build, test_name, id)
    :ping(build, worker) => state.can_work(build, worker)
    :finish(build, worker) => state.can_finish(build, worker)
    :close(build) => state.is_open(build)
    :link(suite, revision, parent) => state.can_link(suite, revision, parent)
    :reuse(build, earlier, test_name) => state.can_reuse(build, earlier, test_name)
  }
}

spec fn is_done(state: State, command: Command) -> Bool {
  match command {
    :open(build, plan) => state.builds.row(build)?.plan == plan
    :list(build, test_name) => state.entries.row((build, test_name)) is not none
    :seal(build, count) =>
      state.builds.row(build) is some(sealed) and sealed.is_sealed and sealed.listed == count
    :assign(build, worker, test_name) =>
      state.entries.row((build, test_name))?.workers.has(worker) == true
    :record(build, id, outcome, test_name) =>
      state.entries.row((build, test_name))?.results.get(id) == outcome
    :ping(build, worker) => state.is_at_work(build, worker)
    :finish(build, worker) => state.departed.row((build, worker)) == :done
    :close(build) => state.is_ended(build)
    :link(suite, revision, parent) => state.parent(suite, revision) == parent
    :reuse(build, _, test_name) => state.has_reused_pass(build, test_name)
  }
}

spec fn is_resent_result(state: State, command: Command) -> Bool {
  command is :record(build, ..)
    and state.builds.row(build)?.is_sealed == true
    and is_done(state, command)
}

// The build and the worker, if the command is from one that means to go on working. Unlike
// `Command.sender`, this leaves out DONE and the CI's commands.
spec fn worker_kept_alive_by(command: Command) -> (Name, Name)? {
  match command {
    :assign(build, worker, _) | :ping(build, worker) => (build, worker)
    :record(build, id, _, _) => (build, id.worker)
    :open(..) | :list(..) | :seal(..) | :finish(..) | :close(_) | :link(..) | :reuse(..) => none
  }
}
