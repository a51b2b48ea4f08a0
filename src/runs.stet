// The history forgets no run of a test. This is only for proofs.
part of state

// Where a revision comes in its suite's history, if it has been built.
pub spec fn State.position(self, suite: Name, revision: Name) -> Int? {
  @history.positions.row((suite, revision))
}

spec fn State.row_for(self, suite: Name, revision: Name, name: TestName) -> Seen? {
  @history.row_for(suite, revision, name)
}

spec fn State.seen_by(self, build: Build, name: TestName) -> Seen {
  @history.seen.row((build.plan.suite, name, build.position, build.plan.revision)) else Seen {}
}

// Every pass and failure is in the history, in the one row for its suite, revision and test.
pub spec fn State.has_whole_history(self) -> Bool {
  opaque
  @history.is_ordered()
    and every id: Name { @is_placed(id) }
    and every id: Name, name: TestName { @is_remembered(id, name) }
    and every key: HistoryKey { @is_filed(key) }
}

spec fn State.is_placed(self, id: Name) -> Bool {
  if @builds.row(id) is some(build) {
    @position(build.plan.suite, build.plan.revision) == build.position
  }
}

spec fn State.is_remembered(self, id: Name, name: TestName) -> Bool {
  if @entries.row((id, name)) is some(entry) {
    @builds.row(id) is some(build)
      and (not entry.has(:pass) or @seen_by(build, name).has_passed)
      and (not entry.has(:failure) or @seen_by(build, name).has_failed)
  }
}

spec fn State.is_filed(self, key: HistoryKey) -> Bool {
  (suite, _, position, revision) = key
  if @history.seen.row(key) is some(seen) {
    @position(suite, revision) == position and (seen.has_passed or seen.has_failed)
  }
}

spec fn State.keeps_history_of(self, before: State) -> Bool {
  @keeps_positions_of(before)
    and (if before.history.is_ordered() { @history.is_ordered() })
    and every id: Name {
      if before.is_placed(id) { @is_placed(id) }
    }
    and every id: Name, name: TestName {
      if before.is_remembered(id, name) { @is_remembered(id, name) }
    }
    and if every id: Name { before.is_placed(id) } {
      every key: HistoryKey {
        if before.is_filed(key) { @is_filed(key) }
      }
    }
}

spec fn State.keeps_positions_of(self, before: State) -> Bool {
  every suite: Name, revision: Name {
    if before.position(suite, revision) is some(was) { @position(suite, revision) == was }
  }
}

proof fn step_keeps_history(before: State, after: State) {
  require after.keeps_history_of(before)

  claim if before.has_whole_history() { after.has_whole_history() }
}

pub proof fn new_state_has_whole_history() { claim State.new().has_whole_history() }

// **Remembered.** The history says that a test has passed or failed on a revision exactly if some
// build of that revision has such a result.
pub proof fn history_has_every_run(state: State, suite: Name, revision: Name, name: TestName) {
  require state.is_truthful(), state.has_whole_history()

  spec row = state.row_for(suite, revision, name)
  claim (row?.has_passed == true) == state.has_run(suite, revision, name, :pass)
  claim (row?.has_failed == true) == state.has_run(suite, revision, name, :failure)
}
