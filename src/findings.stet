// A test's finding follows from all the results that the server has. This is only for proofs.
part of state

// A test takes a new copy of the history when it gets a result, and at no other time.
spec fn State.judges_by_history_of(self, before: State) -> Bool {
  every id: Name, name: TestName {
    if before.entries.row((id, name)) is some(was) and @entries.row((id, name)) is some(now) {
      if now.result_count() == was.result_count() {
        now.earlier == was.earlier
      } else {
        before.builds.row(id) is some(build)
          and before.history.gives(now.earlier, build, name, now.has(:failure))
      }
    }
  }
}

// The test has one more result, and its line shows just that one more.
pub spec fn State.adds_one_result_to(
  self,
  before: State,
  id: Name,
  name: TestName,
  outcome: Outcome,
) -> Bool {
  before.entries.row((id, name)) is some(was)
    and @entries.row((id, name)) is some(now)
    and now.has_one_more_than(was, outcome)
}

// The test failed, and never passed, on the last earlier revision that ran it. This goes by the
// builds' own results, and not by the history.
spec fn State.was_broken_before(self, build: Build, name: TestName) -> Bool {
  suite = build.plan.suite
  any revision: Name {
    @position(suite, revision) is some(position)
      and position < build.position
      and @has_run(suite, revision, name, :failure)
      and not @has_run(suite, revision, name, :pass)
      and every other: Name {
        if @position(suite, other) is some(later) and position < later < build.position {
          not @has_run(suite, other, name, :pass) and not @has_run(suite, other, name, :failure)
        }
      }
  }
}

proof fn history_shows_breakage(state: State, build: Build, name: TestName) {
  require state.is_truthful(), state.has_whole_history()

  spec suite = build.plan.suite
  claim state.history.is_broken_before(suite, name, build.position)
    == state.was_broken_before(build, name)

  prove every key: HistoryKey { state.is_filed(key) }
  prove state.history.is_ordered()
  prove every revision: Name {
    row = state.row_for(suite, revision, name)
    (row?.has_passed == true) == state.has_run(suite, revision, name, :pass)
      and (row?.has_failed == true) == state.has_run(suite, revision, name, :failure)
  }
}

// The test failed, and never passed, on the nearest revision in the lineage that ran it.
spec fn State.was_broken_in_lineage(self, suite: Name, revision: Name, name: TestName) -> Bool {
  lineage = @lineage_of(suite, revision)
  any at in 0..lineage.size {
    @has_run(suite, lineage[at], name, :failure)
      and not @has_run(suite, lineage[at], name, :pass)
      and every nearer in 0..at {
        not @has_run(suite, lineage[nearer], name, :pass)
          and not @has_run(suite, lineage[nearer], name, :failure)
      }
  }
}

// The test has a row on just the revisions that ran it, and each says how it did there.
proof fn rows_show_runs(state: State, suite: Name, name: TestName) {
  require state.is_truthful(), state.has_whole_history()

  claim every revision: Name {
    has_passed = state.has_run(suite, revision, name, :pass)
    has_failed = state.has_run(suite, revision, name, :failure)
    state.row_for(suite, revision, name)
      == if has_passed or has_failed { some(Seen { has_passed, has_failed }) } else { none }
  } by {
    history_has_every_run(state, suite, revision, name)
  }
}

proof fn history_shows_breakage_in_lineage(
  state: State,
  suite: Name,
  revision: Name,
  name: TestName,
) {
  require state.is_truthful(), state.has_whole_history()

  claim state.history.is_broken_in(state.lineage_of(suite, revision), suite, name)
    == state.was_broken_in_lineage(suite, revision, name)

  rows_show_runs(state, suite, name)
}

// **Judged.** When a test gets a result, it's compared with every result that the server has by
// then. It's flaky exactly if this revision has both answers. If it has only failed there, it's
// longstanding if it was broken before, and otherwise new. With a parent, just its lineage counts
// as before.
pub proof fn result_is_judged_by_all_runs(
  before: State,
  after: State,
  id: Name,
  name: TestName,
  build: Build,
  entry: Entry,
) {
  require before.is_truthful(), before.has_whole_history(), after.is_step_from(before)
  require before.builds.row(id) == build, identical(after.entries.row((id, name)), some(entry))
  require before.entries.row((id, name)) is some(was) and was.result_count() != entry.result_count()

  spec suite = build.plan.suite
  spec revision = build.plan.revision
  spec has_passed = entry.has(:pass) or before.has_run(suite, revision, name, :pass)
  spec has_failed = entry.has(:failure) or before.has_run(suite, revision, name, :failure)
  spec has_run = entry.has(:pass) or entry.has(:failure)
  spec is_broken = entry.has(:failure) and not has_passed
  claim (entry.finding() is :flaky) == (has_run and has_passed and has_failed)
  claim (entry.finding() is :new | :longstanding) == is_broken
  spec has_parent = before.parent(suite, revision) is not none
  claim if is_broken and has_parent and before.history.has_fresh_lineages() {
    (entry.finding() is :longstanding) == before.was_broken_in_lineage(suite, revision, name)
  }

  claim if is_broken and not has_parent and before.history.is_cut_at(suite, name, build.position) {
    (entry.finding() is :longstanding) == before.was_broken_before(build, name)
  }

  prove before.is_placed(id)
  prove before.history.gives(entry.earlier, build, name, entry.has(:failure))
  history_has_every_run(before, suite, revision, name)
  history_shows_breakage(before, build, name)
  history_shows_breakage_in_lineage(before, suite, revision, name)
}
