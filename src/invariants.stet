// What every change keeps true of the State. This is only for proofs.
part of state

pub spec fn State.may_follow(self, before: State) -> Bool {
  @keeps_results_of(before)
    and @keeps_ended_builds_of(before)
    and @ends_strictly_since(before)
    and @only_raises_activity_of(before)
    and @keeps_quiet_builds_of(before)
    and @keeps_links_of(before)
    and (if before.is_truthful() { @is_truthful() })
    and (if before.has_whole_history() { @has_whole_history() })
    and (if before.is_counted() { @is_counted() })
    and (if before.is_on_time() { @is_on_time() })
    and (if before.has_sound_activity() { @has_sound_activity() })
}

spec fn State.keeps_results_of(self, before: State) -> Bool {
  every id: Name, name: TestName {
    if before.entries.row((id, name)) is some(was) {
      @entries.row((id, name)) is some(now)
        and every result_id, outcome in was.results { now.results.get(result_id) == outcome }
        and (now.has_reused_pass or not was.has_reused_pass)
    }
  }
}

pub spec fn State.keeps_ended_builds_of(self, before: State) -> Bool {
  every id: Name {
    if before.builds.row(id)?.has_ended == true {
      identical(@builds.row(id), before.builds.row(id))
        and every name: TestName {
          identical(@entries.row((id, name)), before.entries.row((id, name)))
        }
        and every worker: Name {
          @departed.row((id, worker)) == before.departed.row((id, worker))
        }
    }
  }
}

// Whatever changes a build's verdict ends it or adds to its `activity`.
pub spec fn State.keeps_quiet_builds_of(self, before: State) -> Bool {
  every id: Name {
    if before.builds.row(id) is some(was) {
      @builds.row(id) is some(now)
        and if now.activity == was.activity and not now.has_ended {
          now == was
            and every name: TestName {
              identical(@entries.row((id, name)), before.entries.row((id, name)))
            }
            and every worker: Name {
              @departed.row((id, worker)) == before.departed.row((id, worker))
            }
        }
    }
  }
}

// No build comes to end under the old rule, by which a reused pass excused a failure.
spec fn State.ends_strictly_since(self, before: State) -> Bool {
  every id: Name {
    if @is_ended(id) and not before.is_ended(id) { @builds.row(id)?.is_strict == true }
  }
}

// ## Flaky tests

// Some build of this suite and revision has that outcome for the test.
pub spec fn State.has_run(
  self,
  suite: Name,
  revision: Name,
  name: TestName,
  outcome: Outcome,
) -> Bool {
  opaque
  any id: Name {
    @builds.row(id) is some(build)
      and build.plan.suite == suite
      and build.plan.revision == revision
      and @entries.row((id, name)) is some(entry)
      and entry.has(outcome)
  }
}

spec fn State.bears_out(self, seen: Seen, suite: Name, revision: Name, name: TestName) -> Bool {
  (not seen.has_passed or @has_run(suite, revision, name, :pass))
    and (not seen.has_failed or @has_run(suite, revision, name, :failure))
}

// The history, and each test's copy of it, tell only of results that workers really sent.
spec fn State.is_truthful(self) -> Bool {
  opaque
  @has_truthful_history() and @has_truthful_entries()
}

spec fn State.has_truthful_history(self) -> Bool {
  every suite: Name, name: TestName, position: Int, revision: Name {
    if @history.seen.row((suite, name, position, revision)) is some(seen) {
      @bears_out(seen, suite, revision, name)
    }
  }
}

spec fn State.has_truthful_entries(self) -> Bool {
  every id: Name, name: TestName {
    if @entries.row((id, name)) is some(entry) {
      @builds.row(id) is some(build)
        and @bears_out(entry.earlier.on_this_revision, build.plan.suite, build.plan.revision, name)
    }
  }
}

// What each of State's methods claims. Unlike `may_follow`, it only compares the rows.
pub spec fn State.is_step_from(self, before: State) -> Bool {
  @keeps_records_of(before)
    and @keeps_time_of(before)
    and @only_raises_activity_of(before)
    and @keeps_quiet_builds_of(before)
}

// The part of a step that isn't about when builds end or workers are lost.
spec fn State.keeps_records_of(self, before: State) -> Bool {
  @keeps_results_of(before)
    and @keeps_ended_builds_of(before)
    and @ends_strictly_since(before)
    and @keeps_plans_of(before)
    and @adds_only_runs_to(before)
    and @copies_only_history_of(before)
    and @keeps_history_of(before)
    and @keeps_links_of(before)
    and @judges_by_history_of(before)
    and @keeps_counts_of(before)
}

spec fn State.keeps_plans_of(self, before: State) -> Bool {
  every id: Name {
    if before.builds.row(id) is some(was) { @builds.row(id) is some(now) and now.plan == was.plan }
  }
}

spec fn State.adds_only_runs_to(self, before: State) -> Bool {
  every suite: Name, name: TestName, position: Int, revision: Name {
    if @history.seen.row((suite, name, position, revision)) is some(now) {
      was = before.history.seen.row((suite, name, position, revision)) else Seen {}
      (now.has_passed == was.has_passed or @has_run(suite, revision, name, :pass))
        and (now.has_failed == was.has_failed or @has_run(suite, revision, name, :failure))
    }
  }
}

spec fn State.copies_only_history_of(self, before: State) -> Bool {
  every id: Name, name: TestName {
    if @entries.row((id, name)) is some(entry) {
      seen = entry.earlier.on_this_revision
      before.entries.row((id, name))?.earlier.on_this_revision == seen
        or (@builds.row(id) is some(build)
          and (seen == Seen {}
            or before.history.seen.row(
              (build.plan.suite, name, build.position, build.plan.revision)
            ) == seen))
    }
  }
}

// Nothing has changed but one build's workers and its `activity`.
spec fn State.only_moves_workers(self, before: State, id: Name) -> Bool {
  identical(@entries, before.entries)
    and identical(@history, before.history)
    and @builds.row(id) is some(now)
    and before.builds.row(id) is some(was)
    and now == Build { ..was, activity: now.activity }
    and @only_raises_activity_of(before)
    and every other: Name {
      other == id or identical(@builds.row(other), before.builds.row(other))
    }
    and every other: Name, worker: Name {
      other == id
        or (@departed.row((other, worker)) == before.departed.row((other, worker))
          and @working.row((other, worker)) == before.working.row((other, worker)))
    }
}

proof fn run_is_kept(
  before: State,
  after: State,
  suite: Name,
  revision: Name,
  name: TestName,
  outcome: Outcome,
) {
  require after.keeps_results_of(before), after.keeps_plans_of(before)

  claim if before.has_run(suite, revision, name, outcome) {
    after.has_run(suite, revision, name, outcome)
  }
}

pub proof fn step_may_follow(before: State, after: State) {
  require after.is_step_from(before)

  claim after.may_follow(before)

  step_keeps_truth(before, after)
  step_keeps_history(before, after)
  step_keeps_activity_sound(before, after)
}

proof fn step_keeps_truth(before: State, after: State) {
  require after.keeps_results_of(before), after.keeps_plans_of(before)
  require after.adds_only_runs_to(before), after.copies_only_history_of(before)

  claim if before.is_truthful() { after.is_truthful() }
  prove every suite: Name, revision: Name, name: TestName, outcome: Outcome {
    if before.has_run(suite, revision, name, outcome) {
      after.has_run(suite, revision, name, outcome)
    }
  } by {
    run_is_kept(before, after, suite, revision, name, outcome)
  }
}

pub proof fn new_state_is_truthful() { claim State.new().is_truthful() }

// **Flaky.** A test is called flaky only if it has both passed and failed on the same revision.
pub proof fn flaky_has_passed_and_failed(state: State, id: Name, name: TestName) {
  require state.is_truthful()

  claim if state.entries.row((id, name)) is some(entry) and entry.finding() is :flaky {
    state.builds.row(id) is some(build)
      and state.has_run(build.plan.suite, build.plan.revision, name, :pass)
      and state.has_run(build.plan.suite, build.plan.revision, name, :failure)
  }
}
