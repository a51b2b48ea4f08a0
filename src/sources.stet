// Only RESULT and REUSE give a test a result, and only SEAL seals a list. This is only for proofs.
//
// A verdict is proved against the rows, so a build would pass if anything else filled them in.
part of state

// What most changes are: a step that leaves the results, the seals and the parents as they were.
pub spec fn State.is_bookkeeping_step_from(self, before: State) -> Bool {
  @is_step_from(before)
    and @has_same_results_as(before)
    and @has_same_seals_as(before)
    and @has_same_links_as(before)
}

pub spec fn State.has_same_results_as(self, before: State) -> Bool {
  @has_same_worker_results_as(before) and @has_same_reused_passes_as(before)
}

pub spec fn State.has_same_worker_results_as(self, before: State) -> Bool {
  every id: Name, name: TestName, result_id: ResultId {
    @entries.row((id, name))?.results.get(result_id)
      == before.entries.row((id, name))?.results.get(result_id)
  }
}

pub spec fn State.has_same_reused_passes_as(self, before: State) -> Bool {
  every id: Name, name: TestName {
    @has_reused_pass(id, name) == before.has_reused_pass(id, name)
  }
}

pub spec fn State.has_reused_pass(self, id: Name, name: TestName) -> Bool {
  @entries.row((id, name))?.has_reused_pass == true
}

pub spec fn State.has_same_seals_as(self, before: State) -> Bool {
  every id: Name { @is_sealed(id) == before.is_sealed(id) }
}

spec fn State.is_sealed(self, id: Name) -> Bool { @builds.row(id)?.is_sealed == true }
