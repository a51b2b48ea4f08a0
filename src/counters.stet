// A build's counters agree with its tests. This is only for proofs.
part of state

// **Counters.** `listed` is how many tests a build has, and `reported` is how many have a result.
pub spec fn State.is_counted(self) -> Bool {
  opaque
  every id: Name {
    @miscount_of_listed(id) == 0 and @miscount_of_reported(id) == 0
  }
}

// Each counter has moved by as much as what it counts.
spec fn State.keeps_counts_of(self, before: State) -> Bool {
  every id: Name {
    @miscount_of_listed(id) == before.miscount_of_listed(id)
      and @miscount_of_reported(id) == before.miscount_of_reported(id)
  }
}

spec fn State.miscount_of_listed(self, id: Name) -> Int {
  (@builds.row(id)?.listed else 0) - @count_listed(id)
}

spec fn State.miscount_of_reported(self, id: Name) -> Int {
  (@builds.row(id)?.reported else 0) - @count_reported(id)
}

pub spec fn State.count_listed(self, id: Name) -> Int {
  @entries.entries().count((((build, _), _)) => build == id)
}

spec fn State.count_reported(self, id: Name) -> Int {
  @entries.entries().count((((build, _), entry)) => build == id and entry.result_count() > 0)
}

pub proof fn new_state_is_counted() { claim State.new().is_counted() }
