// When a build ends, and when a worker is lost. This is only for proofs.
part of state

pub spec fn State.is_open(self, id: Name) -> Bool { @builds.row(id)?.has_ended == false }

pub spec fn State.is_ended(self, id: Name) -> Bool { @builds.row(id)?.has_ended == true }

pub spec fn State.is_idle(self, id: Name) -> Bool {
  every worker: Name { not @is_at_work(id, worker) }
}

// Nothing is left to wait for. This goes by the tests themselves, and not by the counters.
pub spec fn State.is_complete(self, id: Name) -> Bool {
  @builds.row(id)?.is_sealed == true and @is_idle(id) and every name: TestName {
    if @entries.row((id, name)) is some(entry) { entry.result_count() > 0 }
  }
}

// What ending on time rests on. It goes by the counters, as the code does.
spec fn State.is_on_time(self) -> Bool {
  opaque
  every id: Name { @is_on_time_for(id) }
}

spec fn State.is_on_time_for(self, id: Name) -> Bool {
  build = @builds.row(id) else return @is_idle(id)
  if not build.is_sealed { return build.reported == 0 and @is_idle(id) }
  if build.has_ended { @is_idle(id) } else { build.reported != build.listed or not @is_idle(id) }
}

spec fn State.keeps_time_of(self, before: State) -> Bool {
  every id: Name {
    if before.is_on_time_for(id) { @is_on_time_for(id) }
  }
}

pub proof fn new_state_is_on_time() { claim State.new().is_on_time() }

proof fn count_shows_idleness(state: State, id: Name) {
  claim state.is_idle(id) == (state.working.count_in(:under(id)) == 0)
}

proof fn counters_show_completion(state: State, id: Name) {
  require state.is_counted()

  claim state.is_complete(id)
    == (state.builds.row(id) is some(build)
      and build.is_sealed
      and build.reported == build.listed
      and state.is_idle(id))
}

// **Never late.** A build is never left open once it's complete, and one that has ended has no
// worker at work.
pub proof fn complete_build_has_ended(state: State, id: Name) {
  require state.is_counted(), state.is_on_time()

  claim if state.is_complete(id) { state.is_ended(id) }
  claim if state.is_ended(id) { state.is_idle(id) }

  // This is what ties the counters, which the code goes by, to the tests.
  counters_show_completion(state, id)
}

// If the build was open it still is, and so far as its workers were at work they still are.
spec fn State.carries_on(self, before: State, id: Name) -> Bool {
  @is_ended(id) == before.is_ended(id) and every worker: Name {
    if before.is_at_work(id, worker) { @is_at_work(id, worker) }
  }
}

pub spec fn State.stops_nothing_since(self, before: State) -> Bool {
  every id: Name { @carries_on(before, id) }
}

pub spec fn State.stops_nothing_outside(self, before: State, id: Name) -> Bool {
  every other: Name { other == id or @carries_on(before, other) }
}

// No worker but this one has left. If its build has ended, that's because it's now complete.
pub spec fn State.stops_only(self, before: State, id: Name, worker: Name) -> Bool {
  @stops_nothing_outside(before, id)
    and every other: Name {
      other == worker or @is_at_work(id, other) == before.is_at_work(id, other)
    }
    and @ends_only_if_complete(before, id)
}

// No worker has joined, left or been heard from. If the build has ended, that's because it's now
// complete, and no other has.
pub spec fn State.only_completes(self, before: State, id: Name) -> Bool {
  @stops_nothing_outside(before, id)
    and identical(@working, before.working)
    and identical(@departed, before.departed)
    and @ends_only_if_complete(before, id)
}

spec fn State.ends_only_if_complete(self, before: State, id: Name) -> Bool {
  if @is_ended(id) and not before.is_ended(id) {
    @is_idle(id) and if before.is_counted() { @is_complete(id) }
  }
}

// The build's workers that were at work are lost, and no others.
pub spec fn State.loses_workers_of(self, before: State, id: Name) -> Bool {
  every worker: Name {
    @departed.row((id, worker))
      == if before.is_at_work(id, worker) { :lost } else { before.departed.row((id, worker)) }
  }
}
