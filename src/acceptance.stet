// Which commands are new and valid, and so have to be accepted. This is only for proofs.
//
// The quotas are written out as README.md gives them, so that a slip in a constant is caught.
part of state

pub spec fn State.can_list(self, id: Name, name: TestName) -> Bool {
  @builds.row(id) is some(build)
    and not build.is_sealed
    and not build.has_ended
    and build.listed < 1_000_000
    and @entries.row((id, name)) is none
}

pub spec fn State.can_seal(self, id: Name, count: Int) -> Bool {
  @builds.row(id) is some(build)
    and not build.is_sealed
    and not build.has_ended
    and build.listed == count
}

// The build is running, and the worker is at work on it or may join it.
pub spec fn State.can_work(self, id: Name, worker: Name) -> Bool {
  is_running = @builds.row(id) is some(build) and build.is_sealed and not build.has_ended
  has_place = match @departed.row((id, worker)) {
    some(:done) => false
    some(:lost) => true
    none => @working.count_in(:under(id)) + @departed.count_in(:under(id)) < 10_000
  }

  is_running and (@is_at_work(id, worker) or (has_place and @working.count_in(:all) < 100_000))
}

pub spec fn State.is_at_work(self, id: Name, worker: Name) -> Bool {
  @working.row((id, worker)) is not none
}

pub spec fn State.can_assign(self, id: Name, worker: Name, name: TestName) -> Bool {
  @can_work(id, worker)
    and @entries.row((id, name)) is some(entry)
    and not entry.workers.has(worker)
    and entry.workers.size < 100
}

pub spec fn State.can_record(self, id: Name, name: TestName, result_id: ResultId) -> Bool {
  @can_work(id, result_id.worker)
    and @entries.row((id, name)) is some(entry)
    and entry.workers.has(result_id.worker)
    and not entry.results.has(result_id)
    and entry.result_count() < 500
}

pub spec fn State.can_finish(self, id: Name, worker: Name) -> Bool {
  @can_work(id, worker) and @departed.row((id, worker)) != :done
}

pub spec fn State.can_link(self, suite: Name, revision: Name, parent: Name) -> Bool {
  @parent(suite, revision) is none and not @history.ancestry.descends_from(suite, parent, revision)
}

pub spec fn State.can_reuse(self, id: Name, earlier: Name, name: TestName) -> Bool {
  @builds.row(id) is some(build)
    and build.is_sealed
    and not build.has_ended
    and @entries.row((id, name)) is some(entry)
    and not entry.has_reused_pass
    and entry.results.size < 500
    and @builds.row(earlier) is some(source)
    and source.has_ended
    and source.plan.suite == build.plan.suite
    and source.plan.revision == build.plan.revision
    and @entries.row((earlier, name)) is some(reused)
    and reused.finding() is :passed
}
