// The stored data, and the changes that can be made to it.
import server/saved_state
import server/store
import ./builds { Build, Plan }
import ./entries { Entry, ResultId }
import ./replies { Ack, Rejection }
import ./words { Name, Outcome, TestCount, TestName }

pub type State {
  builds: store.Table<Name, Build, store.OnDisk> = store.Table(),

  // Each build's full list, by the build and the test.
  entries: store.Table<(Name, TestName), Entry, store.OnDisk> = store.Table(),
}

pub State is store.Tables

pub const database = saved_state.Database<State>.new()

pub fn State.new() -> State { State {} }

pub State is saved_state.Stored {
  // This runs after every change, and nothing is saved if a rule is broken.
  fn rules(before: State, after: State, edit tx: saved_state.Tx) {
    keeps_results = after.entries.all_changes(before.entries, (_, old_entry, new_entry) => {
      was = old_entry else return true
      new_entry is some(now) and was.results.all((id, outcome) => now.results.get(id) == outcome)
    })

    tx.guard_rule("a listed test or a result is never changed or removed", keeps_results)
  }
}

pub fn State.build(self, id: Name) -> Build fails Rejection {
  @builds.get(id) else fail Rejection.nobuild
}

// ## Setting up a build

pub fn State.open(edit self, id: Name, plan: Plan) -> Ack {
  if @builds.get(id) is some(build) {
    if build.plan != plan { fail Rejection.conflict }
    return :duplicate
  }

  @builds.insert(id, Build { plan })
  :accepted
}

pub fn State.list(edit self, id: Name, test_name: TestName) -> Ack {
  var build = @build(id)
  if @entries.has((id, test_name)) { return :duplicate }
  if build.phase is not :listing { fail Rejection.sealed }
  if build.listed >= words.max_tests_per_build { fail Rejection.quota }

  @entries.insert((id, test_name), Entry.new())
  build.listed += 1
  @builds.put(id, build)
  :accepted
}

// The count catches a LIST that was lost or refused, which would let the build pass without a test.
pub fn State.seal(edit self, id: Name, count: TestCount) -> Ack {
  var build = @build(id)
  if count != build.listed { fail Rejection.count }
  if build.phase is not :listing { return :duplicate }

  build.phase = :running
  @builds.put(id, build)
  :accepted
}

// ## What workers send

pub fn State.assign(edit self, id: Name, worker: Name, test_name: TestName) -> Ack {
  var entry = @entry_to_run(id, test_name)
  if entry.workers.has(worker) { return :duplicate }

  entry.assign(worker)
  @entries.put((id, test_name), entry)
  :accepted
}

pub fn State.record(
  edit self,
  id: Name,
  test_name: TestName,
  result_id: ResultId,
  outcome: Outcome,
) -> Ack {
  var entry = @entry_to_run(id, test_name)
  if entry.has_result(result_id, outcome) { return :duplicate }

  entry.record(result_id, outcome)
  @entries.put((id, test_name), entry)
  :accepted
}

fn State.entry_to_run(self, id: Name, test_name: TestName) -> Entry fails Rejection {
  if @build(id).phase is :listing { fail Rejection.unsealed }
  @entries.get((id, test_name)) else fail Rejection.unlisted
}
