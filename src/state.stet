// The stored data, and the changes that can be made to it.
import server/saved_state
import server/store
import ./builds { Build, Plan }
import ./entries { Entry }
import ./replies { Ack, Rejection }
import ./words { Name, TestCount, TestName }

pub type State {
  builds: store.Table<Name, Build, store.OnDisk> = store.Table(),

  // Each build's full list, by the build and the test.
  entries: store.Table<(Name, TestName), Entry, store.OnDisk> = store.Table(),
}

pub State is store.Tables

pub const database = saved_state.Database<State>.new()

pub fn State.new() -> State { State {} }

pub State is saved_state.Stored {
  fn rules(_before: State, _after: State, edit _tx: saved_state.Tx) {}
}

pub fn State.build(self, id: Name) -> Build fails Rejection {
  @builds.get(id) else fail Rejection.nobuild
}

// ## Setting up a build

pub fn State.open(edit self, id: Name, plan: Plan) -> Ack {
  if @builds.get(id) is some(build) {
    if build.plan != plan { fail Rejection.conflict }
    return :duplicate
  }

  @builds.insert(id, Build { plan })
  :accepted
}

pub fn State.list(edit self, id: Name, test_name: TestName) -> Ack {
  var build = @build(id)
  if @entries.has((id, test_name)) { return :duplicate }
  if build.phase is not :listing { fail Rejection.sealed }
  if build.listed >= words.max_tests_per_build { fail Rejection.quota }

  @entries.insert((id, test_name), Entry {})
  build.listed += 1
  @builds.put(id, build)
  :accepted
}

// The count catches a LIST that was lost or refused, which would let the build pass without a test.
pub fn State.seal(edit self, id: Name, count: TestCount) -> Ack {
  var build = @build(id)
  if count != build.listed { fail Rejection.count }
  if build.phase is not :listing { return :duplicate }

  build.phase = :running
  @builds.put(id, build)
  :accepted
}
