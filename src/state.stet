// The stored data, and the changes that can be made to it.
import server/saved_state
import server/store
import ./builds { Build, Plan }
import ./replies { Ack, Rejection }
import ./words { Name }

pub type State { builds: store.Table<Name, Build, store.OnDisk> = store.Table() }

pub State is store.Tables

pub const database = saved_state.Database<State>.new()

pub fn State.new() -> State { State {} }

pub State is saved_state.Stored {
  fn rules(_before: State, _after: State, edit _tx: saved_state.Tx) {}
}

pub fn State.open(edit self, id: Name, plan: Plan) -> Ack {
  if @builds.get(id) is some(build) {
    if build.plan != plan { fail Rejection.conflict }
    return :duplicate
  }

  @builds.insert(id, Build { plan })
  :accepted
}
