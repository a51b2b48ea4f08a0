// One run of a suite on one revision.
import ./words { Name, Seconds }

// What a build is opened with. A worker that's silent for `timeout` is taken for dead.
pub data Plan { suite: Name, revision: Name, timeout: Seconds }

// One of a build's workers, or with none, its CI.
pub data Sender { build: Name, worker: Name? }

pub data Build {
  plan: Plan,
  position: Int,            // Where its revision comes in the suite's history.
  is_sealed: Bool = false,  // Workers can report only once the list is sealed.
  has_ended: Bool = false,  // A build can be ended even before it's sealed.
  listed: Size = 0,
  reported: Size = 0,  // How many of the listed tests have a result.

  // A counter that goes up at each sign of life, and at each change to the verdict short of the
  // build's end. So while it stays the same, the watchdog knows that the build has been silent
  // (`Pulse`), and a reader knows that a shared draft is up to date (`Draft.is_as_new_as`).
  activity: Size = 0,

  // A reused pass excuses no failure in it. This is set as it ends, so it's only false of an ended
  // build if a server from before that rule ended it, and then its verdict has to stay as it was.
  is_strict: Bool = false,
}

// This starts an idle build's timeout again, and puts the drafts of its verdict out of date.
pub fn Build.note_activity(edit self) { @activity += 1 }

// A result for every test isn't enough, since a worker that's still at work may retry one.
pub fn Build.is_complete(self, workers_at_work: Int) -> Bool {
  @is_sealed and @reported == @listed and workers_at_work == 0
}
