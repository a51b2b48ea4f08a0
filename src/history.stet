// How each test has done on each revision of its suite, across all builds.
import server/store
import ./builds { Build }
import ./words { Name, Outcome, TestName }

pub data Seen { has_passed: Bool = false, has_failed: Bool = false }

// What earlier runs say about a test, for one build.
pub data Earlier {
  on_this_revision: Seen = Seen {},

  // It failed, and never passed, on the last earlier revision that ran it.
  was_broken: Bool = false,
}

// The suite, the test, and the revision's position and name. A test's rows sort oldest first.
pub type HistoryKey = (Name, TestName, Int, Name)

pub type History {
  // A suite's revisions are numbered in the order that they were first built.
  pub readonly positions: store.Table<(Name, Name), Int, store.OnDisk> = store.Table(),
  pub readonly seen: store.Table<HistoryKey, Seen, store.OnDisk> = store.Table(),
}

pub History is store.Tables

pub fn History.new() -> History { History {} }

// No two revisions of a suite share a position, and the next one is free.
pub spec fn History.is_ordered(self) -> Bool {
  every suite: Name, revision: Name {
    if @positions.row((suite, revision)) is some(position) {
      position < @positions.count_in(:all) and every other: Name {
        other == revision or @positions.row((suite, other)) != position
      }
    }
  }
}

// Returns a revision's position, and gives it the next one if it's new.
pub fn History.place_revision(edit self, suite: Name, revision: Name) -> Int {
  claim @positions.row((suite, revision)) == result
  claim @positions.differs_only_at(old @positions, (suite, revision))
  claim identical(@seen, old @seen)
  claim if (old self).is_ordered() { @is_ordered() }

  // A revision keeps its position, and a new one comes after all the others.
  claim if (old @positions).row((suite, revision)) is some(known) {
    result == known
  } else if (old self).is_ordered() {
    every other: Name {
      if (old @positions).row((suite, other)) is some(earlier) { earlier < result }
    }
  }

  if @positions.get((suite, revision)) is some(position) { return position }
  position = @positions.size()
  @positions.insert((suite, revision), position)
  position
}

fn key_of(build: Build, test_name: TestName) -> HistoryKey {
  (build.plan.suite, test_name, build.position, build.plan.revision)
}

pub fn History.earlier(self, build: Build, test_name: TestName) -> Earlier {
  claim result.on_this_revision == (@seen.row(key_of(build, test_name)) else Seen {})

  Earlier {
    on_this_revision: @seen.get(key_of(build, test_name)) else Seen {},
    was_broken: @was_broken(build, test_name),
  }
}

fn History.was_broken(self, build: Build, test_name: TestName) -> Bool {
  suite = build.plan.suite
  var rows =
    @seen.all().under((suite, test_name)).before((suite, test_name, build.position)).reversed()
  previous = (rows.next() else return false).value()
  previous.has_failed and not previous.has_passed
}

pub fn History.add(edit self, build: Build, test_name: TestName, outcome: Outcome) {
  spec row = (build.plan.suite, test_name, build.position, build.plan.revision)
  spec was = (old @seen).row(row) else Seen {}
  claim identical(@positions, old @positions), @seen.differs_only_at(old @seen, row)
  claim @seen.row(row) == match outcome {
    :pass => Seen { ..was, has_passed: true }
    :failure => Seen { ..was, has_failed: true }
    :skip => (old @seen).row(row)
  }

  key = key_of(build, test_name)
  var seen = @seen.get(key) else Seen {}
  match outcome {
    :pass => seen.has_passed = true
    :failure => seen.has_failed = true
    :skip => return  // It didn't run, so a later revision is compared with the one before this.
  }

  @seen.put(key, seen)
}
