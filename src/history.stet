// How each test has done on each revision of its suite, across all builds.
import server/store
import ./ancestry { Ancestry }
import ./builds { Build, Plan }
import ./replies { Ack, Rejection }
import ./words { Name, Outcome, TestName }

const max_cached_lineages = 100

pub data Seen { has_passed: Bool = false, has_failed: Bool = false }

fn Seen.is_broken(self) -> Bool { @has_failed and not @has_passed }

// What earlier runs say about a test, for one build.
pub data Earlier {
  on_this_revision: Seen = Seen {},

  // It failed, and never passed, on the nearest revision in the lineage that ran it, or with no
  // parent, on the last earlier one that did. This is only worked out once it has failed in the
  // build.
  was_broken: Bool = false,
}

// The suite, the test, and the revision's position and name. A test's rows sort oldest first.
pub type HistoryKey = (Name, TestName, Int, Name)

// A revision in another's lineage. It has no position unless it has been built.
pub data Ancestor { revision: Name, position: Int? }

// `good` is the nearest ancestor on which a test has passed, and `first` is the farthest revision
// short of that on which it has failed.
pub data Breakage { first: Name, good: Name? }

pub type History {
  // A suite's revisions are numbered in the order that they were first built.
  pub readonly positions: store.Table<(Name, Name), Int, store.OnDisk> = store.Table(),
  pub readonly seen: store.Table<HistoryKey, Seen, store.OnDisk> = store.Table(),
  pub readonly ancestry: Ancestry = Ancestry.new(),

  // A cache, by the suite and the revision, since a lineage takes up to 2,000 reads and each of a
  // build's failures needs it. A new link or position empties it.
  pub readonly lineages: store.Table<(Name, Name), Frozen<List<Ancestor>>, store.Unsaved> =
    store.Table(),
}

pub History is store.Tables

pub fn History.new() -> History { History {} }

// No two revisions of a suite share a position, and the next one is free.
pub spec fn History.is_ordered(self) -> Bool {
  every suite: Name, revision: Name {
    if @positions.row((suite, revision)) is some(position) {
      position < @positions.count_in(:all) and every other: Name {
        other == revision or @positions.row((suite, other)) != position
      }
    }
  }
}

// Returns a revision's position, and gives it the next one if it's new.
pub fn History.place_revision(edit self, suite: Name, revision: Name) -> Int {
  claim @positions.row((suite, revision)) == result
  claim @positions.differs_only_at(old @positions, (suite, revision))
  claim identical(@seen, old @seen), identical(@ancestry, old @ancestry)
  claim if (old self).has_fresh_lineages() { @has_fresh_lineages() }
  claim if (old self).is_ordered() { @is_ordered() }

  // A revision keeps its position, and a new one comes after all the others.
  claim if (old @positions).row((suite, revision)) is some(known) {
    result == known
  } else if (old self).is_ordered() {
    every other: Name {
      if (old @positions).row((suite, other)) is some(earlier) { earlier < result }
    }
  }

  if @positions.get((suite, revision)) is some(position) { return position }
  position = @positions.size()
  @positions.insert((suite, revision), position)
  @lineages.clear()
  position
}

pub fn History.link(edit self, suite: Name, revision: Name, parent: Name) -> Ack fails Rejection {
  claim if (old self).has_fresh_lineages() { @has_fresh_lineages() }

  ack = @ancestry.link(suite, revision, parent)
  if ack is :accepted { @lineages.clear() }
  ack
}

fn key_of(build: Build, test_name: TestName) -> HistoryKey {
  (build.plan.suite, test_name, build.position, build.plan.revision)
}

// That's what this history says of the test, for that build.
pub spec fn History.gives(
  self,
  earlier: Earlier,
  build: Build,
  name: TestName,
  has_failed: Bool,
) -> Bool {
  opaque
  Plan { suite, revision, .. } = build.plan
  earlier.on_this_revision == (@seen.row((suite, name, build.position, revision)) else Seen {})
    and if not has_failed {
      not earlier.was_broken
    } else if @ancestry.parent(suite, revision) is not none {
      if @has_fresh_lineages() {
        earlier.was_broken == @is_broken_in(@ancestry.lineage_of(suite, revision), suite, name)
      }
    } else if @is_cut_at(suite, name, build.position) {
      earlier.was_broken == @is_broken_before(suite, name, build.position)
    }
}

pub spec fn History.row_for(self, suite: Name, revision: Name, name: TestName) -> Seen? {
  @seen.row((suite, name, try @positions.row((suite, revision)), revision))
}

// The first of those revisions to have a row for the test has a failure and no pass.
pub spec fn History.is_broken_in(self, lineage: [Name], suite: Name, name: TestName) -> Bool {
  opaque
  any at in 0..lineage.size {
    @row_for(suite, lineage[at], name) == Seen { has_failed: true }
      and every nearer in 0..at { @row_for(suite, lineage[nearer], name) is none }
  }
}

// Those are the revisions, with the positions that they have now.
spec fn History.locates(self, lineage: [Ancestor], suite: Name, revisions: [Name]) -> Bool {
  lineage.size == revisions.size and every at in 0..lineage.size {
    lineage[at].revision == revisions[at]
      and lineage[at].position == @positions.row((suite, revisions[at]))
  }
}

// No lineage in the cache is out of date.
pub spec fn History.has_fresh_lineages(self) -> Bool {
  opaque
  every suite: Name, revision: Name {
    if @lineages.row((suite, revision)) is some(lineage) {
      @locates(lineage, suite, @ancestry.lineage_of(suite, revision))
    }
  }
}

// The test's last row before that position has a failure and no pass.
pub spec fn History.is_broken_before(self, suite: Name, name: TestName, end: Int) -> Bool {
  opaque
  any position: Int, revision: Name {
    position < end
      and @seen.row((suite, name, position, revision)) == Seen { has_failed: true }
      and every later: Int, other: Name {
        if later < end and (position, revision) < (later, other) {
          @seen.row((suite, name, later, other)) is none
        }
      }
  }
}

// The store's `before` keeps just the rows with a lower position, as its docs say. The prover only
// knows that for keys of one or two parts, so here it's a condition, which history.tests tries.
pub spec fn History.is_cut_at(self, suite: Name, name: TestName, end: Int) -> Bool {
  opaque
  @walk_before(suite, name, end) is some(walk) and every position: Int, revision: Name {
    key = (suite, name, position, revision)
    walk.plan.rows.has(key) == (position < end and @seen.row(key) is not none)
  }
}

// The result is optional only so that a spec function can call this.
fn History.walk_before(
  self,
  suite: Name,
  name: TestName,
  end: Int,
) -> store.Iter<HistoryKey, Seen, store.OnDisk>? {
  @seen.all().under((suite, name)).before((suite, name, end))
}

pub fn History.earlier(edit self, build: Build, test_name: TestName, has_failed: Bool) -> Earlier {
  claim (old self).gives(result, build, test_name, has_failed)
  claim identical(self, History { ..old self, lineages: @lineages })
  claim if (old self).has_fresh_lineages() { @has_fresh_lineages() }

  Plan { suite, revision, .. } = build.plan
  was_broken = has_failed
    and if @ancestry.parents.has((suite, revision)) {
      @was_broken_in_lineage(suite, revision, test_name)
    } else {
      @was_broken_with_no_parent(build, test_name)
    }

  Earlier { on_this_revision: @seen.get(key_of(build, test_name)) else Seen {}, was_broken }
}

// With no parent, a revision is compared with the last one opened before it that ran the test.
fn History.was_broken_with_no_parent(self, build: Build, test_name: TestName) -> Bool {
  claim if @is_cut_at(build.plan.suite, test_name, build.position) {
    result == @is_broken_before(build.plan.suite, test_name, build.position)
  }

  suite = build.plan.suite
  var rows =
    @seen.all().under((suite, test_name)).before((suite, test_name, build.position)).reversed()
  spec walked = rows.plan.rows
  spec is_cut = @is_cut_at(suite, test_name, build.position)
  prove if is_cut {
    every position: Int, revision: Name {
      walked.has((suite, test_name, position, revision))
        == (position < build.position
          and @seen.row((suite, test_name, position, revision)) is not none)
    }
  }

  row = rows.next() else return false
  (last, previous) = (row.key(), row.value())
  prove walked.has(last) and last.0 == suite and last.1 == test_name and @seen.row(last) == previous
  prove every position: Int, revision: Name {
    if (last.2, last.3) < (position, revision) {
      not walked.has((suite, test_name, position, revision))
    }
  }

  previous.is_broken()
}

fn History.was_broken_in_lineage(
  edit self,
  suite: Name,
  revision: Name,
  test_name: TestName,
) -> Bool {
  spec revisions = (old @ancestry).lineage_of(suite, revision)
  claim identical(self, History { ..old self, lineages: @lineages })
  claim if (old self).has_fresh_lineages() {
    @has_fresh_lineages() and result == (old self).is_broken_in(revisions, suite, test_name)
  }

  lineage = @cached_lineage(suite, revision)
  for at, ancestor in lineage {
    invariant if (old self).has_fresh_lineages() {
      every nearer in 0..at { @row_for(suite, revisions[nearer], test_name) is none }
    }

    if @seen_on(ancestor, suite, test_name) is some(seen) { return seen.is_broken() }
  }

  false
}

// That's what the test's rows say, as `State.broke_at` puts it for the results themselves.
pub spec fn History.shows(
  self,
  breakage: Breakage,
  suite: Name,
  revision: Name,
  name: TestName,
) -> Bool {
  lineage = @ancestry.lineage_of(suite, revision)
  any end in 0..=lineage.size, back in 0..=end {
    breakage.good == lineage.get(end)
      and (end == lineage.size or @row_for(suite, lineage[end], name)?.has_passed == true)
      and every at in 0..end { @row_for(suite, lineage[at], name)?.has_passed != true }
      and breakage.first == (if back == 0 { revision } else { lineage[back - 1] })
      and (back == 0 or @row_for(suite, lineage[back - 1], name) is not none)
      and every at in back..end { @row_for(suite, lineage[at], name) is none }
  }
}

// Returns where the test broke, or none if it has passed on this revision.
pub fn History.breakage(self, suite: Name, revision: Name, test_name: TestName) -> Breakage?
    fails Rejection {
  claim if @row_for(suite, revision, test_name) is some(row) {
    succeeds and (result is none) == row.has_passed
  } else {
    fails :norun
  }

  claim if succeeds and result is some(found) { @shows(found, suite, revision, test_name) }

  here = @seen_on(@locate(suite, revision), suite, test_name) else fail Rejection.norun
  if here.has_passed { return none }

  var first = revision
  spec lineage = @ancestry.lineage_of(suite, revision)
  spec var back = 0
  for done, ancestor in @lineage(suite, revision) {
    invariant 0 <= back <= done and first == (if back == 0 { revision } else { lineage[back - 1] })
    invariant @row_for(suite, first, test_name) is not none
    invariant every at in 0..done { @row_for(suite, lineage[at], test_name)?.has_passed != true }
    invariant every at in back..done { @row_for(suite, lineage[at], test_name) is none }

    seen = @seen_on(ancestor, suite, test_name) else continue
    if seen.has_passed { return Breakage { first, good: ancestor.revision } }
    first = ancestor.revision
    spec back = done + 1
  }

  Breakage { first, good: none }
}

fn History.lineage(self, suite: Name, revision: Name) -> List<Ancestor> {
  claim @locates(result, suite, @ancestry.lineage_of(suite, revision))

  @ancestry.lineage(suite, revision).map(name => @locate(suite, name))
}

fn History.cached_lineage(edit self, suite: Name, revision: Name) -> Frozen<List<Ancestor>> {
  claim identical(self, History { ..old self, lineages: @lineages })
  claim if (old self).has_fresh_lineages() {
    @has_fresh_lineages() and @locates(result, suite, @ancestry.lineage_of(suite, revision))
  }

  if @lineages.get((suite, revision)) is some(known) { return known }
  if @lineages.size() >= max_cached_lineages { @lineages.clear() }
  lineage = Frozen.of(@lineage(suite, revision))
  @lineages.put((suite, revision), lineage)
  lineage
}

fn History.locate(self, suite: Name, revision: Name) -> Ancestor {
  Ancestor { revision, position: @positions.get((suite, revision)) }
}

// Returns none if that revision didn't run the test.
fn History.seen_on(self, ancestor: Ancestor, suite: Name, test_name: TestName) -> Seen? {
  position = try ancestor.position
  @seen.get((suite, test_name, position, ancestor.revision))
}

pub fn History.add(edit self, build: Build, test_name: TestName, outcome: Outcome) {
  spec row = (build.plan.suite, test_name, build.position, build.plan.revision)
  spec was = (old @seen).row(row) else Seen {}
  claim identical(@positions, old @positions), @seen.differs_only_at(old @seen, row)
  claim identical(@ancestry, old @ancestry)
  claim if (old self).has_fresh_lineages() { @has_fresh_lineages() }
  claim @seen.row(row) == match outcome {
    :pass => Seen { ..was, has_passed: true }
    :failure => Seen { ..was, has_failed: true }
    :skip => (old @seen).row(row)
  }

  key = key_of(build, test_name)
  var seen = @seen.get(key) else Seen {}
  match outcome {
    :pass => seen.has_passed = true
    :failure => seen.has_failed = true
    :skip => return  // It didn't run, so a later revision is compared with the one before this.
  }

  @seen.put(key, seen)
}
