// What a verdict has to say, worked out from a build's rows. This is only for proofs.
part of verdicts

spec fn count_found(state: State, id: Name, finding: Finding) -> Int {
  state.entries.entries().count(row => row.0.0 == id and row.1.finding() == finding)
}

// Its lost workers, in the order of their names.
spec fn lost_in(state: State, id: Name) -> [Name] {
  state.departed.entries()
    .filter(row => row.0.0 == id)
    .filter(row => row.1 is :lost)
    .map(row => row.0.1)
}

spec fn is_broken(entry: Entry, build: Build) -> Bool {
  entry.has(:failure)
    and not entry.has_from_worker(:pass)
    and (build.is_strict or not entry.has_reused_pass)
}

spec fn has_broken_test(state: State, id: Name, build: Build) -> Bool {
  any name: TestName {
    state.entries.row((id, name)) is some(entry) and is_broken(entry, build)
  }
}

spec fn status_for(state: State, id: Name, build: Build) -> Status {
  if not build.has_ended {
    return if build.is_sealed { :running } else { :listing }
  }

  if has_broken_test(state, id, build) { return :failed }
  if build.is_sealed and count_found(state, id, :missing) == 0 { :passed } else { :incomplete }
}

spec fn Tally.of(self, finding: Finding) -> Int {
  match finding {
    :passed => @passed
    :skipped => @skipped
    :flaky => @flaky
    :new => @new
    :longstanding => @longstanding
    :missing => @missing
  }
}

spec fn Tally.total(self) -> Int {
  @passed + @skipped + @flaky + @new + @longstanding + @missing
}

pub spec fn Summary.describes(self, state: State, id: Name) -> Bool {
  state.builds.row(id) is some(build)
    and @status == status_for(state, id, build)
    and @listed == build.listed
    and @lost_workers == lost_in(state, id)
    and every finding: Finding { @tally.of(finding) == count_found(state, id, finding) }
}

// The same count, of just the tests that a walk has passed.
spec fn count_outside(
  state: State,
  id: Name,
  finding: Finding,
  left: SpecMap<(Name, TestName), Entry>,
) -> Int {
  state.entries.entries()
    .count(row => row.0.0 == id and row.1.finding() == finding and not left.has(row.0))
}

proof fn one_more_is_counted(
  state: State,
  id: Name,
  name: TestName,
  entry: Entry,
  left: SpecMap<(Name, TestName), Entry>,
) {
  require left.has((id, name)), identical(state.entries.row((id, name)), some(entry))

  claim every finding: Finding {
    count_outside(state, id, finding, left.without((id, name)))
      == count_outside(state, id, finding, left) + Int(entry.finding() == finding)
  }
}

proof fn findings_add_up(state: State, id: Name) {
  claim state.count_listed(id)
    == count_found(state, id, :passed)
      + count_found(state, id, :skipped)
      + count_found(state, id, :flaky)
      + count_found(state, id, :new)
      + count_found(state, id, :longstanding)
      + count_found(state, id, :missing)
}

// ## The reply

// All that a reader gets for a query.
pub spec fn reply_for(state: State, id: Name, names_tests: Bool) -> [u8] {
  if not names_tests { return heading(state, id) }
  heading(state, id) + lines_after(state, id, none) + ending(state, id)
}

pub spec fn rest_of(state: State, id: Name, rest: Rest?) -> [u8] {
  left = rest else return []
  lines_after(state, id, left.after) + left.last_lines.bytes
}

pub spec fn heading(state: State, id: Name) -> [u8] {
  opaque
  build = state.builds.row(id) else return []
  "OK {status_for(state, id, build).name} listed={build.listed}".bytes
    + " passed={count_found(state, id, :passed)}".bytes
    + " new={count_found(state, id, :new)}".bytes
    + " longstanding={count_found(state, id, :longstanding)}".bytes
    + " flaky={count_found(state, id, :flaky)}".bytes
    + " missing={count_found(state, id, :missing)}".bytes
    + " skipped={count_found(state, id, :skipped)}".bytes
    + " lost={lost_in(state, id).size}\n".bytes
}

pub spec fn ending(state: State, id: Name) -> [u8] {
  opaque
  lines_for_lost(lost_in(state, id)) + "END\n".bytes
}

spec fn lines_for_lost(workers: [Name]) -> [u8] {
  workers.flat_map(worker => "lost {worker}\n".bytes)
}

pub proof fn summary_gives_text(summary: Summary, state: State, id: Name) {
  require summary.describes(state, id)

  claim summary.first_line().bytes == heading(state, id)
  claim summary.last_lines().bytes == ending(state, id)
}

// ## Lines

type TestRow = ((Name, TestName), Entry)

// A build's tests that come after that name, in order. With none, it's all of them.
spec fn tests_after(state: State, id: Name, after: TestName?) -> [TestRow] {
  state.entries.entries().filter(row => row.0.0 == id and comes_after(row.0.1, after))
}

spec fn comes_after(name: TestName, after: TestName?) -> Bool {
  after is not some(last) or last < name
}

spec fn line_for(name: TestName, entry: Entry) -> [u8] {
  opaque
  if entry.finding() is :passed { return [] }
  "{entry.finding().name} {entry.times(:pass)} {entry.times(:failure)} {name}\n".bytes
}

pub spec fn lines_after(state: State, id: Name, after: TestName?) -> [u8] {
  opaque
  tests_after(state, id, after).flat_map(row => line_for(row.0.1, row.1))
}

// This page and those after it have just the lines that were left, in order. Unless it's the last,
// it has moved on by at least one test.
pub spec fn Page.goes_on_from(self, state: State, id: Name, before: Rest) -> Bool {
  @text.bytes + rest_of(state, id, @rest) == rest_of(state, id, before)
    and if @rest is some(left) { left.after is some(last) and comes_after(last, before.after) }
}

proof fn next_test_has_next_line(
  state: State,
  id: Name,
  after: TestName?,
  name: TestName,
  entry: Entry,
) {
  require identical(state.entries.row((id, name)), some(entry)), comes_after(name, after)
  require every other: TestName {
    if comes_after(other, after) and other < name { state.entries.row((id, other)) is none }
  }

  claim lines_after(state, id, after) == line_for(name, entry) + lines_after(state, id, name)

  same_members_sorted(
    tests_after(state, id, after),
    [((id, name), entry)] + tests_after(state, id, name),
    (a, b) => a.0 < b.0,
  )
}

proof fn no_test_has_no_line(state: State, id: Name, after: TestName?) {
  claim if every name: TestName {
    not comes_after(name, after) or state.entries.row((id, name)) is none
  } {
    lines_after(state, id, after).is_empty()
  }
}

// ## Ended builds

// **Final.** Once a build has ended, no change alters a byte of what its readers get.
pub proof fn ended_verdict_never_changes(before: State, after: State, id: Name, names_tests: Bool) {
  require after.may_follow(before), before.is_ended(id)

  claim after.is_ended(id)
    and reply_for(after, id, names_tests) == reply_for(before, id, names_tests)

  prove after.keeps_ended_builds_of(before)

  same_tests_give_same_findings(before, after, id)
  same_departures_give_same_lost(before, after, id)
}

// So its pages needn't all be read from one snapshot.
pub proof fn ended_rest_never_changes(before: State, after: State, id: Name, rest: Rest?) {
  require after.may_follow(before), before.is_ended(id)

  claim rest_of(after, id, rest) == rest_of(before, id, rest)

  prove after.keeps_ended_builds_of(before)

  if rest is some(left) {
    same_members_sorted(
      tests_after(before, id, left.after),
      tests_after(after, id, left.after),
      (x, y) => x.0 < y.0,
    )
  }
}

// A build that hasn't ended keeps its verdict for as long as its `activity` stays the same.
pub proof fn quiet_verdict_stays_the_same(
  before: State,
  after: State,
  id: Name,
  names_tests: Bool,
) {
  require after.may_follow(before)
  require before.builds.row(id) is some(was)
    and after.builds.row(id) is some(now)
    and not now.has_ended
    and now.activity <= was.activity

  claim reply_for(after, id, names_tests) == reply_for(before, id, names_tests)

  prove after.keeps_quiet_builds_of(before)

  same_tests_give_same_findings(before, after, id)
  same_departures_give_same_lost(before, after, id)
}

proof fn same_tests_give_same_findings(a: State, b: State, id: Name) {
  require every name: TestName {
    identical(a.entries.row((id, name)), b.entries.row((id, name)))
  }

  claim lines_after(a, id, none) == lines_after(b, id, none)
  claim every build: Build {
    has_broken_test(a, id, build) == has_broken_test(b, id, build)
  }

  claim every finding: Finding { count_found(a, id, finding) == count_found(b, id, finding) }

  same_members_sorted(tests_after(a, id, none), tests_after(b, id, none), (x, y) => x.0 < y.0)
  prove every finding: Finding {
    count_found(a, id, finding) == tests_after(a, id, none).count(row => row.1.finding() == finding)
  }

  prove every finding: Finding {
    count_found(b, id, finding) == tests_after(b, id, none).count(row => row.1.finding() == finding)
  }
}

proof fn same_departures_give_same_lost(a: State, b: State, id: Name) {
  require every worker: Name { a.departed.row((id, worker)) == b.departed.row((id, worker)) }

  claim lost_in(a, id) == lost_in(b, id)

  same_members_sorted(
    a.departed.entries().filter(row => row.0.0 == id),
    b.departed.entries().filter(row => row.0.0 == id),
    (x, y) => x.0 < y.0,
  )
}
