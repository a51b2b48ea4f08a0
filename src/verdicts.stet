// Works out what readers are told about a build, and about where a test broke.
part verdict_text

import ./builds { Build }
import ./entries { Entry, Finding }
import ./history { Breakage }
import ./protocol { Since }
import ./replies { Rejection }
import ./state { State }
import ./words { Name, TestName }

pub const tests_per_page = 1_000

pub type Status = listing | running | passed | failed | incomplete

// How many of a build's tests have each finding.
pub data Tally {
  passed: Int = 0,
  skipped: Int = 0,
  flaky: Int = 0,
  new: Int = 0,
  longstanding: Int = 0,
  missing: Int = 0,
}

pub data Summary { status: Status, listed: Int, tally: Tally, lost_workers: List<Name> }

fn Tally.add(edit self, finding: Finding) {
  claim every other: Finding { @of(other) == (old self).of(other) + Int(other == finding) }

  match finding {
    :passed => @passed += 1
    :skipped => @skipped += 1
    :flaky => @flaky += 1
    :new => @new += 1
    :longstanding => @longstanding += 1
    :missing => @missing += 1
  }
}

// The test has a result, and if it failed in this build then a worker passed it there too. In a
// build that an older server ended, which isn't strict, a reused pass will do as well.
spec fn lets_build_pass(entry: Entry, build: Build) -> Bool {
  entry.result_count() > 0
    and if entry.has(:failure) {
      if build.is_strict { entry.has_from_worker(:pass) } else { entry.has(:pass) }
    }
}

// This reads every test and doesn't trust the build's counters, so that a slip in those can't make
// a build pass.
pub fn summarize(state: State, id: Name) -> Summary fails Rejection {
  claim succeeds == (state.builds.row(id) is not none)
  claim if succeeds { result.describes(state, id) }

  // Each listed test is counted under exactly one finding.
  claim if succeeds and state.is_counted() { result.listed == result.tally.total() }

  // **Passing.** A build passes exactly when it was sealed, has ended, and every test lets it.
  claim if succeeds {
    (result.status is :passed)
      == (state.builds.row(id) is some(ended)
        and ended.is_sealed
        and ended.has_ended
        and every name: TestName {
          if state.entries.row((id, name)) is some(listed) { lets_build_pass(listed, ended) }
        })
  }

  // **No false pass.** Each failure that a worker reported is answered by a worker's pass.
  claim if succeeds and result.status is :passed and state.builds.row(id)?.is_strict == true {
    every name: TestName {
      if state.entries.row((id, name)) is some(listed) and listed.has_from_worker(:failure) {
        listed.has_from_worker(:pass)
      }
    }
  }

  build = state.build(id)
  (tally, has_failure) = count_findings(state, id, build)
  proof findings_add_up(state, id)
  status = status_of(build, has_failure, tally.missing > 0)
  Summary { status, listed: build.listed, tally, lost_workers: lost_workers(state, id) }
}

// Also returns whether any test fails the build.
fn count_findings(state: State, id: Name, build: Build) -> (Tally, Bool) {
  claim every finding: Finding { result.0.of(finding) == count_found(state, id, finding) }
  claim result.1 == has_broken_test(state, id, build)

  var tally = Tally {}, has_failure = false
  spec var left = state.entries.contents()
  for row in state.entries.all().under(id) {
    invariant every name: TestName { left.has((id, name)) == _rest.rows_left().has((id, name)) }
    invariant every finding: Finding {
      tally.of(finding) == count_outside(state, id, finding, left)
    }

    invariant has_failure == any name: TestName {
      state.entries.row((id, name)) is some(listed)
        and is_broken(listed, build)
        and not left.has((id, name))
    }

    entry = row.value()
    key = row.key()
    tally.add(entry.finding())
    if entry.fails_build(build) { has_failure = true }
    proof one_more_is_counted(state, id, key.1, entry, left)
    spec left = left.without(key)
  }

  (tally, has_failure)
}

fn status_of(build: Build, has_failure: Bool, has_missing: Bool) -> Status {
  if not build.has_ended {
    return if build.is_sealed { :running } else { :listing }
  }

  if has_failure { return :failed }
  if has_missing or not build.is_sealed { :incomplete } else { :passed }
}

fn lost_workers(state: State, id: Name) -> List<Name> {
  claim result == lost_in(state, id)

  rows = state.departed.all().under(id).to_list()
  proof same_members_sorted(
    rows,
    state.departed.entries().filter(row => row.0.0 == id),
    (a, b) => a.0 < b.0,
  )
  rows.filter(row => row.1 is :lost).map(row => row.0.1)
}

pub fn Summary.first_line(self) -> Text {
  Tally { passed, skipped, flaky, new, longstanding, missing } = @tally
  "OK {@status.name} listed={@listed} passed={passed} new={new} longstanding={longstanding} "
    + "flaky={flaky} missing={missing} skipped={skipped} lost={@lost_workers.size}\n"
}

pub fn Summary.last_lines(self) -> Text {
  claim result.bytes == lines_for_lost(@lost_workers) + "END\n".bytes

  var lines = ""
  for worker in @lost_workers { lines.add("lost {worker}\n") }

  lines + "END\n"
}

// What's left of a verdict: the tests that come after that name, or with none, all of them, and
// then its last lines.
pub data Rest { after: TestName?, last_lines: Text }

// The next part of a verdict, and what's left after it.
pub data Page { text: Text, rest: Rest? }

// Looks at the next `size` tests, and gives a line for each one that didn't simply pass. Once there
// are no more tests, it gives the last lines.
pub fn read_page(state: State, id: Name, rest: Rest, size: Int = tests_per_page) -> Page {
  require size > 0
  claim result.goes_on_from(state, id, rest)

  after = rest.after
  var text = "", last: TestName? = none
  for row in state.entries.all().under(id).after(after.map(name => (id, name))).limit(size) {
    invariant if last is some(name) {
      comes_after(name, after)
    } else {
      text.is_empty() and _rest.rows_allowed() > 0
    }

    // The lines so far, and those of the tests still to come, are all the lines.
    invariant text.bytes + lines_after(state, id, last else after) == lines_after(state, id, after)
    invariant every name: TestName {
      _rest.rows_left().has((id, name))
        == (comes_after(name, last else after) and state.entries.row((id, name)) is not none)
    }

    (name, entry) = (row.key().1, row.value())
    proof next_test_has_next_line(state, id, last else after, name, entry)
    text.add(line(name, entry))
    last = name
  }

  proof no_test_has_no_line(state, id, after)
  if last is none { return Page { text: rest.last_lines, rest: none } }
  Page { text, rest: Rest { ..rest, after: last } }
}

fn line(name: TestName, entry: Entry) -> Text {
  claim result.bytes == line_for(name, entry)

  finding = entry.finding()
  if finding is :passed { return "" }
  "{finding.name} {entry.count(:pass)} {entry.count(:failure)} {name}\n"
}

pub fn where_broken(state: State, since: Since) -> Text fails Rejection {
  claim if state.knows_every_run() {
    Since { suite, revision, test_name } = since
    if state.has_run(suite, revision, test_name, :pass) {
      succeeds and result == "OK unbroken\n"
    } else if state.has_run(suite, revision, test_name, :failure) {
      succeeds and any found: Breakage {
        state.broke_at(found, suite, revision, test_name)
          and result.bytes == line_for_breakage(found)
      }
    } else {
      fails :norun
    }
  }

  breakage =
    state.breakage(since.suite, since.revision, since.test_name) else return "OK unbroken\n"
  good = breakage.good else return "OK broken first={breakage.first}\n"
  "OK broken first={breakage.first} good={good}\n"
}

spec fn line_for_breakage(breakage: Breakage) -> [u8] {
  good = if breakage.good is some(name) { " good=".bytes + name.bytes } else { [] }
  "OK broken first=".bytes + breakage.first.bytes + good + "\n".bytes
}
