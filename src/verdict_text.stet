// What a verdict has to say, worked out from a build's rows. This is only for proofs.
part of verdicts

spec fn count_found(state: State, id: Name, finding: Finding) -> Int {
  state.entries.entries().count(row => row.0.0 == id and row.1.finding() == finding)
}

// Its lost workers, in the order of their names.
spec fn lost_in(state: State, id: Name) -> [Name] {
  state.departed.entries()
    .filter(row => row.0.0 == id)
    .filter(row => row.1 is :lost)
    .map(row => row.0.1)
}

spec fn is_broken(entry: Entry) -> Bool { entry.has(:failure) and not entry.has(:pass) }

spec fn has_broken_test(state: State, id: Name) -> Bool {
  any name: TestName {
    state.entries.row((id, name)) is some(entry) and is_broken(entry)
  }
}

spec fn status_for(state: State, id: Name, build: Build) -> Status {
  if not build.has_ended {
    return if build.is_sealed { :running } else { :listing }
  }

  if has_broken_test(state, id) { return :failed }
  if build.is_sealed and count_found(state, id, :missing) == 0 { :passed } else { :incomplete }
}

spec fn Tally.of(self, finding: Finding) -> Int {
  match finding {
    :passed => @passed
    :skipped => @skipped
    :flaky => @flaky
    :new => @new
    :longstanding => @longstanding
    :missing => @missing
  }
}

spec fn Tally.total(self) -> Int {
  @passed + @skipped + @flaky + @new + @longstanding + @missing
}

spec fn Summary.describes(self, state: State, id: Name) -> Bool {
  state.builds.row(id) is some(build)
    and @status == status_for(state, id, build)
    and @listed == build.listed
    and @lost_workers == lost_in(state, id)
    and every finding: Finding { @tally.of(finding) == count_found(state, id, finding) }
}

// The same count, of just the tests that a walk has passed.
spec fn count_outside(
  state: State,
  id: Name,
  finding: Finding,
  left: SpecMap<(Name, TestName), Entry>,
) -> Int {
  state.entries.entries()
    .count(row => row.0.0 == id and row.1.finding() == finding and not left.has(row.0))
}

proof fn one_more_is_counted(
  state: State,
  id: Name,
  name: TestName,
  entry: Entry,
  left: SpecMap<(Name, TestName), Entry>,
) {
  require left.has((id, name)), identical(state.entries.row((id, name)), some(entry))

  claim every finding: Finding {
    count_outside(state, id, finding, left.without((id, name)))
      == count_outside(state, id, finding, left) + Int(entry.finding() == finding)
  }
}

proof fn findings_add_up(state: State, id: Name) {
  claim state.count_listed(id)
    == count_found(state, id, :passed)
      + count_found(state, id, :skipped)
      + count_found(state, id, :flaky)
      + count_found(state, id, :new)
      + count_found(state, id, :longstanding)
      + count_found(state, id, :missing)
}
