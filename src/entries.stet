// What a build knows about one of its listed tests: who has it, and what they reported.
import server/store
import ./builds { Build }
import ./history { Earlier }
import ./replies { Rejection }
import ./words { Attempt, Name, Outcome }

const max_workers_per_test = 100
const max_results_per_test = 500

// A result is identified by who ran it and which try it was. A retry has a new id, and a resent
// result has the same one.
pub data ResultId { worker: Name, attempt: Attempt }

pub type Entry {
  // There are several if a dead worker's tests were handed on.
  pub readonly workers: List<Name> = [],
  pub readonly results: Map<ResultId, Outcome> = Map(),

  // The history as it was at the latest result. It's copied here so that later builds can't change
  // this one's verdict.
  pub readonly earlier: Earlier = Earlier {},

  // A pass that was taken from an earlier build. It's a result too, but no worker's.
  pub readonly has_reused_pass: Bool = false,
}

pub Entry is store.Row

pub fn Entry.new() -> Entry { Entry {} }

pub fn Entry.assign(edit self, worker: Name) fails Rejection {
  require not @workers.has(worker)

  if @workers.size >= max_workers_per_test { fail Rejection.quota }
  @workers.push(worker)
}

// Returns whether this very result is already here. A different outcome under its id is refused.
pub fn Entry.has_result(self, id: ResultId, outcome: Outcome) -> Bool fails Rejection {
  known = @results.get(id) else return false
  if known != outcome { fail Rejection.conflict }
  true
}

pub fn Entry.record(edit self, id: ResultId, outcome: Outcome) fails Rejection {
  require not @results.has(id)
  claim if succeeds { @has_one_more_than(old self, outcome) }

  if not @workers.has(id.worker) { fail Rejection.unassigned }
  if @result_count() >= max_results_per_test { fail Rejection.quota }
  @results[id] = outcome
}

pub fn Entry.reuse_pass(edit self) fails Rejection {
  require not @has_reused_pass
  claim if succeeds { @has_one_more_than(old self, :pass) }

  if @result_count() >= max_results_per_test { fail Rejection.quota }
  @has_reused_pass = true
}

pub fn Entry.result_count(self) -> Int { @results.size + Int(@has_reused_pass) }

pub fn Entry.judge(edit self, earlier: Earlier) { @earlier = earlier }

pub spec fn Entry.has(self, outcome: Outcome) -> Bool {
  (outcome is :pass and @has_reused_pass) or @has_from_worker(outcome)
}

pub spec fn Entry.has_from_worker(self, outcome: Outcome) -> Bool {
  any _, known in @results { known == outcome }
}

// Each id counts once, however often its result was sent.
pub spec fn Entry.times(self, outcome: Outcome) -> Int {
  @results.entry_list().count(known => known.value == outcome)
    + Int(outcome is :pass and @has_reused_pass)
}

// The code and the claims share `result_count`, so this checks it another way.
pub proof fn result_count_adds_up_outcomes(entry: Entry) {
  claim entry.result_count() == entry.times(:pass) + entry.times(:failure) + entry.times(:skip)
}

pub spec fn Entry.has_one_more_than(self, was: Entry, outcome: Outcome) -> Bool {
  opaque
  @result_count() == was.result_count() + 1
    and every other: Outcome { @times(other) == was.times(other) + Int(other == outcome) }
}

// It has all the results that it had, and one more with that outcome.
pub spec fn Entry.adds_result_to(self, was: Entry, outcome: Outcome) -> Bool {
  @result_count() == was.result_count() + 1
    and (@has_reused_pass or not was.has_reused_pass)
    and every id, known in was.results { @results.get(id) == known }
    and every other: Outcome { @has(other) == (was.has(other) or other == outcome) }
}

pub fn Entry.count(self, outcome: Outcome) -> Size {
  claim (result > 0) == @has(outcome)
  claim result == @times(outcome)

  @results.count((_, known) => known == outcome) + Int(outcome is :pass and @has_reused_pass)
}

// What a verdict says of a test.
pub type Finding = passed | skipped | flaky | new | longstanding | missing

pub fn Entry.finding(self) -> Finding {
  claim (result is :missing) == (@results.is_empty() and not @has_reused_pass)

  // A test that ran in this build is flaky exactly if it has given both answers.
  spec has_passed = @has(:pass) or @earlier.on_this_revision.has_passed
  spec has_failed = @has(:failure) or @earlier.on_this_revision.has_failed
  claim (result is :flaky) == ((@has(:pass) or @has(:failure)) and has_passed and has_failed)

  // A real breakage is never hidden, and a test that has passed is never blamed for one.
  claim (result is :new | :longstanding) == (@has(:failure) and not has_passed)
  claim (result is :longstanding) == (@has(:failure) and not has_passed and @earlier.was_broken)
  claim (result is :passed) == (@has(:pass) and not has_failed)

  if @result_count() == 0 { return :missing }
  seen = @earlier.on_this_revision
  match (@count(:pass) > 0, @count(:failure) > 0) {
    (false, false) => :skipped
    (true, true) => :flaky
    (true, false) => if seen.has_failed { :flaky } else { :passed }
    (false, true) if seen.has_passed => :flaky
    (false, true) => if @earlier.was_broken { :longstanding } else { :new }
  }
}

// A pass in an earlier build makes the test flaky, but doesn't excuse this one, even if it's
// reused.
pub fn Entry.fails_build(self, build: Build) -> Bool {
  is_excused =
    @results.any((_, known) => known is :pass) or (@has_reused_pass and not build.is_strict)
  @count(:failure) > 0 and not is_excused
}
