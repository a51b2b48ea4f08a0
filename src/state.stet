// The stored data, and the changes that can be made to it.
part acceptance, breakages, counters, endings, findings, invariants, links, runs, silence, sources

import server/saved_state
import server/store
import ./ancestry { new_ancestry_is_sound }
import ./builds { Build, Plan, Sender }
import ./entries { Entry, ResultId }
import ./history { Breakage, History, HistoryKey, Seen }
import ./replies { Ack, Rejection }
import ./words { Name, Outcome, Seconds, TestCount, TestName }

const max_open_builds = 10_000
const max_workers_per_build = 10_000
const max_workers_at_work = 100_000

pub data BuildIndexes { stage: store.Index<Text> }

pub BuildIndexes is store.Indexes<Name, Build> {
  fn add_keys(edit self, _id: Name, build: Build) {
    if not build.has_ended { @stage.add("open") }
  }
}

// `activity` is what the build's was at this worker's latest command.
pub data AtWork { activity: Size }

// A lost worker can come back until its build ends. One that's done can't.
pub type Departure = done | lost

pub type State {
  pub readonly builds: store.Table<Name, Build, store.OnDisk, BuildIndexes> = store.Table(),

  // Each build's full list, by the build and the test.
  pub readonly entries: store.Table<(Name, TestName), Entry, store.OnDisk> = store.Table(),

  // Each worker is in one of these, by the build and the worker.
  pub readonly working: store.Table<(Name, Name), AtWork> = store.Table(),
  pub readonly departed: store.Table<(Name, Name), Departure, store.OnDisk> = store.Table(),

  history: History = History.new(),
}

pub State is store.Tables

pub const database = saved_state.Database<State>.new()

pub fn State.new() -> State { State {} }

pub State is saved_state.Stored {
  // This runs after every change, and nothing is saved if a rule is broken.
  fn rules(before: State, after: State, edit tx: saved_state.Tx) {
    keeps_results = after.entries.all_changes(before.entries, (_, old_entry, new_entry) => {
      was = old_entry else return true
      new_entry is some(now)
        and was.results.all((id, outcome) => now.results.get(id) == outcome)
        and (now.has_reused_pass or not was.has_reused_pass)
    })

    kept_results =
      tx.keeps_rule("a listed test or a result is never changed or removed", keeps_results)
    proved require kept_results

    ended_are_fixed = after.builds.all_old_rows(before.builds, build => not build.has_ended)
      and after.entries.all_changes(before.entries, ((id, _), _, _) => not before.has_ended(id))
      and after.departed.all_changes(before.departed, ((id, _), _, _) => not before.has_ended(id))
    kept_ended = tx.keeps_rule("nothing changes in a build that has ended", ended_are_fixed)
    proved require kept_ended

    parents_are_fixed =
      after.history.ancestry.parents.all_old_rows(before.history.ancestry.parents, _ => false)
    kept_parents = tx.keeps_rule("a parent is never changed or removed", parents_are_fixed)
    proved require kept_parents

    if not tx.skips_proof {
      proved require after.may_follow(before)
    }
  }
}

pub fn State.build(self, id: Name) -> Build fails Rejection {
  claim if @builds.row(id) is some(build) { succeeds and result == build } else { fails }

  @builds.get(id) else fail Rejection.nobuild
}

pub fn State.has_ended(self, id: Name) -> Bool { @builds.get(id)?.has_ended == true }

// ## Ancestry

pub fn State.link(edit self, suite: Name, revision: Name, parent: Name) -> Ack {
  claim @is_step_from(old self), @only_changes_links(old self)
  claim if fails or result is :duplicate { identical(self, old self) }
  claim if (old self).has_sound_links() {
    (succeeds and result is :accepted) == (old self).can_link(suite, revision, parent)
  }

  claim if succeeds { @parent(suite, revision) == parent }
  claim @history.ancestry.parents.differs_only_at(
    (old @history).ancestry.parents,
    (suite, revision),
  )

  @history.link(suite, revision, parent)
}

pub fn State.breakage(self, suite: Name, revision: Name, test_name: TestName) -> Breakage? {
  spec has_passed = @has_run(suite, revision, test_name, :pass)
  spec has_failed = @has_run(suite, revision, test_name, :failure)
  claim if @knows_every_run() {
    if has_passed or has_failed {
      succeeds and (result is none) == has_passed
    } else {
      fails :norun
    }
  }

  claim if @knows_every_run() and succeeds and result is some(found) {
    @broke_at(found, suite, revision, test_name)
  }

  // **Blamed.** The test has failed on the revision that's named as first, and never passed there.
  claim if @knows_every_run() and succeeds and result is some(found) {
    @has_run(suite, found.first, test_name, :failure)
      and not @has_run(suite, found.first, test_name, :pass)
  }

  proof if @knows_every_run() { rows_show_runs(self, suite, test_name) }
  @history.breakage(suite, revision, test_name)
}

// ## Setting up a build

pub fn State.open(edit self, id: Name, plan: Plan) -> Ack {
  claim @is_bookkeeping_step_from(old self), @stops_nothing_since(old self)
  claim if fails { identical(self, old self) }
  claim if succeeds { @builds.row(id)?.plan == plan }

  // A revision that's new to its suite comes after all the others.
  claim if succeeds
      and (old self).has_whole_history()
      and (old self).position(plan.suite, plan.revision) is none {
    @position(plan.suite, plan.revision) is some(latest) and every other: Name {
      if (old self).position(plan.suite, other) is some(earlier) { earlier < latest }
    }
  }

  if @builds.get(id) is some(build) {
    if build.plan != plan { fail Rejection.conflict }
    return :duplicate
  }

  if @builds.count_by(it => it.stage, "open") >= max_open_builds { fail Rejection.quota }
  position = @history.place_revision(plan.suite, plan.revision)
  @builds.insert(id, Build { plan, position })
  :accepted
}

pub fn State.list(edit self, id: Name, test_name: TestName) -> Ack {
  claim @is_bookkeeping_step_from(old self), @stops_nothing_since(old self)
  claim if fails { identical(self, old self) }
  claim (succeeds and result is :accepted) == (old self).can_list(id, test_name)
  claim if succeeds { @entries.row((id, test_name)) is not none }

  var build = @build(id)
  if @entries.has((id, test_name)) {
    // Until the list is sealed, a resend shows that the CI is still sending it.
    if not build.is_sealed and not build.has_ended { _ = @note_activity(id) }
    return :duplicate
  }

  if build.has_ended { fail Rejection.ended }
  if build.is_sealed { fail Rejection.sealed }
  if build.listed >= words.max_tests_per_build { fail Rejection.quota }

  @entries.insert((id, test_name), Entry.new())
  build.listed += 1
  build.note_activity()
  @builds.put(id, build)
  :accepted
}

// The count catches a LIST that was lost or refused, which would let the build pass without a test.
pub fn State.seal(edit self, id: Name, count: TestCount) -> Ack {
  claim @is_step_from(old self), @stops_nothing_since(old self)
  claim @has_same_results_as(old self), @builds.differs_only_at(old @builds, id)
  claim @has_same_links_as(old self)
  claim if fails { identical(self, old self) }
  claim (succeeds and result is :accepted) == (old self).can_seal(id, count)
  claim if succeeds {
    @builds.row(id) is some(now) and now.is_sealed and now.listed == count
  }

  var build = @build(id)
  if count != build.listed { fail Rejection.count }
  if build.is_sealed { return :duplicate }
  if build.has_ended { fail Rejection.ended }

  build.is_sealed = true
  build.note_activity()
  @builds.put(id, build)
  :accepted
}

// ## What workers send
// A worker joins a build by its first command, and each one shows that it's alive.

pub fn State.assign(edit self, id: Name, worker: Name, test_name: TestName) -> Ack {
  claim @is_bookkeeping_step_from(old self), @stops_nothing_since(old self)
  claim if fails { identical(self, old self) }
  claim (succeeds and result is :accepted) == (old self).can_assign(id, worker, test_name)
  claim if succeeds {
    @entries.row((id, test_name)) is some(now) and now.workers.has(worker)
  }

  claim if succeeds and (old self).can_work(id, worker) { @has_heard_since(old self, id, worker) }

  var entry = @entry_to_run(id, test_name)
  if entry.workers.has(worker) { return @hear_repeat(id, worker) }
  if @refusal(id, worker) is some(reason) { fail reason }
  entry.assign(worker)

  @entries.put((id, test_name), entry)
  @hear_from(id, worker)
  :accepted
}

pub fn State.record(
  edit self,
  id: Name,
  test_name: TestName,
  result_id: ResultId,
  outcome: Outcome,
) -> Ack {
  claim @is_step_from(old self), @stops_nothing_since(old self)
  claim @has_same_seals_as(old self), @has_same_links_as(old self)
  claim @has_same_reused_passes_as(old self)
  claim if fails { identical(self, old self) }
  claim (succeeds and result is :accepted) == (old self).can_record(id, test_name, result_id)
  claim if succeeds and (old self).can_work(id, result_id.worker) {
    @has_heard_since(old self, id, result_id.worker)
  }

  // **Counted once.** A result that's already here is confirmed, and changes no test's results.
  spec key = (id, test_name)
  spec known = (old @entries).row(key)?.results.get(result_id)
  claim if known is not none {
    identical(@entries, old @entries) and identical(@history, old @history)
  }

  claim if known == outcome and (old @builds).row(id)?.is_sealed == true {
    succeeds and result is :duplicate
  }

  // Whatever is confirmed is here afterward, and no other result is added or changed.
  claim if succeeds { @entries.row(key)?.results.get(result_id) == outcome }
  claim @entries.differs_only_at(old @entries, key)
  claim every other: ResultId {
    other == result_id
      or @entries.row(key)?.results.get(other) == (old @entries).row(key)?.results.get(other)
  }

  claim if succeeds and result is :accepted {
    @adds_one_result_to(old self, id, test_name, outcome)
  }

  build = @build(id)
  var entry = @entry_to_run(id, test_name)
  if entry.has_result(result_id, outcome) { return @hear_repeat(id, result_id.worker) }
  if @refusal(id, result_id.worker) is some(reason) { fail reason }
  entry.record(result_id, outcome)

  @save_result(id, build, test_name, entry, outcome)
  @hear_from(id, result_id.worker)

  // The whole claim is slow to prove at once, so these are its larger parts.
  prove @keeps_counts_of(old self)
  prove @adds_only_runs_to(old self)
  prove @keeps_time_of(old self)
  :accepted
}

pub fn State.ping(edit self, id: Name, worker: Name) -> Ack {
  claim @is_bookkeeping_step_from(old self), @stops_nothing_since(old self)
  claim if fails { identical(self, old self) }
  claim (succeeds and result is :accepted) == (old self).can_work(id, worker)
  claim if succeeds { @has_heard_since(old self, id, worker) }

  if @refusal(id, worker) is some(reason) { fail reason }
  @hear_from(id, worker)
  :accepted
}

pub fn State.finish(edit self, id: Name, worker: Name) -> Ack {
  claim @is_bookkeeping_step_from(old self)
  claim if fails { identical(self, old self) }
  claim (succeeds and result is :accepted) == (old self).can_finish(id, worker)
  claim if succeeds { @departed.row((id, worker)) == :done }
  claim @stops_only(old self, id, worker)

  if @departed.get((id, worker)) == :done { return :duplicate }
  if @refusal(id, worker) is some(reason) { fail reason }
  @leave(id, worker, :done)
  :accepted
}

fn State.entry_to_run(self, id: Name, test_name: TestName) -> Entry fails Rejection {
  if not @build(id).is_sealed { fail Rejection.unsealed }
  @entries.get((id, test_name)) else fail Rejection.unlisted
}

// Judges and saves an entry that has just been given a result.
fn State.save_result(
  edit self,
  id: Name,
  take build: Build,
  test_name: TestName,
  take entry: Entry,
  outcome: Outcome,
) {
  proved require @builds.row(id) == build, not build.has_ended
  proved require @entries.row((id, test_name)) is some(was) and entry.adds_result_to(was, outcome)
  claim @keeps_records_of(old self), @has_same_links_as(old self)
  claim identical(@working, old @working), identical(@departed, old @departed)
  claim @builds.differs_only_at(old @builds, id)
  claim @entries.differs_only_at(old @entries, (id, test_name))

  if entry.result_count() == 1 { build.reported += 1 }
  entry.judge(@history.earlier(build, test_name, has_failed: entry.count(:failure) > 0))
  @history.add(build, test_name, outcome)
  @entries.put((id, test_name), entry)
  @builds.put(id, build)
}

// Returns why this worker can't work on the build, or none if it can.
fn State.refusal(self, id: Name, worker: Name) -> Rejection? {
  claim (result is none) == @can_work(id, worker)

  build = @builds.get(id) else return :nobuild
  if build.has_ended { return :ended }
  if not build.is_sealed { return :unsealed }
  if @working.has((id, worker)) { return none }

  departure = @departed.get((id, worker))
  if departure == :done { return :done }
  if @working.size() >= max_workers_at_work { return :quota }
  if departure == :lost { return none }
  if @working.count_under(id) + @departed.count_under(id) >= max_workers_per_build { return :quota }
  none
}

fn State.hear_from(edit self, id: Name, worker: Name) {
  claim @only_moves_workers(old self, id)
  claim @has_heard_since(old self, id, worker)
  claim @working.differs_only_at(old @working, (id, worker))

  if not @working.has((id, worker)) { @departed.remove((id, worker)) }
  activity = @note_activity(id)
  @working.put((id, worker), AtWork { activity })
}

// For a build whose row has no other change to save. Returns its new `activity`.
fn State.note_activity(edit self, id: Name) -> Size {
  var build = @builds.get(id) else panic("the build that's worked on exists")
  build.note_activity()
  @builds.put(id, build)
  build.activity
}

// A resend is confirmed even if its worker is done or its build has ended.
fn State.hear_repeat(edit self, id: Name, worker: Name) -> Ack {
  if @refusal(id, worker) is none { @hear_from(id, worker) }
  :duplicate
}

fn State.depart(edit self, id: Name, worker: Name, departure: Departure) {
  claim @only_moves_workers(old self, id)
  claim not @is_at_work(id, worker) and @working.differs_only_at(old @working, (id, worker))
  claim @departed.row((id, worker)) == departure
  claim @departed.differs_only_at(old @departed, (id, worker))

  @working.remove((id, worker))
  @departed.put((id, worker), departure)
  _ = @note_activity(id)
}

// ## Reusing a pass

pub fn State.reuse(edit self, id: Name, earlier: Name, test_name: TestName) -> Ack {
  claim @is_step_from(old self), @only_completes(old self, id)
  claim @has_same_seals_as(old self), @has_same_links_as(old self)
  claim @has_same_worker_results_as(old self)
  claim if fails { identical(self, old self) }
  claim (succeeds and result is :accepted) == (old self).can_reuse(id, earlier, test_name)
  claim if succeeds {
    @has_reused_pass(id, test_name) and @restarts_timeout_of(old self, id)
  }

  // **Reused once.** Only a test's first REUSE gives it a pass, and no other test gets one.
  claim @entries.differs_only_at(old @entries, (id, test_name))
  claim if succeeds and not (old self).has_reused_pass(id, test_name) {
    result is :accepted and @adds_one_result_to(old self, id, test_name, :pass)
  } else {
    identical(@entries, old @entries) and identical(@history, old @history)
  }

  // **No run made up.** No test comes to have passed on code where it hadn't.
  claim every suite: Name, revision: Name, name: TestName {
    if @has_run(suite, revision, name, :pass) { (old self).has_run(suite, revision, name, :pass) }
  }

  (build, source) = (@build(id), @build(earlier))
  var entry = @entry_to_run(id, test_name)
  if entry.has_reused_pass {
    // A resend shows that the CI is still streaming, and may not have started its workers yet.
    if not build.has_ended { _ = @note_activity(id) }
    return :duplicate
  }

  if not source.has_ended or @entries.get((earlier, test_name))?.finding() != :passed {
    fail Rejection.nopass
  }

  if build.has_ended { fail Rejection.ended }

  // A pass from other code would get a real breakage in this build called flaky.
  if source.plan.suite != build.plan.suite or source.plan.revision != build.plan.revision {
    fail Rejection.mismatch
  }

  prove @has_run(build.plan.suite, build.plan.revision, test_name, :pass)
  entry.reuse_pass()

  @save_result(id, build, test_name, entry, :pass)
  _ = @note_activity(id)
  prove @keeps_counts_of(old self)
  proof if (old self).is_counted() { counters_show_completion(self, id) }
  @end_if_complete(id)

  // The whole claim is slow to prove at once, so these are its larger parts.
  prove @keeps_counts_of(old self)
  prove @keeps_history_of(old self)
  prove @judges_by_history_of(old self)
  prove @adds_only_runs_to(old self)
  prove @keeps_time_of(old self)
  :accepted
}

// ## Ending a build

// Ends the build as it stands. Any workers that are still at work count as lost.
pub fn State.close(edit self, id: Name) -> Ack {
  claim @is_bookkeeping_step_from(old self)
  claim if fails { identical(self, old self) }
  claim (succeeds and result is :accepted) == (old self).is_open(id)
  claim if succeeds { @is_ended(id) }
  claim @stops_nothing_outside(old self, id)
  claim if (old self).is_open(id) { @loses_workers_of(old self, id) }

  if @build(id).has_ended { return :duplicate }
  @lose_workers(id)
  @end(id)
  :accepted
}

fn State.lose_workers(edit self, id: Name) {
  proved require @is_open(id)
  claim @only_moves_workers(old self, id), @is_idle(id), @loses_workers_of(old self, id)

  keys = @working.all().under(id).keys()
  for done, (_, worker) in keys {
    invariant @only_moves_workers(old self, id)
    invariant every other: Name {
      if @is_at_work(id, other) { keys[done..].has((id, other)) }
    }

    invariant every other: Name {
      @departed.row((id, other))
        == if keys[..done].has((id, other)) { :lost } else { (old @departed).row((id, other)) }
    }

    @depart(id, worker, :lost)
  }
}

fn State.end(edit self, id: Name) {
  _ = @builds.update(id, build => {
    build.has_ended = true
    build.is_strict = true
  })
}

fn State.end_if_complete(edit self, id: Name) {
  claim identical(self, State { ..old self, builds: @builds })
  claim @builds.differs_only_at(old @builds, id)
  claim @builds.row(id) == (old @builds).row(id).map(was => {
    is_complete = was.is_sealed and was.reported == was.listed and @is_idle(id)
    if is_complete { Build { ..was, has_ended: true, is_strict: true } } else { was }
  })

  proof count_shows_idleness(self, id)
  if @builds.get(id) is some(build) and build.is_complete(@working.count_under(id)) { @end(id) }
}

// The last worker to leave a build ends it, if every test has a result.
fn State.leave(edit self, id: Name, worker: Name, departure: Departure) {
  proved require @is_open(id)
  claim @is_bookkeeping_step_from(old self), @stops_only(old self, id, worker)
  claim not @is_at_work(id, worker) and @departed.row((id, worker)) == departure

  @depart(id, worker, departure)
  @end_if_complete(id)

  // The whole claim is slow to prove at once, so these are its larger parts.
  prove @keeps_counts_of(old self)
  prove @keeps_time_of(old self)
}

// ## Silence

// The latest sign of life from a worker, or from an open build that has no worker at work. Any new
// sign gives a different pulse.
pub data Pulse { sender: Sender, activity: Size, timeout: Seconds }

// A proof can't read the index, so it's only tested that this finds every open build.
pub fn State.pulses(self) -> List<Pulse> {
  open_builds = @builds.all_with_key(it => it.stage, "open").to_list()
  open_builds.flat_map(((id, build)) => @pulses_of(id, build))
}

fn State.pulses_of(self, id: Name, build: Build) -> List<Pulse> {
  claim if @builds.row(id) == build and not build.has_ended {
    every pulse: Pulse {
      result.has(pulse)
        == (pulse.sender.build == id and pulse.timeout == build.plan.timeout and @is_latest(pulse))
    }
  }

  proof count_shows_idleness(self, id)
  timeout = build.plan.timeout
  workers = @working.all().under(id).to_list()
  if workers.is_empty() {
    return [Pulse { sender: Sender { build: id, worker: none }, activity: build.activity, timeout }]
  }

  workers.map((((_, worker), at_work)) => Pulse {
    sender: Sender { build: id, worker },
    activity: at_work.activity,
    timeout,
  })
}

// Gives up on a silent worker or build, unless it has been heard from since this pulse.
pub fn State.give_up(edit self, pulse: Pulse) {
  claim @is_bookkeeping_step_from(old self)

  // **Silence.** A silent worker is lost, and a silent build with no worker at work ends. If it has
  // been heard from since, nothing changes.
  claim if not (old self).is_latest(pulse) {
    identical(self, old self)
  } else if pulse.sender.worker is some(silent) {
    not @is_at_work(pulse.sender.build, silent)
      and @departed.row((pulse.sender.build, silent)) == :lost
      and @stops_only(old self, pulse.sender.build, silent)
  } else {
    @is_ended(pulse.sender.build) and @stops_nothing_outside(old self, pulse.sender.build)
  }

  id = pulse.sender.build
  build = @builds.get(id) else return
  if build.has_ended { return }
  if pulse.sender.worker is some(worker) {
    if @working.get((id, worker))?.activity != pulse.activity { return }
    @leave(id, worker, :lost)
  } else if build.activity == pulse.activity and @working.count_under(id) == 0 {
    @end(id)
  }
}
