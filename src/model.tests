// Compares every reply and verdict with a plain model, which keeps a log of the results and works
// everything out from that. It calls none of the server's code.
import sim
import ./helpers { send }
import ./state { State }

data ModelBuild {
  suite: Text,
  revision: Text,
  tests: Set<Text> = Set(),
  assigned: Set<(Text, Text)> = Set(),  // The worker and the test.
  workers: Map<Text, Text> = Map(),     // Each is "working", "done" or "lost".
  is_sealed: Bool = false,
  has_ended: Bool = false,
}

// A reused pass has an empty worker and attempt.
data Logged { build: Text, worker: Text, attempt: Text, outcome: Text, name: Text }

// `results_before` is how long the log was when the link came.
data Link { suite: Text, revision: Text, parent: Text, results_before: Int }

type Model { builds: Map<Text, ModelBuild> = Map(), log: List<Logged> = [], links: List<Link> = [] }

fn Model.reply(edit self, line: Str) -> Text {
  words = line.words().list()
  if words[..] is ["PARENT", suite, revision, parent] { return @link(suite, revision, parent) }
  if words[..] is ["REUSE", id, earlier, name] { return @reuse(id, earlier, name) }
  if words[..] is ["OPEN", id, suite, revision, _] {
    if @builds.get(id) is some(known) {
      return if known.suite == suite and known.revision == revision {
        "OK duplicate"
      } else {
        "ERR conflict"
      }
    }

    @builds[id] = ModelBuild { suite, revision }
    return "OK"
  }

  edit build = @builds.get(words[1]) else return "ERR nobuild"
  reply = if words[0] is "LIST" | "SEAL" | "CLOSE" {
    build.manage(words)
  } else {
    build.work(words, edit @log)
  }

  build.end_if_complete(@log.filter(logged => logged.build == words[1]))
  reply
}

fn Model.reuse(edit self, id: Str, earlier: Str, name: Str) -> Text {
  if not @builds.has(id) or not @builds.has(earlier) { return "ERR nobuild" }
  (build, source) = (@builds[id], @builds[earlier])
  pass = Logged { build: id, worker: "", attempt: "", outcome: "pass", name }
  if not build.is_sealed { return "ERR unsealed" }
  if not build.tests.has(name) { return "ERR unlisted" }
  if @log.has(pass) { return "OK duplicate" }
  if not source.has_ended or @finding(earlier, name) != "passed" { return "ERR nopass" }
  if build.has_ended { return "ERR ended" }
  if (build.suite, build.revision) != (source.suite, source.revision) { return "ERR mismatch" }

  @log.push(pass)
  @builds[id].end_if_complete(@log.filter(logged => logged.build == id))
  "OK"
}

fn Model.link(edit self, suite: Str, revision: Str, parent: Str) -> Text {
  if @ancestors(suite, revision, @log.size).first() is some(known) {
    return if known == parent { "OK duplicate" } else { "ERR conflict" }
  }

  if parent == revision or @ancestors(suite, parent, @log.size).has(revision) { return "ERR cycle" }
  @links.push(Link { suite, revision, parent, results_before: @log.size })
  "OK"
}

// Returns them nearest first, by the links that came with no more than `count` results logged.
fn Model.ancestors(self, suite: Str, revision: Str, count: Int) -> List<Text> {
  link = @links.first_where(it => it.suite == suite and it.revision == revision) else return []
  if link.results_before > count { return [] }
  [link.parent] + @ancestors(suite, link.parent, count)
}

fn ModelBuild.manage(edit self, words: [Str]) -> Text {
  match words {
    ["LIST", _, name] if @tests.has(name) => return "OK duplicate"
    ["SEAL", _, count] if count != "{@tests.size}" => return "ERR count"
    ["SEAL", ..] if @is_sealed => return "OK duplicate"
    ["CLOSE", _] if @has_ended => return "OK duplicate"
    _ if @has_ended => return "ERR ended"
    ["LIST", ..] if @is_sealed => return "ERR sealed"
    ["LIST", _, name] => _ = @tests.add(name)
    ["SEAL", ..] => @is_sealed = true
    else => {
      @lose_workers()
      @has_ended = true
    }
  }

  "OK"
}

fn ModelBuild.work(edit self, words: [Str], edit log: List<Logged>) -> Text {
  (verb, id, worker, name) = (words[0], words[1], words[2], words[words.size - 1])
  is_done = @workers.get(worker) == "done"
  if verb is "ASSIGN" | "RESULT" {
    if not @is_sealed { return "ERR unsealed" }
    if not @tests.has(name) { return "ERR unlisted" }
  }

  var is_repeat =
    (verb == "DONE" and is_done) or (verb == "ASSIGN" and @assigned.has((worker, name)))
  for logged in log {
    if verb == "RESULT"
        and logged.build == id
        and logged.worker == worker
        and logged.name == name
        and logged.attempt == words[3] {
      if logged.outcome != words[4] { return "ERR conflict" }
      is_repeat = true
    }
  }

  if is_repeat {
    if not is_done and not @has_ended { @workers[worker] = "working" }
    return "OK duplicate"
  }

  if @has_ended { return "ERR ended" }
  if not @is_sealed { return "ERR unsealed" }
  if is_done { return "ERR done" }
  if verb == "RESULT" {
    if not @assigned.has((worker, name)) { return "ERR unassigned" }
    log.push(Logged { build: id, worker, attempt: words[3], outcome: words[4], name })
  }

  if verb == "ASSIGN" { _ = @assigned.add((worker, name)) }
  @workers[worker] = if verb == "DONE" { "done" } else { "working" }
  "OK"
}

fn ModelBuild.is_worked_on(self) -> Bool { @workers.any((_, doing) => doing == "working") }

fn ModelBuild.lose_workers(edit self) {
  for worker in @workers.keys() {
    if @workers[worker] == "working" { @workers[worker] = "lost" }
  }
}

fn ModelBuild.end_if_complete(edit self, results: [Logged]) {
  has_all = @tests.all(name => results.any(logged => logged.name == name))
  if @is_sealed and has_all and not @is_worked_on() { @has_ended = true }
}

// Nothing is heard about this build for one timeout.
fn Model.fall_silent(edit self, id: Str) {
  edit build = @builds.get(id) else return
  if not build.is_worked_on() { build.has_ended = true }
  build.lose_workers()
  build.end_if_complete(@log.filter(logged => logged.build == id))
}

// Returns a test's outcomes on one revision, among the first `count` results.
fn Model.outcomes(self, suite: Str, revision: Str, name: Str, count: Int) -> List<Text> {
  @log[..count]
    .filter(logged => logged.name == name and logged.outcome != "skip")
    .filter(
      logged => @builds[logged.build].suite == suite and @builds[logged.build].revision == revision
    )
    .map(logged => logged.outcome)
}

fn Model.finding(self, id: Str, name: Str) -> Text {
  ModelBuild { suite, revision, .. } = @builds[id]
  latest =
    @log.find_last_where(logged => logged.build == id and logged.name == name) else return "missing"
  if @count(id, name, "pass") + @count(id, name, "fail") == 0 { return "skipped" }

  here = @outcomes(suite, revision, name, latest + 1)
  if here.has("pass") {
    return if here.has("fail") { "flaky" } else { "passed" }
  }

  var revisions = List<Text>()
  for _, build in @builds {
    if build.suite == suite { revisions.push_unique(build.revision) }
  }

  lineage = @ancestors(suite, revision, latest)
  if not lineage.is_empty() { revisions = lineage.first_items(1_000).reversed() }

  var was_broken = false
  for earlier in revisions {
    if earlier == revision { break }
    there = @outcomes(suite, earlier, name, latest)
    if not there.is_empty() { was_broken = not there.has("pass") }
  }

  if was_broken { "longstanding" } else { "new" }
}

fn Model.since(self, suite: Str, revision: Str, name: Str) -> Text {
  here = @outcomes(suite, revision, name, @log.size)
  if here.is_empty() { return "ERR norun" }
  if here.has("pass") { return "OK unbroken" }

  ancestors = @ancestors(suite, revision, @log.size)
  lineage = ancestors.first_items(1_000)
  runs = lineage.map(ancestor => @outcomes(suite, ancestor, name, @log.size))
  good = runs.find_where(there => there.has("pass"))
  first = runs[..good else runs.size].find_last_where(there => there.has("fail"))
  "OK broken first={first.map(at => lineage[at]) else revision}"
    + (good.map(at => " good={lineage[at]}") else "")
}

fn Model.count(self, id: Str, name: Str, outcome: Str) -> Int {
  @log.count(logged => logged.build == id and logged.name == name and logged.outcome == outcome)
}

fn Model.has_workers_pass(self, id: Str, name: Str) -> Bool {
  @log.any(it => it.build == id and it.name == name and it.outcome == "pass" and it.worker != "")
}

fn Model.verdict(self, id: Str) -> Text {
  build = @builds.get(id) else return "ERR nobuild"
  names = build.tests.keys().sorted()
  findings = names.map(name => @finding(id, name))
  lost = build.workers.keys().filter(worker => build.workers[worker] == "lost").sorted()
  status = if not build.has_ended {
    if build.is_sealed { "running" } else { "listing" }
  } else if names.any(name => @count(id, name, "fail") > 0 and not @has_workers_pass(id, name)) {
    "failed"
  } else if findings.has("missing") or not build.is_sealed {
    "incomplete"
  } else {
    "passed"
  }

  var text = "OK {status} listed={names.size}"
  for kind in ["passed", "new", "longstanding", "flaky", "missing", "skipped"] {
    text.add(" {kind}={findings.count(finding => finding == kind)}")
  }

  text.add(" lost={lost.size}\n")
  for index, name in names {
    if findings[index] == "passed" { continue }
    text.add("{findings[index]} {@count(id, name, "pass")} {@count(id, name, "fail")} {name}\n")
  }

  for worker in lost { text.add("lost {worker}\n") }
  text + "END"
}

const all_revisions = ["r", "r2", "r3", "unbuilt"]

fn pick(choices: [Str]) -> Text { choices[Sim.below(choices.size)] }

// Some steps are several lines, so that most builds get far enough to have results.
fn random_lines(id: Str) -> List<Text> {
  (worker, name) = (pick(["w", "w2"]), pick(["t", "t", "t2", "t2", "u"]))
  suite = pick(["app", "app", "app", "app2"])
  open = "OPEN {id} {suite} {pick(["r", "r2", "r3"])} 60"
  assign = "ASSIGN {id} {worker} {name}"
  report = "RESULT {id} {worker} {pick(["1", "2"])} {pick(["pass", "fail", "fail", "fail", "skip"])} {name}"
  match Sim.below(32) {
    0 => [open]
    1 => ["LIST {id} {name}"]
    2 => ["SEAL {id} {pick(["1", "2", "3"])}"]
    3 => ["CLOSE {id}"]
    4 => ["PING {id} {worker}"]
    5 => [assign]
    6 => [report]
    7..=10 => ["DONE {id} {worker}"]
    11..=15 => [open, "LIST {id} t", "LIST {id} t2", "SEAL {id} 2"]
    16..=17 => ["PARENT {suite} {pick(all_revisions)} {pick(all_revisions)}"]
    else => [assign, report]
  }
}

fn time_out(edit state: State, edit model: Model, id: Str) {
  for pulse in state.pulses() {
    if pulse.sender.build == id { state.give_up(pulse) }
  }

  model.fall_silent(id)
}

test "replies and verdicts agree with the model" {
  set_time_limit(120s)
  simulate(() => {
    ids = ["b", "b1", "b2", "b3", "b4"]
    var state = State.new(), model = Model {}
    for _ in 0..100 {
      id = pick(ids)
      if Sim.below(30) == 0 {
        time_out(edit state, edit model, id)
      } else {
        for line in random_lines(id) {
          expect (line, send(edit state, line)) == (line, model.reply(line))
        }
      }

      expect send(edit state, "VERDICT {id}") == model.verdict(id)
    }

    for id in ids { expect send(edit state, "VERDICT {id}") == model.verdict(id) }
  })
}

// The test above seldom makes a long lineage, so this one has more revisions and only one test.
test "links, findings and SINCE agree with the model, in whatever order links and results come" {
  set_time_limit(120s)
  simulate(() => {
    var state = State.new(), model = Model {}
    for _ in 0..40 {
      (suite, number) = (pick(["app", "app", "app", "app2"]), Sim.below(8))
      id = "{suite}-{number}-{Sim.below(2)}"
      lines: List<Text> = match Sim.below(6) {
        0 => ["PARENT {suite} r{number} r{Sim.below(8)}"]
        1..=2 => ["PARENT {suite} r{number} r{(number + 1) % 8}"]
        else => [
          "OPEN {id} {suite} r{number} 60",
          "LIST {id} t",
          "SEAL {id} 1",
          "ASSIGN {id} w t",
          "RESULT {id} w {1 + Sim.below(3)} {pick(["pass", "fail", "fail", "fail", "skip"])} t",
        ]
      }

      for line in lines {
        expect (line, send(edit state, line)) == (line, model.reply(line))
      }

      expect send(edit state, "VERDICT {id}") == model.verdict(id)
      for n in 0..8 {
        expect send(edit state, "SINCE {suite} r{n} t") == model.since(suite, "r{n}", "t")
      }
    }

    for id, _ in model.builds { expect send(edit state, "VERDICT {id}") == model.verdict(id) }
  })
}

// Most of these builds are of the same code and mostly pass, so that there's something to reuse.
test "reruns agree with the model" {
  set_time_limit(120s)
  simulate(() => {
    var state = State.new(), model = Model {}
    for step in 0..100 {
      number = step / 12 + Sim.below(2)
      (id, name) = ("b{number}", pick(["t", "t", "t2", "t2", "u"]))
      open = "OPEN {id} {pick(["app r", "app r", "app r", "app r", "app r2", "app2 r"])} 60"
      lines: List<Text> = match Sim.below(13) {
        0..=2 => [open, "LIST {id} t", "LIST {id} t2", "SEAL {id} 2"]
        3..=4 => ["ASSIGN {id} w {name}", "RESULT {id} w 1 pass {name}"]
        5..=6 => random_lines(id)
        7 => [
          "ASSIGN {id} w {name}",
          "RESULT {id} w 2 fail {name}",
          "REUSE {id} b{number - 1} {name}",
        ]
        else => ["REUSE {id} b{number - Sim.below(3)} {name}"]
      }

      for line in lines {
        expect (line, send(edit state, line)) == (line, model.reply(line))
      }

      if Sim.below(8) == 0 { time_out(edit state, edit model, "b{number - 1}") }
      expect send(edit state, "VERDICT {id}") == model.verdict(id)
      expect send(edit state, "SINCE app r2 {name}") == model.since("app", "r2", name)
    }

    for id, _ in model.builds { expect send(edit state, "VERDICT {id}") == model.verdict(id) }
  })
}
