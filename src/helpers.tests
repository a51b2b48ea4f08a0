// Helpers for the tests that run commands on a plain State, with no server.
import ./commands
import ./drafts { Draft }
import ./protocol { Query }
import ./state { State }
import ./verdicts

// Handles a line as talk.stet does, and returns the reply.
pub fn send(edit state: State, line: Str) -> Text {
  reply = respond(edit state, line) catch reason { "ERR {reason.name}" }
  reply.trim_end()
}

fn respond(edit state: State, line: Str) -> Text {
  match protocol.parse(line) {
    :command(command) => commands.run(edit state, [command])
    :query(query) => whole_reply(state, query)
    :since(since) => verdicts.where_broken(state, since)
  }
}

// Its draft and its pages are tiny, so that most verdicts have several pages, and many outgrow it.
fn whole_reply(state: State, query: Query) -> Text {
  draft = Draft.new(state, query, max_size: 100, page_size: 2)
  var reply = copy draft.text, rest = copy draft.rest
  while rest is some(left) {
    page = verdicts.read_page(state, query.build, left, size: 2)
    reply.add(page.text)
    rest = page.rest
  }

  reply
}

pub fn send_all(edit state: State, lines: [Str]) {
  for line in lines { expect (line, send(edit state, line)) == (line, "OK") }
}

pub fn expect_replies(edit state: State, exchanges: [(Str, Str)]) {
  for (line, reply) in exchanges { expect (line, send(edit state, line)) == (line, "{reply}") }
}

// Opens and seals a build of the suite "app".
pub fn start_build(edit state: State, build: Str, revision: Str, test_names: [Str]) {
  send_all(edit state, ["OPEN {build} app {revision} 60"])
  for name in test_names { send_all(edit state, ["LIST {build} {name}"]) }
  send_all(edit state, ["SEAL {build} {test_names.size}"])
}

// Runs a whole build on one worker. Each test comes with its outcomes, as in "fail pass".
pub fn run_build(edit state: State, build: Str, revision: Str, tests: [(Str, Str)]) {
  start_build(edit state, build, revision, tests.map(((name, _)) => name))
  for (name, outcomes) in tests {
    send_all(edit state, ["ASSIGN {build} w {name}"])
    for index, outcome in outcomes.words().list() {
      send_all(edit state, ["RESULT {build} w {index + 1} {outcome} {name}"])
    }
  }

  send_all(edit state, ["DONE {build} w"])
  _ = send(edit state, "CLOSE {build}")
}
