test "a malformed argument is refused" {
  line: Text = each(
    "OPEN",
    "OPEN b app r1",
    "OPEN b app r1 60 more",
    "OPEN b app r1 60 ",
    "OPEN  app r1 60",
    "OPEN b app r1 0",
    "OPEN b app r1 3601",
    "OPEN b app r1 99999999999999999999",
    "OPEN b app é 60",
    "OPEN {"b".repeat(129)} app r1 60",
    "LIST b",
    "LIST b ",
    "LIST b  padded",
    "LIST b padded ",
    "LIST b two\rlines",
    "LIST b \u{1b}[31mred",
    "LIST b {"t".repeat(1_025)}",
    "SEAL b -1",
    "SEAL b 1000001",
    "VERDICT b soon",
    "STATUS b 5 5",
    "ASSIGN b w",
    "RESULT b w 0 pass t",
    "RESULT b w 1 passed t",
    "RESULT b w 1 pass",
    "PARENT s a",
    "PARENT s a ",
    "PARENT s a x y",
    "PARENT s a é",
    "PARENT s a {"x".repeat(129)}",
    "SINCE s a",
    "SINCE s a ",
    "SINCE s é t",
    "SINCE s a padded ",
    "REUSE b",
    "REUSE b a",
    "REUSE b a ",
    "REUSE b  t",
    "REUSE b é t",
    "REUSE b a padded ",
  )
  expect parse(line) fails :bad
}

expect parse(concat(["LIST b ", [0xff]])) fails :bad
expect parse([0xff]) fails :unknown
expect parse("") fails :unknown
expect parse("open b app r1 60") fails :unknown

test "any arguments are either parsed or refused" (arguments: List<u8>) {
  verb = each(
    "OPEN ",
    "LIST b ",
    "SEAL b ",
    "ASSIGN b ",
    "RESULT b w ",
    "PARENT s ",
    "SINCE s ",
    "REUSE b ",
  )
  _ = parse(concat([verb, arguments])) catch reason { expect reason == :bad }
}

// The proofs start from a Command, so this is what ties each one to its line.
test "every valid command is read as it was written" (command: Command) {
  expect parse(written(command)) == :command(command)
}

fn written(command: Command) -> Text {
  match command {
    :open(build, plan) => "OPEN {build} {plan.suite} {plan.revision} {plan.timeout}"
    :list(build, name) => "LIST {build} {name}"
    :seal(build, count) => "SEAL {build} {count}"
    :assign(build, worker, name) => "ASSIGN {build} {worker} {name}"
    :record(build, id, outcome, name) => {
      word = if outcome is :failure { "fail" } else { outcome.name }
      "RESULT {build} {id.worker} {id.attempt} {word} {name}"
    }
    :ping(build, worker) => "PING {build} {worker}"
    :finish(build, worker) => "DONE {build} {worker}"
    :close(build) => "CLOSE {build}"
    :link(suite, revision, parent) => "PARENT {suite} {revision} {parent}"
    :reuse(build, earlier, name) => "REUSE {build} {earlier} {name}"
  }
}

test "every valid query is read as it was written" (query: Query) {
  verb = if query.names_tests { "VERDICT" } else { "STATUS" }
  patience = query.patience.map(seconds => " {seconds}") else ""
  expect parse("{verb} {query.build}{patience}") == :query(query)
}

test "every valid SINCE is read as it was written" (since: Since) {
  expect parse("SINCE {since.suite} {since.revision} {since.test_name}") == :since(since)
}
