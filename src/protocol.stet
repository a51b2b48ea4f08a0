// Parses a line into a request. README.md lists the commands.
import ./builds { Plan, Sender }
import ./entries { ResultId }
import ./replies { Rejection }
import ./words { Attempt, Name, Outcome, Seconds, TestCount, TestName }

pub type Request = command(Command) | query(Query) | since(Since)

// STATUS asks for just the first line of a verdict. `patience` is how long to wait for the build to
// end.
pub data Query { build: Name, patience: Seconds?, names_tests: Bool }

// Asks where a test broke.
pub data Since { suite: Name, revision: Name, test_name: TestName }

pub type Command =
  | open(build: Name, plan: Plan)
  | list(build: Name, test_name: TestName)
  | seal(build: Name, count: TestCount)
  | assign(build: Name, worker: Name, test_name: TestName)
  | record(build: Name, id: ResultId, outcome: Outcome, test_name: TestName)
  | ping(build: Name, worker: Name)
  | finish(build: Name, worker: Name)
  | close(build: Name)
  | link(suite: Name, revision: Name, parent: Name)
  | reuse(build: Name, earlier: Name, test_name: TestName)

pub fn Command.sender(self) -> Sender? {
  match self {
    :assign(build, worker, _) | :ping(build, worker) | :finish(build, worker) => Sender {
      build,
      worker,
    }
    :record(build, id, _, _) => Sender { build, worker: id.worker }
    :open(build, _)
      | :list(build, _)
      | :seal(build, _)
      | :reuse(build, _, _)
      | :close(build) => Sender { build, worker: none }
    :link(..) => none
  }
}

pub fn parse(line: [u8]) -> Request fails Rejection {
  (first_word, arguments) = line.cut(' ')
  verb = first_word.utf8() else fail Rejection.unknown
  var fields = Fields { rest: arguments }
  request: Request = match verb {
    "STATUS" | "VERDICT" => :query(Query {
      build: fields.name(),
      patience: if fields.rest is none { none } else { fields.seconds() },
      names_tests: verb == "VERDICT",
    })
    "SINCE" =>
      :since(Since { suite: fields.name(), revision: fields.name(), test_name: fields.test_name() })
    else => :command(parse_command(verb, edit fields))
  }

  if fields.rest is not none { fail Rejection.bad }
  request
}

// Returns none unless the line is a valid command. It may still have the CR of its line ending.
pub fn command_in(line: [u8]) -> Command? {
  request = parse(line.strip_suffix("\r") else line) catch _ { return none }
  :command(command) = request else return none
  command
}

fn parse_command(verb: Str, edit fields: Fields) -> Command {
  match verb {
    "OPEN" => :open(fields.name(), Plan {
      suite: fields.name(),
      revision: fields.name(),
      timeout: fields.seconds(),
    })
    "LIST" => :list(fields.name(), fields.test_name())
    "SEAL" => :seal(fields.name(), fields.count())
    "ASSIGN" => :assign(fields.name(), fields.name(), fields.test_name())
    "RESULT" => :record(fields.name(), fields.result_id(), fields.outcome(), fields.test_name())
    "PING" => :ping(fields.name(), fields.name())
    "DONE" => :finish(fields.name(), fields.name())
    "CLOSE" => :close(fields.name())
    "PARENT" => :link(fields.name(), fields.name(), fields.name())
    "REUSE" => :reuse(fields.name(), fields.name(), fields.test_name())
    else => fail Rejection.unknown
  }
}

// The arguments that haven't been read yet. One space comes between each and the next.
type Fields { rest: [u8]? }

fn Fields.word(edit self) -> Text {
  (word, rest) = (@rest else fail Rejection.bad).cut(' ')
  @rest = rest
  word.utf8() else fail Rejection.bad
}

fn Fields.name(edit self) -> Name { Name.of(@word()) else fail Rejection.bad }

fn Fields.number(edit self) -> Int { @word().parse_digits(10) else fail Rejection.bad }

fn Fields.seconds(edit self) -> Seconds { Seconds.of(@number()) else fail Rejection.bad }

fn Fields.count(edit self) -> TestCount { TestCount.of(@number()) else fail Rejection.bad }

fn Fields.result_id(edit self) -> ResultId {
  worker = @name()
  ResultId { worker, attempt: Attempt.of(@number()) else fail Rejection.bad }
}

fn Fields.outcome(edit self) -> Outcome {
  match @word() {
    "pass" => :pass
    "fail" => :failure
    "skip" => :skip
    else => fail Rejection.bad
  }
}

// Takes the rest of the line.
fn Fields.test_name(edit self) -> TestName {
  text = @rest.take()?.utf8() else fail Rejection.bad
  TestName.of(text) else fail Rejection.bad
}
