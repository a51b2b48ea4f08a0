// Reads a verdict ahead of its reader, who may be slow. The store lets go of a snapshot after a
// minute, or within seconds while it's busy, so none can be kept until the reader has caught up.
//
// That takes a read of every test, so readers share their drafts.
import lru
import server/config
import server/saved_state
import server/slots
import server/store
import ./builds { Build }
import ./protocol { Query }
import ./replies { Rejection }
import ./state { database, State }
import ./verdicts { Page, reply_for, Rest, rest_of }
import ./words { Name }

pub const max_draft_size = 32 << 20
const size_when_memory_is_short = 64 << 10
const max_shared_drafts = 1_000

// This is room for two of the largest drafts. Twice the size wouldn't be, since each runs over it
// by up to a page.
const shelf_size = 3 * max_draft_size

// ## Drafts

// The reply to a query, as far as it has been read.
pub type Draft {
  pub readonly id: Name,
  pub readonly names_tests: Bool,
  pub readonly build: Build,
  pub readonly text: Text,
  pub readonly rest: Rest?,
  pub readonly source: ProofOnly<State>,  // What it was read from.
}
  claim @source.builds.row(@id) == @build
  claim @text.bytes + rest_of(@source, @id, @rest) == reply_for(@source, @id, @names_tests)

// Stops at the first page that takes it over `max_size` bytes.
pub fn Draft.new(
  state: State,
  query: Query,
  max_size: Size,
  page_size: Int = verdicts.tests_per_page,
) -> Draft fails Rejection {
  require page_size > 0
  claim succeeds == (state.builds.row(query.build) is not none)
  claim if succeeds { result.answers(query) and identical(result.source, state) }

  Query { build: id, names_tests, .. } = query
  summary = verdicts.summarize(state, id)
  proof verdicts.summary_gives_text(summary, state, id)
  var text = summary.first_line()
  var rest: Rest? = if names_tests {
    Rest { after: none, last_lines: summary.last_lines() }
  } else {
    none
  }

  while rest is some(left) and text.size <= max_size {
    // What's been read, and what's left, make up the whole reply.
    invariant text.bytes + rest_of(state, id, rest) == reply_for(state, id, names_tests)

    page = verdicts.read_page(state, id, left, page_size)
    text.add(page.text)
    rest = page.rest
  }

  Draft { id, names_tests, build: state.build(id), text, rest, source: proof_only(state) }
}

pub fn Draft.answers(self, query: Query) -> Bool {
  @id == query.build and @names_tests == query.names_tests
}

// The rest of a running build's verdict can only come from the same snapshot.
pub fn Draft.needs_snapshot(self) -> Bool { @rest is not none and not @build.has_ended }

// Returns whether the draft has all that had happened to the build by the time of that row.
pub fn Draft.is_as_new_as(self, build: Build) -> Bool {
  @build.has_ended or (not build.has_ended and @build.activity >= build.activity)
}

// **Fresh.** If an older draft is taken to be as new as a later state, it gives that state's reply.
pub proof fn shared_draft_is_up_to_date(draft: Draft, later: State, build: Build) {
  require later.may_follow(draft.source), later.builds.row(draft.id) == build
  require draft.is_as_new_as(build)

  claim reply_for(later, draft.id, draft.names_tests)
    == reply_for(draft.source, draft.id, draft.names_tests)

  if draft.build.has_ended {
    verdicts.ended_verdict_never_changes(draft.source, later, draft.id, draft.names_tests)
  } else {
    verdicts.quiet_verdict_stays_the_same(draft.source, later, draft.id, draft.names_tests)
  }
}

// ## Sharing them

pub shared port Drafts = Shelf { max_size, get, put }

// What a query asks, leaving out how long it would wait.
pub data Question { build: Name, names_tests: Bool }

// The latest draft for each question.
pub type Shelf { max_size: Size, drafts: lru.Lru<Question, Frozen<Draft>> }

pub fn Shelf.new(max_size: Size) -> Shelf {
  Shelf { max_size, drafts: lru.Lru.new(max_shared_drafts, shelf_size) }
}

pub fn Shelf.max_size(self) -> Size { @max_size }

pub fn Shelf.get(edit self, question: Question) -> Frozen<Draft>? { @drafts.get(question) }

pub fn Shelf.put(edit self, question: Question, draft: Frozen<Draft>) {
  _ = @drafts.put(question, draft, draft.text.size)
}

// ## Reading one

// A draft, and what's needed to finish it.
pub type Reading { pub readonly draft: Frozen<Draft>, snapshot: Frozen<State>? }
  claim if @snapshot is some(kept) {
    identical(kept.value, @draft.source)
  } else {
    not @draft.needs_snapshot()
  }

// Fails with `:down` if the server stops first.
pub fn read(query: Query) -> Reading {
  claim if succeeds { result.draft.answers(query) }

  asked_about = store.read_state(database.state(), state => state.build(query.build))

  // Those who ask the same thing take turns, so that one draft serves all who were waiting for it.
  question = Question { build: query.build, names_tests: query.names_tests }
  slots.run_when_free("{question}", () => 1, forever, () => {
    if Drafts.get(question) is some(draft)
        and draft.answers(query)
        and draft.is_as_new_as(asked_about)
        and not draft.needs_snapshot() {
      return Reading { draft, snapshot: none }
    }

    reading = read_afresh(query)
    if not reading.draft.needs_snapshot() { Drafts.put(question, reading.draft) }
    reading
  }) else fail Rejection.down
}

fn read_afresh(query: Query) -> Reading {
  claim if succeeds { result.draft.answers(query) }

  // A text that's full doubles its room, and holds the old block while it moves. So for a moment
  // a draft can take three times its size.
  var size = Drafts.max_size()
  if not config.has_memory_for_growth(3 * size) { size = min(size, size_when_memory_is_short) }
  snapshot = database.state()
  draft = Frozen.of(store.read_state(copy snapshot, state => Draft.new(state, query, size)))
  Reading { draft, snapshot: if draft.needs_snapshot() { snapshot } else { none } }
}

pub fn Reading.next_page(self, rest: Rest) -> Page {
  proved require @draft.rest is not none
  spec source = @draft.source
  claim if succeeds
      and every saved_state.Database<State>.state(_) returned later { later.may_follow(source) } {
    result.text.bytes + rest_of(source, @draft.id, result.rest) == rest_of(source, @draft.id, rest)
  }

  // With no snapshot the build has ended, and so it's the same in every later state.
  id = @draft.id
  snapshot = @snapshot else database.state()
  page = store.read_state(copy snapshot, state => verdicts.read_page(state, id, rest))
  proof if @snapshot is none and snapshot.may_follow(source) {
    verdicts.ended_rest_never_changes(source, snapshot, id, rest)
  }

  page
}
