// Reads a verdict ahead of its reader, who may be slow. The store lets go of a snapshot after a
// minute, or within seconds while it's busy, so none can be kept until the reader has caught up.
//
// That takes a read of every test, so readers share their drafts.
import lru
import server/config
import server/saved_state
import server/slots
import server/store
import ./protocol { Query }
import ./replies { Rejection }
import ./state { database, State }
import ./verdicts { Draft, Page, Rest, rest_of }

pub const max_draft_size = 32 << 20
const size_when_memory_is_short = 64 << 10
const max_shared_drafts = 1_000

pub shared port Drafts = Shelf { max_size, get, put }

// The latest drafts, by what was asked. It has room for two of the largest.
pub type Shelf { max_size: Size, drafts: lru.Lru<Text, Frozen<Draft>> }

pub fn Shelf.new(max_size: Size) -> Shelf {
  Shelf { max_size, drafts: lru.Lru.new(max_shared_drafts, 3 * max_draft_size) }
}

pub fn Shelf.max_size(self) -> Size { @max_size }

pub fn Shelf.get(edit self, key: Str) -> Frozen<Draft>? { @drafts.get(key) }

pub fn Shelf.put(edit self, key: Str, draft: Frozen<Draft>) {
  _ = @drafts.put(key, draft, draft.text.size)
}

// A draft, and what's needed to finish it.
pub type Reading { pub readonly draft: Frozen<Draft>, snapshot: Frozen<State>? }
  claim if @snapshot is some(kept) {
    identical(kept.value, @draft.source)
  } else {
    not @draft.needs_snapshot()
  }

// Fails with `:down` if the server stops first.
pub fn read(query: Query) -> Reading {
  claim if succeeds { result.draft.answers(query) }

  asked_about = store.read_state(database.state(), state => state.build(query.build))

  // Those who ask the same thing take turns, so that one draft serves all who were waiting for it.
  key = "{query.names_tests} {query.build}"
  slots.run_when_free(key, () => 1, forever, () => {
    if Drafts.get(key) is some(draft)
        and draft.answers(query)
        and draft.is_as_new_as(asked_about)
        and not draft.needs_snapshot() {
      return Reading { draft, snapshot: none }
    }

    reading = read_afresh(query)
    if not reading.draft.needs_snapshot() { Drafts.put(key, reading.draft) }
    reading
  }) else fail Rejection.down
}

fn read_afresh(query: Query) -> Reading {
  claim if succeeds { result.draft.answers(query) }

  var size = Drafts.max_size()
  if not config.has_memory_for_growth(3 * size) { size = min(size, size_when_memory_is_short) }
  snapshot = database.state()
  draft = Frozen.of(store.read_state(copy snapshot, state => Draft.new(state, query, size)))
  Reading { draft, snapshot: if draft.needs_snapshot() { snapshot } else { none } }
}

pub fn Reading.next_page(self, rest: Rest) -> Page {
  proved require @draft.rest is not none
  spec source = @draft.source
  claim if succeeds
      and every saved_state.Database<State>.state(_) returned later { later.may_follow(source) } {
    result.text.bytes + rest_of(source, @draft.id, result.rest) == rest_of(source, @draft.id, rest)
  }

  // With no snapshot the build has ended, and so it's the same in every later state.
  id = @draft.id
  snapshot = @snapshot else database.state()
  page = store.read_state(copy snapshot, state => verdicts.read_page(state, id, rest))
  proof if @snapshot is none and snapshot.may_follow(source) {
    verdicts.ended_rest_never_changes(source, snapshot, id, rest)
    verdicts.ended_rest_never_changes(source, snapshot, id, page.rest)
  }

  page
}
