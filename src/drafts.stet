// Reads a verdict ahead of its reader, who may be slow. The store lets go of a snapshot after a
// minute, or within seconds while it's busy, so none can be kept until the reader has caught up.
import server/config
import server/saved_state
import server/store
import ./protocol { Query }
import ./state { database, State }
import ./verdicts { Draft, Rest, rest_of }
import ./words { Name }

pub const max_draft_size = 32 << 20

// If the draft isn't whole, the rest of a running build's verdict can only come from its snapshot.
pub type Reading { pub readonly draft: Frozen<Draft>, snapshot: Frozen<State>? }
  claim if @snapshot is some(kept) {
    identical(kept.value, @draft.source)
  } else {
    @draft.rest is none or @draft.build.has_ended
  }

pub fn read(query: Query, max_size: Size) -> Reading {
  claim if succeeds { result.draft.answers(query) }

  size = if config.has_memory_for_growth(3 * max_size) { max_size } else { 0 }
  snapshot = database.state()
  draft = store.read_state(copy snapshot, state => Draft.new(state, query, size))
  needs_snapshot = draft.rest is not none and not draft.build.has_ended
  Reading { draft: Frozen.of(draft), snapshot: if needs_snapshot { snapshot } else { none } }
}

// Returns the next part of the verdict, and what's left after that.
pub fn Reading.read_on(self, rest: Rest) -> (Text, Rest?) {
  proved require @draft.rest is not none
  spec source = @draft.source
  claim if succeeds
      and every saved_state.Database<State>.state(_) returned later { later.may_follow(source) } {
    result.0.bytes + rest_of(source, @draft.id, result.1) == rest_of(source, @draft.id, rest)
  }

  id = @draft.id
  if @snapshot is some(kept) { return read_page(kept, id, rest) }

  // An ended build is the same in every later state.
  latest = database.state()
  page = read_page(latest, id, rest)
  proof if latest.may_follow(source) {
    verdicts.ended_rest_never_changes(source, latest, id, rest)
    verdicts.ended_rest_never_changes(source, latest, id, page.1)
  }

  page
}

fn read_page(snapshot: Frozen<State>, id: Name, rest: Rest) -> (Text, Rest?) {
  claim if succeeds {
    result.0.bytes + rest_of(snapshot, id, result.1) == rest_of(snapshot, id, rest)
  }

  store.read_state(copy snapshot, state => verdicts.read_on(state, id, rest))
}
