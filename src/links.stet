// What every change keeps true of the revisions' parents. This is only for proofs.
part of state

pub spec fn State.parent(self, suite: Name, revision: Name) -> Name? {
  @history.ancestry.parent(suite, revision)
}

spec fn State.lineage_of(self, suite: Name, revision: Name) -> [Name] {
  @history.ancestry.lineage_of(suite, revision)
}

// families.stet shows that no revision is then its own ancestor.
pub spec fn State.has_sound_links(self) -> Bool { @history.ancestry.is_sound() }

spec fn State.keeps_links_of(self, before: State) -> Bool {
  @history.ancestry.keeps_parents_of(before.history.ancestry)
    and (if before.has_sound_links() { @has_sound_links() })
    and (if before.history.has_fresh_lineages() { @history.has_fresh_lineages() })
}

pub spec fn State.has_same_links_as(self, before: State) -> Bool {
  identical(@history.ancestry, before.history.ancestry)
}

// No timeout has started again, no test has been judged, and no revision has been given a place.
pub spec fn State.only_changes_links(self, before: State) -> Bool {
  identical(self, State { ..before, history: @history })
    and identical(@history.positions, before.history.positions)
    and identical(@history.seen, before.history.seen)
}

pub proof fn new_state_has_sound_links() {
  claim State.new().has_sound_links() and State.new().history.has_fresh_lineages()

  new_ancestry_is_sound()
}
