// The links have no cycle, and the families tell which link would make one. This is only for
// proofs.
part of ancestry

pub spec fn Ancestry.parent(self, suite: Name, revision: Name) -> Name? {
  @parents.row((suite, revision))
}

// The revision itself is 0 steps back, and its parent is 1.
pub spec fn Ancestry.ancestor(self, suite: Name, revision: Name, steps: Int) -> Name? {
  if steps <= 0 { return revision }
  @ancestor(suite, try @parent(suite, revision), steps - 1)
}

// The limit is written out as README.md gives it, so that a slip in the constant is caught.
pub spec fn Ancestry.lineage_of(self, suite: Name, revision: Name) -> [Name] {
  @ancestors(suite, revision, 1_000)
}

// The parent, that one's parent, and so on, for `count` ancestors at most.
spec fn Ancestry.ancestors(self, suite: Name, revision: Name, count: Int) -> [Name] {
  opaque
  if count <= 0 { return [] }
  parent = @parent(suite, revision) else return []
  [parent] + @ancestors(suite, parent, count - 1)
}

// Unlike an Int, this has no limit.
spec data Steps { count: Int }

// `other` is the revision itself, or an ancestor at any distance.
pub spec fn Ancestry.descends_from(self, suite: Name, revision: Name, other: Name) -> Bool {
  opaque
  any steps: Steps {
    steps.count >= 0 and @ancestor(suite, revision, steps.count) == other
  }
}

pub spec fn Ancestry.keeps_parents_of(self, before: Ancestry) -> Bool {
  every suite: Name, revision: Name {
    if before.parent(suite, revision) is some(was) { @parent(suite, revision) == was }
  }
}

pub spec fn Ancestry.is_sound(self) -> Bool {
  opaque
  @is_rooted() and @has_larger_leaders() and @has_true_families()
}

// Every chain of parents comes to an end.
spec fn Ancestry.is_rooted(self) -> Bool {
  opaque
  every suite: Name, revision: Name { @has_root(suite, revision) }
}

spec fn Ancestry.has_root(self, suite: Name, revision: Name) -> Bool {
  any root: Name {
    @descends_from(suite, revision, root) and @parent(suite, root) is none
  }
}

spec fn Ancestry.size(self, suite: Name, revision: Name) -> Size {
  @members.row((suite, revision))?.size else 1
}

spec fn Ancestry.leader(self, suite: Name, revision: Name) -> Name? {
  (try @members.row((suite, revision))).leader
}

spec fn Ancestry.has_larger_leaders(self) -> Bool {
  every suite: Name, revision: Name {
    @size(suite, revision) >= 1
      and if @leader(suite, revision) is some(leader) {
        @size(suite, leader) > @size(suite, revision)
      }
  }
}

spec fn Ancestry.head(self, suite: Name, revision: Name) -> Name {
  decreases (1 << 56) - @size(suite, revision)

  leader = @leader(suite, revision) else return revision
  if @size(suite, leader) > @size(suite, revision) { @head(suite, leader) } else { revision }
}

// A revision is in its parent's family, and only one in each family has no parent.
spec fn Ancestry.has_true_families(self) -> Bool {
  opaque
  every suite: Name, revision: Name, other: Name {
    if @head(suite, revision) == @head(suite, other) {
      revision == other or @parent(suite, revision) is not none or @parent(suite, other) is not none
    } else {
      @parent(suite, revision) != other
    }
  }
}

// One head now leads the other, and no other leader has changed.
spec fn Ancestry.adds_leader_to(
  self,
  before: Ancestry,
  suite: Name,
  follower: Name,
  leader: Name,
) -> Bool {
  follower != leader
    and before.leader(suite, follower) is none
    and before.leader(suite, leader) is none
    and every any_suite: Name, name: Name {
      @leader(any_suite, name)
        == if any_suite == suite and name == follower {
          some(leader)
        } else {
          before.leader(any_suite, name)
        }
    }
}

spec fn Ancestry.adds_link_to(
  self,
  before: Ancestry,
  suite: Name,
  revision: Name,
  parent: Name,
) -> Bool {
  before.parent(suite, revision) is none
    and @parent(suite, revision) == parent
    and @parents.differs_only_at(before.parents, (suite, revision))
}

// ## Chains

proof fn steps_add_up(links: Ancestry, suite: Name, revision: Name, first: Int, more: Int) {
  require first >= 0, more >= 0
  claim links.ancestor(suite, revision, first + more)
    == if links.ancestor(suite, revision, first) is some(middle) {
      links.ancestor(suite, middle, more)
    } else {
      none
    }

  if first > 0 and links.parent(suite, revision) is some(parent) {
    steps_add_up(links, suite, parent, first - 1, more)
  }
}

proof fn descent_is_transitive(links: Ancestry, suite: Name, near: Name, middle: Name, far: Name) {
  require links.descends_from(suite, near, middle), links.descends_from(suite, middle, far)
  claim links.descends_from(suite, near, far)

  prove every first: Steps, more: Steps {
    if first.count >= 0
        and more.count >= 0
        and links.ancestor(suite, near, first.count) == middle
        and links.ancestor(suite, middle, more.count) == far {
      links.descends_from(suite, near, far)
    }
  } by {
    steps_add_up(links, suite, near, first.count, more.count)
  }
}

proof fn descent_starts_with_parent(links: Ancestry, suite: Name, revision: Name, other: Name) {
  claim links.descends_from(suite, revision, other)
    == (revision == other
      or (links.parent(suite, revision) is some(next) and links.descends_from(suite, next, other)))
}

proof fn ancestor_is_kept(
  before: Ancestry,
  after: Ancestry,
  suite: Name,
  revision: Name,
  steps: Int,
) {
  require after.keeps_parents_of(before)
  claim if before.ancestor(suite, revision, steps) is some(was) {
    after.ancestor(suite, revision, steps) == was
  }

  if steps > 0 and before.parent(suite, revision) is some(parent) {
    ancestor_is_kept(before, after, suite, parent, steps - 1)
  }
}

proof fn descent_is_kept(
  before: Ancestry,
  after: Ancestry,
  suite: Name,
  revision: Name,
  other: Name,
) {
  require after.keeps_parents_of(before), before.descends_from(suite, revision, other)
  claim after.descends_from(suite, revision, other)

  prove every steps: Steps {
    if before.ancestor(suite, revision, steps.count) == other {
      after.ancestor(suite, revision, steps.count) == other
    }
  } by {
    ancestor_is_kept(before, after, suite, revision, steps.count)
  }
}

proof fn link_keeps_roots(
  before: Ancestry,
  after: Ancestry,
  suite: Name,
  revision: Name,
  parent: Name,
) {
  require before.is_rooted(), after.adds_link_to(before, suite, revision, parent)
  require not before.descends_from(suite, parent, revision)
  claim after.is_rooted()

  prove after.keeps_parents_of(before)
  prove before.has_root(suite, parent)
  prove every root: Name {
    if before.descends_from(suite, parent, root) { after.descends_from(suite, revision, root) }
  } by {
    descent_is_kept(before, after, suite, parent, root)
  }

  prove every name: Name, root: Name {
    if after.descends_from(suite, name, revision) and after.descends_from(suite, revision, root) {
      after.descends_from(suite, name, root)
    }
  } by {
    descent_is_transitive(after, suite, name, revision, root)
  }

  prove every any_suite: Name, name: Name, root: Name {
    if before.descends_from(any_suite, name, root) and before.parent(any_suite, root) is none {
      after.has_root(any_suite, name)
    }
  }
}

// A chain that leads back to its start never ends.
proof fn cycle_has_no_root(links: Ancestry, suite: Name, revision: Name, parent: Name, steps: Int) {
  require links.parent(suite, revision) == parent, links.descends_from(suite, parent, revision)
  claim links.ancestor(suite, revision, steps) is some(other)
    and links.parent(suite, other) is not none

  descent_starts_with_parent(links, suite, parent, parent)
  if steps > 0 and links.parent(suite, parent) is some(next) {
    descent_is_transitive(links, suite, next, revision, parent)
    cycle_has_no_root(links, suite, parent, next, steps - 1)
  }
}

// **No cycle.** No revision is its own ancestor, at any distance.
pub proof fn no_revision_is_its_own_ancestor(
  links: Ancestry,
  suite: Name,
  revision: Name,
  parent: Name,
) {
  require links.is_sound(), links.parent(suite, revision) == parent
  claim not links.descends_from(suite, parent, revision)

  prove links.has_root(suite, revision)

  if links.descends_from(suite, parent, revision) {
    prove every steps: Steps {
      links.ancestor(suite, revision, steps.count) is some(other)
        and links.parent(suite, other) is not none
    } by {
      cycle_has_no_root(links, suite, revision, parent, steps.count)
    }
  }
}

// ## Families

proof fn ancestor_is_in_family(links: Ancestry, suite: Name, revision: Name, steps: Int) {
  require links.has_true_families()
  claim if links.ancestor(suite, revision, steps) is some(other) {
    links.head(suite, other) == links.head(suite, revision)
  }

  if steps > 0 and links.parent(suite, revision) is some(parent) {
    ancestor_is_in_family(links, suite, parent, steps - 1)
  }
}

proof fn family_descends_from_root(links: Ancestry, suite: Name, root: Name, revision: Name) {
  require links.is_sound(), links.parent(suite, root) is none
  claim links.descends_from(suite, revision, root)
    == (links.head(suite, revision) == links.head(suite, root))

  prove every steps: Steps, other: Name {
    if links.ancestor(suite, revision, steps.count) == other {
      links.head(suite, other) == links.head(suite, revision)
    }
  } by {
    ancestor_is_in_family(links, suite, revision, steps.count)
  }
}

proof fn leader_takes_over(
  before: Ancestry,
  after: Ancestry,
  suite: Name,
  follower: Name,
  leader: Name,
  any_suite: Name,
  name: Name,
) {
  require before.has_larger_leaders(), after.has_larger_leaders()
  require after.adds_leader_to(before, suite, follower, leader)
  decreases (1 << 56) - before.size(any_suite, name)

  spec was = before.head(any_suite, name)
  claim after.head(any_suite, name)
    == if any_suite == suite and was == follower { leader } else { was }

  if before.leader(any_suite, name) is some(next) {
    leader_takes_over(before, after, suite, follower, leader, any_suite, next)
  }
}

proof fn link_keeps_families(
  before: Ancestry,
  after: Ancestry,
  suite: Name,
  revision: Name,
  parent: Name,
  follower: Name,
  leader: Name,
) {
  require before.has_true_families(), before.has_larger_leaders(), after.has_larger_leaders()
  require after.adds_link_to(before, suite, revision, parent)
  require after.adds_leader_to(before, suite, follower, leader)

  spec heads = (before.head(suite, revision), before.head(suite, parent))

  require heads == (follower, leader) or heads == (leader, follower)

  claim after.has_true_families()

  prove every any_suite: Name, name: Name {
    was = before.head(any_suite, name)
    after.head(any_suite, name) == if any_suite == suite and was == follower { leader } else { was }
  } by {
    leader_takes_over(before, after, suite, follower, leader, any_suite, name)
  }
}

pub proof fn new_ancestry_is_sound() { claim Ancestry.new().is_sound() }
