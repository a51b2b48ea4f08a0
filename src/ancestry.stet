// What each revision of a suite was made from.
part families

import server/store
import ./replies { Ack, Rejection }
import ./words { Name }

const max_lineage_length = 1_000

// The revisions that links join up are a family, and following leaders from any of them reaches the
// same one, its head. This is union-find, so a leader needn't be an ancestor. `size` counts this
// revision and those that it leads, directly or not.
pub data Member { leader: Name? = none, size: Size = 1 }

// Both tables are by the suite and the revision.
pub type Ancestry {
  pub readonly parents: store.Table<(Name, Name), Name, store.OnDisk> = store.Table(),
  members: store.Table<(Name, Name), Member, store.OnDisk> = store.Table(),
}

pub Ancestry is store.Tables

pub fn Ancestry.new() -> Ancestry { Ancestry {} }

// A revision's *lineage* is its parent, that one's parent, and so on, up to the limit.
pub fn Ancestry.lineage(self, suite: Name, revision: Name) -> List<Name> {
  claim result == @lineage_of(suite, revision)

  var lineage = List<Name>()
  while lineage.size < max_lineage_length {
    invariant lineage + @ancestors(suite, lineage.last() else revision, 1_000 - lineage.size)
      == @lineage_of(suite, revision)

    lineage.push(@parents.get((suite, lineage.last() else revision)) else break)
  }

  lineage
}

pub fn Ancestry.link(edit self, suite: Name, revision: Name, parent: Name) -> Ack fails Rejection {
  spec was = (old self).parent(suite, revision)
  claim (succeeds and result is :duplicate) == (was == parent)
  claim (fails :conflict) == (was is not none and was != parent)
  claim if succeeds and result is :accepted {
    @adds_link_to(old self, suite, revision, parent)
  } else {
    identical(self, old self)
  }

  claim if (old self).is_sound() { @is_sound() }
  claim if (old self).is_sound() and was is none {
    if (old self).descends_from(suite, parent, revision) { fails :cycle } else { succeeds }
  }

  if @parents.get((suite, revision)) is some(known) {
    if known != parent { fail Rejection.conflict }
    return :duplicate
  }

  // A revision with no parent is an ancestor of all the rest of its family. So a cycle is found
  // without walking the chain, which may be very long.
  (head, other_head) = (@find_head(suite, revision), @find_head(suite, parent))
  spec before = self
  proof if before.is_sound() { family_descends_from_root(before, suite, revision, parent) }
  if head == other_head { fail Rejection.cycle }
  @join(suite, head, other_head)
  @parents.insert((suite, revision), parent)
  proof if before.is_sound() {
    link_keeps_roots(before, self, suite, revision, parent)
    if @leader(suite, head) is none {
      link_keeps_families(before, self, suite, revision, parent, other_head, head)
    } else {
      link_keeps_families(before, self, suite, revision, parent, head, other_head)
    }
  }

  :accepted
}

fn Ancestry.member(self, suite: Name, revision: Name) -> Member {
  @members.get((suite, revision)) else Member {}
}

fn Ancestry.find_head(self, suite: Name, revision: Name) -> Name {
  claim @leader(suite, result) is none
  claim if @has_larger_leaders() { result == @head(suite, revision) }

  var head = revision
  while @member(suite, head).leader is some(leader) { head = leader }

  head
}

// The larger family's head leads the other's, so a head is never more than log2(size) steps away.
fn Ancestry.join(edit self, suite: Name, head: Name, other_head: Name) {
  proved require head != other_head,
    @leader(suite, head) is none,
    @leader(suite, other_head) is none
  claim identical(@parents, old @parents)
  claim @adds_leader_to(old self, suite, head, other_head)
    or @adds_leader_to(old self, suite, other_head, head)
  claim if (old self).has_larger_leaders() { @has_larger_leaders() }

  (size, other_size) = (@member(suite, head).size, @member(suite, other_head).size)
  (leader, follower) = if size > other_size { (head, other_head) } else { (other_head, head) }
  @members.put((suite, follower), Member { leader, size: min(size, other_size) })
  @members.put((suite, leader), Member { size: size + other_size })
}
