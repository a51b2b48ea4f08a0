// What each revision of a suite was made from.
import server/store
import ./replies { Ack, Rejection }
import ./words { Name }

const max_line_length = 1_000

// The revisions that links join up are a family, and following leaders from any of them reaches the
// same one, its head. This is union-find, so a leader needn't be an ancestor. `size` counts this
// revision and those that it leads, directly or not.
pub data Member { leader: Name? = none, size: Size = 1 }

// Both tables are by the suite and the revision.
pub type Ancestry {
  pub readonly parents: store.Table<(Name, Name), Name, store.OnDisk> = store.Table(),
  members: store.Table<(Name, Name), Member, store.OnDisk> = store.Table(),
}

pub Ancestry is store.Tables

pub fn Ancestry.new() -> Ancestry { Ancestry {} }

// The revision itself is 0 steps back, and its parent is 1.
pub spec fn Ancestry.ancestor(self, suite: Name, revision: Name, steps: Int) -> Name? {
  if steps <= 0 { return revision }
  @ancestor(suite, try @parents.row((suite, revision)), steps - 1)
}

// `other` is the revision itself, or an ancestor at any distance.
pub spec fn Ancestry.descends_from(self, suite: Name, revision: Name, other: Name) -> Bool {
  any steps: Int { @ancestor(suite, revision, steps) == other }
}

// Returns the revision's parent, that one's parent, and so on.
pub fn Ancestry.line(self, suite: Name, revision: Name) -> List<Name> {
  var line = List<Name>()
  while line.size < max_line_length {
    line.push(@parents.get((suite, line.last() else revision)) else break)
  }

  line
}

pub fn Ancestry.link(edit self, suite: Name, revision: Name, parent: Name) -> Ack fails Rejection {
  if @parents.get((suite, revision)) is some(known) {
    if known != parent { fail Rejection.conflict }
    return :duplicate
  }

  // A revision with no parent is an ancestor of all the rest of its family. So a cycle is found
  // without walking the chain, which may be very long.
  (head, other_head) = (@find_head(suite, revision), @find_head(suite, parent))
  if head == other_head { fail Rejection.cycle }
  @join(suite, head, other_head)
  @parents.insert((suite, revision), parent)
  :accepted
}

fn Ancestry.member(self, suite: Name, revision: Name) -> Member {
  @members.get((suite, revision)) else Member {}
}

fn Ancestry.find_head(self, suite: Name, revision: Name) -> Name {
  var head = revision
  while @member(suite, head).leader is some(leader) { head = leader }
  head
}

// The larger family's head leads the other's, so a head is never more than log2(size) steps away.
fn Ancestry.join(edit self, suite: Name, head: Name, other_head: Name) {
  (size, other_size) = (@member(suite, head).size, @member(suite, other_head).size)
  (leader, follower) = if size > other_size { (head, other_head) } else { (other_head, head) }
  @members.put((suite, follower), Member { leader, size: min(size, other_size) })
  @members.put((suite, leader), Member { size: size + other_size })
}
