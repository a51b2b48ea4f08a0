// Where a test broke follows from all the results that the server has. This is only for proofs.
part of state

// Every change keeps this true.
pub spec fn State.knows_every_run(self) -> Bool { @is_truthful() and @has_whole_history() }

// That's where the test broke. It has passed on none of the lineage's first `end` revisions, and
// `first` is `back` steps away.
pub spec fn State.broke_at(
  self,
  breakage: Breakage,
  suite: Name,
  revision: Name,
  name: TestName,
) -> Bool {
  lineage = @lineage_of(suite, revision)
  any end in 0..=lineage.size, back in 0..=end {
    breakage.good == lineage.get(end)
      and (end == lineage.size or @has_run(suite, lineage[end], name, :pass))
      and every at in 0..end { not @has_run(suite, lineage[at], name, :pass) }
      and breakage.first == (if back == 0 { revision } else { lineage[back - 1] })
      and (back == 0 or @has_run(suite, lineage[back - 1], name, :failure))
      and every at in back..end { not @has_run(suite, lineage[at], name, :failure) }
  }
}
