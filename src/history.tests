// The proof of new and longstanding failures takes `is_cut_at` on trust, so this tries it. The
// positions cross the places where a number's digits or bytes roll over, and each name is the start
// of another.
test "a walk before a position has just that test's rows with a lower one" {
  positions = [0, 1, 9, 10, 255, 256, 65_535, 65_536, 1 << 32]
  suites: List<Name> = ["app", "app2"]
  names: List<TestName> = ["t", "t 1", "t2"]
  var history = History.new()
  for suite in suites {
    for name in names {
      for position in positions {
        plan = Plan { suite, revision: "r{-position}", timeout: 60 }
        history.add(Build { plan, position }, name, :failure)
      }
    }
  }

  (suite, name) = (suites[each(0..2)], names[each(0..3)])
  for end in positions.flat_map(position => [position, position + 1]) {
    walk = history.walk_before(suite, name, end) else panic("there's always a walk")
    expect walk.keys().map(key => (key.0, key.1, key.2))
      == positions.filter(position => position < end).map(position => (suite, name, position))
  }
}

test "the cache of lineages stays small, and each suite and revision still gets its own" {
  var history = History.new()
  for n in 0..250 { _ = history.link("s{n % 2}", "r{n / 2}", "base{n}") }
  for n in 0..250 {
    expect history.cached_lineage("s{n % 2}", "r{n / 2}").map(it => it.revision) == ["base{n}"]
    expect 1 <= history.lineages.size() <= 100
  }
}

pub fn overwrite_parent(edit history: History, suite: Name, revision: Name, parent: Name?) {
  ancestry.overwrite_parent(edit history.ancestry, suite, revision, parent)
}
