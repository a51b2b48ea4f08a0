test "a link is refused exactly if it would close a cycle, in whatever order the others came" {
  var unsent: List<Int> = [1, 2, 3, 4], ancestry = Ancestry.new()
  for index in [each(0..4), each(0..3), each(0..2), 0] {
    n = unsent.remove(index)
    expect ancestry.link("s", "r{n}", "r{n - 1}") == :accepted
  }

  for n in 0..=4 { expect ancestry.link("s", "r0", "r{n}") fails :cycle }
  expect ancestry.link("other", "r0", "r4") == :accepted
  expect ancestry.link("s", "r0", "base") == :accepted
  expect ancestry.link("s", "base", "r4") fails :cycle
}

// Does what no command can, so that state.tests can try the rule against it.
pub fn overwrite_parent(edit links: Ancestry, suite: Name, revision: Name, parent: Name?) {
  links.parents.remove((suite, revision))
  if parent is some(name) { links.parents.put((suite, revision), name) }
}
