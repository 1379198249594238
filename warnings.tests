test "a set has just the warnings that it was made of" (chosen: List<Warning>) {
  set = Warnings.of(chosen)
  expect set.list() == Warning.all.filter(warning => chosen.has(warning))
  expect set.is_empty() == chosen.is_empty()
}

test "sets are joined and compared" {
  winter = Warnings.of([:ice, :estimated])
  unreviewed = Warnings.of([:provisional, :estimated])
  expect winter.union(unreviewed).list() == [:estimated, :ice, :provisional]
  expect winter.has_any(unreviewed) and not winter.has_all(unreviewed)
  expect not winter.excluding(:estimated).has_any(unreviewed)
}
