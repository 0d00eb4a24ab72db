test "a number isn't taken for another with the same remainder" {
  set = SparseSet([7, 7 + 2 * mark_count, 1 << 56])
  expect set.has_any([0, each(7, 7 + 2 * mark_count, 1 << 56)])
  expect not set.has_any([0, 8, 7 + mark_count, 7 + 3 * mark_count])
}
