part of fund

// A trade's acceptance doesn't go by its holding, and any other part's is for just one holding.
proof fn same_parts_wait_alike(
  fund: Fund,
  first: Holding,
  ours: Part,
  second: Holding,
  theirs: Part,
  on: Date,
) {
  require first.code != second.code or first.manager.value == second.manager.value
  claim not is_same_part(first.code, ours, second.code, theirs)
    or fund.is_waiting(first, ours, on) == fund.is_waiting(second, theirs, on)
}
