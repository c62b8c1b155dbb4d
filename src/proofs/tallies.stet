// Why narrowing down a batch's rows, one condition at a time, counts the right events.
part of tallies

// The rows of the events that meet the first n conditions.
spec fn surviving_rows(query: Query, n: Int, batch: [Event]) -> [Int] {
  range_list(0, batch.size).filter(row => query.meets_first(n, batch[row]))
}

proof fn narrows_rows(query: Query, n: Int, batch: [Event], column: [F64]) {
  require 0 <= n < query.conditions.size
  require query.graph.has_values(query.conditions[n].node, batch, column)

  claim surviving_rows(query, n + 1, batch)
    == surviving_rows(query, n, batch).filter(row => column[row] == 1.0)

  filters_twice(
    range_list(0, batch.size),
    row => 0 <= row < batch.size and query.meets_first(n, batch[row]),
    row => 0 <= row < column.size and column[row] == 1.0,
    row => 0 <= row < batch.size and query.meets_first(n + 1, batch[row]),
  )
}

proof fn filters_twice(
  rows: [Int],
  first: fn(Int) -> Bool,
  second: fn(Int) -> Bool,
  both: fn(Int) -> Bool,
) {
  require every row in rows { both(row) == (first(row) and second(row)) }

  claim rows.filter(both) == rows.filter(first).filter(second)
}

proof fn counts_survivors(query: Query, n: Int, batch: [Event]) {
  claim surviving_rows(query, n, batch).size == query.survivors(n, batch)
}

proof fn gathers_entries(query: Query, batch: [Event], values: [F64], spans: [Span]?, count: Int) {
  require has_entries(query, batch, values, spans), 0 <= count <= batch.size
  decreases count

  claim identical(
    range_list(0, count)
      .filter(row => query.meets_first(query.conditions.size, batch[row]))
      .flat_map(row => values_in(values, spans, row)),
    query.entered(batch[..count]),
  )

  if count > 0 { gathers_entries(query, batch, values, spans, count - 1) }
}

proof fn keeps_binned(query: Query, batch: [Event]) {
  claim identical(
    query.entered(batch).filter(value => query.binning.low <= value < query.binning.high),
    query.binned(batch),
  )
}

proof fn bins_in_turn(query: Query, first: [Event], second: [Event]) {
  claim identical(query.binned(first + second), query.binned(first) + query.binned(second))
}

proof fn has_counts_in_range(tally: Tally) {
  claim are_in_range(tally.survivors) and tally.histogram.is_in_range()

  spec counts = tally.histogram
  prove every index, count in counts.bins { count == counts.at(:bin(index)) }
  prove counts.underflow == counts.at(:underflow) and counts.overflow == counts.at(:overflow)
  prove counts.undefined == counts.at(:undefined)
}
