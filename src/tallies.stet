// The counts that answer a call: its histogram, and how many events survived each condition.
must only panic explicitly

part proofs/tallies

import ./binnings { Binning, Place }
import ./events { Event, max_events }
import ./queries { Query }

pub data Histogram { bins: List<Int>, underflow: Int = 0, overflow: Int = 0, undefined: Int = 0 }

pub spec fn Histogram.entries(self) -> Int { @bins.sum() + @underflow + @overflow + @undefined }

// How many entries are in this place.
pub spec fn Histogram.at(self, place: Place) -> Int {
  match place {
    :underflow => @underflow
    :bin(index) => @bins.get(index) else 0
    :overflow => @overflow
    :undefined => @undefined
  }
}

// No count is over the number of events that there can be, so adding two can't overflow.
spec fn are_in_range(counts: [Int]) -> Bool {
  every count in counts { 0 <= count <= max_events }
}

spec fn Histogram.is_in_range(self) -> Bool {
  are_in_range(@bins)
    and 0 <= @underflow <= max_events
    and 0 <= @overflow <= max_events
    and 0 <= @undefined <= max_events
}

// Enters the values that are in these rows.
fn Histogram.fill(edit self, binning: Binning, values: [F64], rows: [Int]) {
  require @bins.size == binning.count
  proved require @is_in_range() and every row in rows { 0 <= row < values.size }

  claim @bins.size == old @bins.size
  claim @entries() == (old self).entries() + rows.size
  claim every place: Place {
    @at(place) == (old self).at(place) + rows.count(row => binning.place(values[row]) == place)
  }

  for row in rows {
    match binning.place(values[row]) {
      :underflow => @underflow += 1
      :bin(index) => @bins[index] += 1
      :overflow => @overflow += 1
      :undefined => @undefined += 1
    }
  }
}

fn Histogram.add(edit self, other: Histogram) {
  require other.bins.size == @bins.size
  proved require @is_in_range() and other.is_in_range()

  claim @bins.size == old @bins.size
  claim @entries() == (old self).entries() + other.entries()
  claim every place: Place { @at(place) == (old self).at(place) + other.at(place) }

  add_each(edit @bins, other.bins)
  @underflow += other.underflow
  @overflow += other.overflow
  @undefined += other.undefined
}

// `survivors[n]` is how many events passed all of the first n conditions, so it starts with the
// number that were seen, and ends with the number that were selected.
pub type Tally {
  pub readonly binning: Binning,
  pub readonly survivors: List<Int>,
  pub readonly histogram: Histogram,

  // What was asked, and the events that were counted, in order.
  pub readonly query: ProofOnly<Query>,
  pub readonly events: ProofOnly<List<Event>> = proof_only([]),
}
  claim identical(@binning, @query.binning) and @histogram.bins.size == @binning.count
  claim @survivors.size == @query.conditions.size + 1
    and @survivors[0] == @events.size <= max_events

  // Each row of the table counts the events that meet all of the conditions so far.
  claim every n, count in @survivors { count == @query.survivors(n, @events) }

  // Each bin counts the selected events whose values belong there, as do the three other places.
  claim every place: Place { @histogram.at(place) == @query.entries(place, @events) }

  // The bins, underflow, overflow and undefined values add up to the selected entries.
  claim @histogram.entries() == @survivors[@survivors.size - 1]

  // No condition is survived by more events than the one before it.
  claim every n in 1..@survivors.size { @survivors[n] <= @survivors[n - 1] }

pub fn Tally.new(binning: Binning, condition_count: Size, take query: ProofOnly<Query>) -> Tally {
  proved require identical(binning, query.binning) and condition_count == query.conditions.size

  claim result.events.size == 0 and identical(result.query, query)

  Tally {
    binning,
    survivors: List.filled(condition_count + 1, 0),
    histogram: Histogram { bins: List.filled(binning.count, 0) },
    query,
  }
}

pub fn Tally.seen(self) -> Int { @survivors[0] }

pub fn Tally.selected(self) -> Int { @survivors[@survivors.size - 1] }

// Counts a batch of events. `values` and each of the `conditions` have a row for each event, and an
// event survives a condition where that is 1.
pub fn Tally.count(edit self, batch: [Event], conditions: [[F64]], values: [F64]) {
  require conditions.size == @survivors.size - 1, values.size == batch.size
  proved require @events.size + batch.size <= max_events
  proved require @query.graph.has_values(@query.quantity, batch, values)
  proved require every index, condition in @query.conditions {
    @query.graph.has_values(condition.node, batch, conditions[index])
  }

  claim identical(@events, old @events + batch) and identical(@query, old @query)

  proof has_counts_in_range(self)
  var rows = List.filled_by(values.size, row => row), survivors: List<Int> = [values.size]
  for index, condition in conditions {
    invariant survivors[index] == rows.size
    invariant every row in rows { 0 <= row < batch.size }
    invariant rows == surviving_rows(@query, index, batch)
    invariant every n, count in survivors { count == @query.survivors(n, batch) }
    invariant every n in 1..survivors.size { survivors[n] <= survivors[n - 1] }

    rows.retain(row => condition[row] == 1.0)
    survivors.push(rows.size)
    proof narrows_rows(@query, index, batch, condition)
    proof counts_survivors(@query, index + 1, batch)
  }

  prove every place: Place {
    rows.count(row => @binning.place(values[row]) == place) == @query.entries(place, batch)
  } by {
    counts_entries(@query, place, batch, values)
  }

  add_each(edit @survivors, survivors)
  @histogram.fill(@binning, values, rows)
  @events = proof_only(@events + batch)
}

// Adds the counts of other events, for the same question.
pub fn Tally.add(edit self, other: Tally) {
  require other.survivors.size == @survivors.size, other.binning.count == @binning.count
  proved require identical(other.query, @query) and @events.size + other.events.size <= max_events

  claim identical(@events, old @events + other.events) and identical(@query, old @query)

  // Both sides count at most `max_events`, so no sum overflows.
  proof {
    has_counts_in_range(self)
    has_counts_in_range(other)
  }

  add_each(edit @survivors, other.survivors)
  @histogram.add(other.histogram)
  @events = proof_only(@events + other.events)
}

fn add_each(edit totals: [Int], more: [Int]) {
  require more.size == totals.size
  proved require are_in_range(totals) and are_in_range(more)

  claim every i in 0..totals.size { totals[i] == (old totals)[i] + more[i] }
  claim totals.sum() == (old totals).sum() + more.sum()

  for i, count in more { totals[i] += count }
}
