// What answers a call: its histogram, its mean, and how many events survived each condition.
must only panic explicitly

part proofs/tallies

import ./averages { Average }
import ./binnings { Binning, Place }
import ./columns { Span }
import ./events { Event, max_events }
import ./queries { Query }

// An event may enter any number of members, so a count of entries could outgrow an Int.
pub data Histogram {
  bins: List<i128>,
  underflow: i128 = 0,
  overflow: i128 = 0,
  undefined: i128 = 0,
}

pub spec fn Histogram.entries(self) -> Int { @bins.sum() + @underflow + @overflow + @undefined }

// How many entries are in this place.
pub spec fn Histogram.at(self, place: Place) -> Int {
  match place {
    :underflow => @underflow
    :bin(index) => @bins.get(index) else 0
    :overflow => @overflow
    :undefined => @undefined
  }
}

// No count is over the number of events that there can be, so adding two can't overflow.
spec fn are_in_range(counts: [Int]) -> Bool {
  every count in counts { 0 <= count <= max_events }
}

// An event can't make more entries than a list can hold, which is far below 2^56.
spec fn most_entries(event_count: Int) -> Int { event_count * (1 << 56) }

spec fn Histogram.is_in_range(self) -> Bool {
  (every count in @bins { 0 <= count <= most_entries(max_events) })
    and 0 <= @underflow <= most_entries(max_events)
    and 0 <= @overflow <= most_entries(max_events)
    and 0 <= @undefined <= most_entries(max_events)
}

fn Histogram.fill(edit self, binning: Binning, values: [F64]) {
  require @bins.size == binning.count
  proved require @is_in_range()

  claim @bins.size == old @bins.size
  claim @entries() == (old self).entries() + values.size
  claim @bins.sum() == (old @bins).sum() + values.count(value => binning.place(value) is :bin(_))
  claim every place: Place {
    @at(place) == (old self).at(place) + values.count(value => binning.place(value) == place)
  }

  for value in values {
    match binning.place(value) {
      :underflow => @underflow += 1
      :bin(index) => @bins[index] += 1
      :overflow => @overflow += 1
      :undefined => @undefined += 1
    }
  }
}

fn Histogram.add(edit self, other: Histogram) {
  require other.bins.size == @bins.size
  proved require @is_in_range() and other.is_in_range()

  claim @bins.size == old @bins.size
  claim @entries() == (old self).entries() + other.entries()
  claim @bins.sum() == (old @bins).sum() + other.bins.sum()
  claim every place: Place { @at(place) == (old self).at(place) + other.at(place) }

  for i, count in other.bins { @bins[i] += count }
  @underflow += other.underflow
  @overflow += other.overflow
  @undefined += other.undefined
}

// `survivors[n]` is how many events passed all of the first n conditions, so it starts with the
// number that were seen. `selected` is how many entries those that passed them all have made, and
// `average` is of those entries that are in the bins.
pub type Tally {
  pub readonly binning: Binning,
  pub readonly survivors: List<Int>,
  pub readonly selected: i128 = 0,
  pub readonly histogram: Histogram,
  pub readonly average: Average = Average.new(),

  // What was asked, and the events that were counted, in order.
  pub readonly query: ProofOnly<Query>,
  pub readonly events: ProofOnly<List<Event>> = proof_only([]),
}
  claim identical(@binning, @query.binning) and @histogram.bins.size == @binning.count
  claim @survivors.size == @query.conditions.size + 1
    and @survivors[0] == @events.size <= max_events

  // Each row of the table counts the events that meet all of the conditions so far.
  claim every n, count in @survivors { count == @query.survivors(n, @events) }

  // Each bin counts the selected entries whose values belong there, as do the three other places.
  claim every place: Place { @histogram.at(place) == @query.entries(place, @events) }

  // The bins, underflow, overflow and undefined values add up to the selected entries.
  claim @histogram.entries() == @selected and @selected == @query.entered(@events).size
  claim @selected <= most_entries(@events.size)

  // Without `each`, those are the events that the table ends with.
  claim if @query.each is none { @selected == @survivors[@survivors.size - 1] }

  // The mean is of exactly the entries that the bins count.
  claim identical(@average.values, @query.binned(@events))
  claim @average.values.size == @histogram.bins.sum()

  // No condition is survived by more events than the one before it.
  claim every n in 1..@survivors.size { @survivors[n] <= @survivors[n - 1] }

pub fn Tally.new(binning: Binning, condition_count: Size, take query: ProofOnly<Query>) -> Tally {
  proved require identical(binning, query.binning) and condition_count == query.conditions.size

  claim result.events.size == 0 and identical(result.query, query)

  Tally {
    binning,
    survivors: List.filled(condition_count + 1, 0),
    histogram: Histogram { bins: List.filled(binning.count, i128(0)) },
    query,
  }
}

pub fn Tally.seen(self) -> Int { @survivors[0] }

// Returns the mean of the entries that are in the bins, or none if there aren't any.
pub fn Tally.mean(self) -> F64? {
  claim (result is none) == (@histogram.bins.sum() == 0)
  claim if result is some(mean) { not (mean < @binning.low or mean > @binning.high) }

  // The exact mean is in the range, so this could only undo rounding, as of a count over 2^53.
  (try @average.mean()).clamp(@binning.low, @binning.high)
}

// Counts a batch of events. Each of the `conditions` has a row for each event, which survives it
// where that is 1. So do the `values`, unless there are `spans` to give each event's rows of them.
pub fn Tally.count(
  edit self,
  batch: [Event],
  conditions: [[F64]],
  values: [F64],
  spans: [Span]? = none,
) {
  require conditions.size == @survivors.size - 1
  proved require @events.size + batch.size <= max_events
  proved require has_entries(@query, batch, values, spans)
  proved require every index, condition in @query.conditions {
    @query.graph.has_values(condition.node, batch, conditions[index])
  }

  claim identical(@events, old @events + batch) and identical(@query, old @query)

  proof has_counts_in_range(self)
  var rows = List.filled_by(batch.size, row => row), survivors: List<Int> = [batch.size]
  for index, condition in conditions {
    invariant survivors[index] == rows.size
    invariant every row in rows { 0 <= row < batch.size }
    invariant rows == surviving_rows(@query, index, batch)
    invariant every n, count in survivors { count == @query.survivors(n, batch) }
    invariant every n in 1..survivors.size { survivors[n] <= survivors[n - 1] }

    rows.retain(row => condition[row] == 1.0)
    survivors.push(rows.size)
    proof narrows_rows(@query, index, batch, condition)
    proof counts_survivors(@query, index + 1, batch)
  }

  var entries = entries_of(rows, values, spans)
  prove identical(entries, @query.entered(batch)) by {
    gathers_entries(@query, batch, values, spans, batch.size)
  }

  prove if @query.each is none { entries.size == rows.size }

  add_each(edit @survivors, survivors)
  @selected += entries.size
  @histogram.fill(@binning, entries)

  // This is in place because a `filter` made a lap for 100 light calls a tenth slower.
  entries.retain(value => @binning.low <= value < @binning.high)
  prove identical(entries, @query.binned(batch)) by { keeps_binned(@query, batch) }
  proof bins_in_turn(@query, @events, batch)
  @average.add_all(entries)
  @events = proof_only(@events + batch)
}

// Returns the values that the events in these rows enter.
fn entries_of(rows: [Int], values: [F64], spans: [Span]?) -> List<F64> {
  proved require every row in rows { has_row(values, spans, row) }

  claim identical(result, rows.flat_map(row => values_in(values, spans, row)))
  claim if spans is none { result.size == rows.size }

  members = spans else return rows.map(row => values[row])
  var entries = List<F64>()
  for row in rows { entries.extend(values[members[row].from..members[row].to]) }

  entries
}

spec fn has_row(values: [F64], spans: [Span]?, row: Int) -> Bool {
  members = spans else return 0 <= row < values.size
  0 <= row < members.size and members[row].to <= values.size
}

// The values of the event that's in this row.
spec fn values_in(values: [F64], spans: [Span]?, row: Int) -> [F64] {
  if not has_row(values, spans, row) { return [] }
  if spans is some(members) { values[members[row].from..members[row].to] } else { [values[row]] }
}

// Each of the batch's events has the values that the query asks for.
pub spec fn has_entries(query: Query, batch: [Event], values: [F64], spans: [Span]?) -> Bool {
  (spans is none) == (query.each is none) and every row, event in batch {
    has_row(values, spans, row) and identical(values_in(values, spans, row), query.values(event))
  }
}

// Adds the counts of other events, for the same question.
pub fn Tally.add(edit self, other: Tally) {
  require other.survivors.size == @survivors.size, other.binning.count == @binning.count
  proved require identical(other.query, @query) and @events.size + other.events.size <= max_events

  claim identical(@events, old @events + other.events) and identical(@query, old @query)

  // Both sides count at most `max_events`, so no sum overflows.
  proof {
    has_counts_in_range(self)
    has_counts_in_range(other)
  }

  add_each(edit @survivors, other.survivors)
  @selected += other.selected
  @histogram.add(other.histogram)
  @average.merge(other.average)
  @events = proof_only(@events + other.events)
}

fn add_each(edit totals: [Int], more: [Int]) {
  require more.size == totals.size
  proved require are_in_range(totals) and are_in_range(more)

  claim every i in 0..totals.size { totals[i] == (old totals)[i] + more[i] }
  claim totals.sum() == (old totals).sum() + more.sum()

  for i, count in more { totals[i] += count }
}
