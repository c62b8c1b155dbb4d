// The counts that answer a call: its histogram, and how many events survived each condition.
import ./events { Event }

pub const max_bins = 1000
pub const max_edge = 1e15  // This keeps the arithmetic on a bin's edges finite.

// Equal bins from `low` up to `high`. A bin has its lower edge, and not its upper one.
pub data Binning { count: Int, low: F64, high: F64 }
  where 1 <= count <= max_bins and -max_edge <= low < high <= max_edge

type Place = underflow | bin(Int) | overflow | undefined

fn Binning.place(self, value: F64) -> Place {
  claim (result is :undefined) == value.is_nan()
  claim (result is :underflow) == (value < @low)
  claim (result is :overflow) == (value >= @high)
  claim if result is :bin(index) { 0 <= index < @count }

  // The value is between its bin's edges, give or take a billionth of a bin for rounding.
  claim if result is :bin(index) and @high - @low >= 1e-30 {
    width = (@high - @low) / F64(@count)
    (F64(index) - 1e-9) * width <= value - @low <= (F64(index + 1) + 1e-9) * width
  }

  if value.is_nan() { return :undefined }
  if value < @low { return :underflow }
  if value >= @high { return :overflow }

  // Multiplying first keeps whole numbers exact. Rounding can carry a value that's just under
  // `high` up to `count`, and the clamp keeps that in the last bin.
  :bin(((value - @low) * F64(@count) / (@high - @low)).to_int_clamped(0, @count - 1))
}

pub data Histogram { bins: List<Int>, underflow: Int = 0, overflow: Int = 0, undefined: Int = 0 }

pub spec fn Histogram.entries(self) -> Int { @bins.sum() + @underflow + @overflow + @undefined }

// Enters the values that are in these rows.
fn Histogram.fill(edit self, binning: Binning, values: [F64], rows: [Int]) {
  require @bins.size == binning.count

  claim @bins.size == old @bins.size
  claim @entries() == (old self).entries() + rows.size

  for row in rows {
    match binning.place(values[row]) {
      :underflow => @underflow += 1
      :bin(index) => @bins[index] += 1
      :overflow => @overflow += 1
      :undefined => @undefined += 1
    }
  }
}

fn Histogram.add(edit self, other: Histogram) {
  require other.bins.size == @bins.size

  claim @bins.size == old @bins.size
  claim @entries() == (old self).entries() + other.entries()

  add_each(edit @bins, other.bins)
  @underflow += other.underflow
  @overflow += other.overflow
  @undefined += other.undefined
}

// `survivors[n]` is how many events passed all of the first n conditions, so it starts with the
// number that were seen, and ends with the number that were selected.
pub type Tally {
  pub readonly binning: Binning,
  pub readonly survivors: List<Int>,
  pub readonly histogram: Histogram,

  // The number of each event that was counted, in order.
  pub readonly event_numbers: ProofOnly<List<Int>> = proof_only([]),
}
  claim @survivors.size >= 1 and @histogram.bins.size == @binning.count
  claim @survivors[0] == @event_numbers.size

  // The bins, underflow, overflow and undefined values add up to the selected entries.
  claim @histogram.entries() == @survivors[@survivors.size - 1]

  // No condition is survived by more events than the one before it.
  claim every n in 1..@survivors.size { @survivors[n] <= @survivors[n - 1] }

pub fn Tally.new(binning: Binning, condition_count: Size) -> Tally {
  claim result.event_numbers == []

  Tally {
    binning,
    survivors: List.filled(condition_count + 1, 0),
    histogram: Histogram { bins: List.filled(binning.count, 0) },
  }
}

pub fn Tally.seen(self) -> Int { @survivors[0] }

pub fn Tally.selected(self) -> Int { @survivors[@survivors.size - 1] }

// Counts a batch of events. `values` and each of the `conditions` have a row for each event, and an
// event survives a condition where that is 1.
pub fn Tally.count(edit self, batch: [Event], conditions: [[F64]], values: [F64]) {
  require conditions.size == @survivors.size - 1, values.size == batch.size

  claim @event_numbers == old @event_numbers + batch.map(event => event.number)

  var rows = List.filled_by(values.size, row => row), survivors: List<Int> = [values.size]
  for index, condition in conditions {
    invariant survivors[index] == rows.size
    invariant every n in 1..survivors.size { survivors[n] <= survivors[n - 1] }

    rows.retain(row => condition[row] == 1.0)
    survivors.push(rows.size)
  }

  add_each(edit @survivors, survivors)
  @histogram.fill(@binning, values, rows)
  @event_numbers = proof_only(@event_numbers + batch.map(event => event.number))
}

// Adds the counts of other events, for the same question.
pub fn Tally.add(edit self, other: Tally) {
  require other.survivors.size == @survivors.size, other.binning.count == @binning.count

  claim @event_numbers == old @event_numbers + other.event_numbers

  add_each(edit @survivors, other.survivors)
  @histogram.add(other.histogram)
  @event_numbers = proof_only(@event_numbers + other.event_numbers)
}

fn add_each(edit totals: [Int], more: [Int]) {
  require more.size == totals.size

  claim every i in 0..totals.size { totals[i] == (old totals)[i] + more[i] }
  claim totals.sum() == (old totals).sum() + more.sum()

  for i, count in more { totals[i] += count }
}
