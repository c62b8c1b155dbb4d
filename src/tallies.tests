import ./events
import ./helpers { query }

const undefined = F64.nan()
const tenths = Binning { count: 10, low: 0.0, high: 1.0 }

fn batch_of(size: Size) -> List<Event> {
  List.filled_by(size, number => events.generate(1, number))
}

// These tests give a tally its columns by hand, so only the query's bins and size matter.
fn tally_for(text: Str) -> Tally {
  asked = query(text)
  Tally.new(asked.binning, asked.conditions.size, proof_only(asked))
}

test "a bin has its lower edge and not its upper one" {
  expect tenths.place(0.0) == :bin(0)
  expect tenths.place(-0.0) == :bin(0)
  expect tenths.place(0.3) == :bin(3)
  expect tenths.place(1.0.nextafter(0.0)) == :bin(9)
  expect tenths.place(1.0) == :overflow
  expect tenths.place(-1e-300) == :underflow
  expect tenths.place(undefined) == :undefined
}

test "each whole number has its own bin, when the bins are one wide" {
  for count in [1, 3, 7, 49, 999, 1000] {
    binning = Binning { count, low: -5.0, high: F64(count - 5) }
    for index in 0..count { expect binning.place(F64(index - 5)) == :bin(index) }
  }
}

type Count = Int where 1 <= it <= max_bins
type Start = Int where -999_999_999 <= it <= 999_999_999
type Width = Int where 1 <= it <= 999_999_999
type Exponent = Int where -18 <= it <= 0

fn binning_for(range: Str) -> Binning { query("met bins {range}").binning }

// So a bin has the events that `where EDGE <= x < NEXT_EDGE` selects.
test "each edge, as it would be written, is the least value in its bin" (
  count: Count,
  start: Start,
  width: Width,
  exponent: Exponent,
) {
  binning = binning_for("{count} from {start}e{exponent} to {start + count * width}e{exponent}")
  for index in 1..count {
    edge = "{start + index * width}e{exponent}".to_float() else panic("not a number")
    expect binning.place(edge) == :bin(index)
    expect binning.place(edge.nextafter(-max_edge)) == :bin(index - 1)
  }
}

test "so is an edge that's a fraction, such as a third" (count: Count) {
  binning = binning_for("{count} from -1 to 1")
  for index in 1..count {
    edge = F64(2 * index - count) / F64(count)
    expect binning.place(edge) == :bin(index)
    expect binning.place(edge.nextafter(-1.0)) == :bin(index - 1)
  }
}

test "the widest and narrowest ranges have working bins" {
  widest = Binning { count: 1000, low: -max_edge, high: max_edge }
  expect widest.place(0.0) == :bin(500)
  expect widest.place(max_edge.nextafter(0.0)) == :bin(999)
  expect Binning { count: 1000, low: 0.0, high: 5e-324 }.place(0.0) == :bin(0)
}

test "conditions apply in order, and an undefined one isn't survived" {
  var tally = tally_for("met bins 2 from 0 to 2 where met > 0; met > 0")
  first = [0.0, undefined, 1.0, 1.0, 1.0, 1.0, 1.0]
  second = [1.0, 1.0, 0.0, 1.0, 1.0, 1.0, 1.0]
  tally.count(batch_of(7), [first[..], second[..]], [0.5, 0.5, 0.5, -1.0, 1.5, 2.0, undefined])
  expect tally.survivors == [7, 5, 4]
  expect tally.histogram == Histogram { bins: [0, 1], underflow: 1, overflow: 1, undefined: 1 }
}

test "two tallies add up to the tally of all their events" (first: List<F64>, second: List<F64>) {
  empty = tally_for("met bins 10 from 0 to 1 where met != 0")
  var whole = copy empty, sum = copy empty
  for values in [first, second] {
    passes = values.map(value => if value == 0.0 { 0.0 } else { 1.0 })
    var part = copy empty
    part.count(batch_of(values.size), [passes[..]], values)
    sum.add(part)
    whole.count(batch_of(values.size), [passes[..]], values)
  }

  expect sum.survivors == whole.survivors and sum.histogram == whole.histogram
}
