import ./helpers { query }

const undefined = F64.nan()
const tenths = Binning.new(10, 0.0, 1.0)

test "a bin has its lower edge and not its upper one" {
  expect tenths.place(0.0) == :bin(0)
  expect tenths.place(-0.0) == :bin(0)
  expect tenths.place(0.3) == :bin(3)
  expect tenths.place(1.0.nextafter(0.0)) == :bin(9)
  expect tenths.place(1.0) == :overflow
  expect tenths.place(-1e-300) == :underflow
  expect tenths.place(undefined) == :undefined
}

test "each whole number has its own bin, when the bins are one wide" {
  for count in [1, 3, 7, 49, 999, 1000] {
    binning = Binning.new(count, -5.0, F64(count - 5))
    for index in 0..count { expect binning.place(F64(index - 5)) == :bin(index) }
  }
}

type Count = Int where 1 <= it <= max_bins
type Start = Int where -999_999_999 <= it <= 999_999_999
type Width = Int where 1 <= it <= 999_999_999
type Exponent = Int where -18 <= it <= 0

fn binning_for(range: Str) -> Binning { query("met bins {range}").binning }

// So a bin has the events that `where EDGE <= x < NEXT_EDGE` selects.
test "each edge, as it would be written, is the least value in its bin" (
  count: Count,
  start: Start,
  width: Width,
  exponent: Exponent,
) {
  binning = binning_for("{count} from {start}e{exponent} to {start + count * width}e{exponent}")
  for index in 1..count {
    edge = "{start + index * width}e{exponent}".to_float() else panic("not a number")
    expect binning.place(edge) == :bin(index)
    expect binning.place(edge.nextafter(-max_edge)) == :bin(index - 1)
  }
}

test "so is an edge that's a fraction, such as a third" (count: Count) {
  binning = binning_for("{count} from -1 to 1")
  for index in 1..count {
    edge = F64(2 * index - count) / F64(count)
    expect binning.place(edge) == :bin(index)
    expect binning.place(edge.nextafter(-1.0)) == :bin(index - 1)
  }
}

test "0 is the middle edge from -pi to pi, and from minus a third to a third" {
  end = each("3.141592653589793", "0.3333333333333333")
  for half in 1..=500 {
    binning = binning_for("{2 * half} from -{end} to {end}")
    expect binning.place(0.0) == :bin(half)
    expect binning.place(-1e-300) == :bin(half - 1)
  }
}

type Half = Int where 1 <= it <= max_bins / 2

// Returns one of the positive floats up to `limit`, whose sizes and digits are all as likely.
fn float_up_to(limit: F64, draw: u64) -> F64 { F64.from_bits(1 + draw % limit.bits()) }

test "from -X to X, the lower half of the bins has just the negative values" (
  half: Half,
  end_draw: u64,
  value_draw: u64,
) {
  // The second has few enough digits for its edges to be worked out in fractions.
  end = each(float_up_to(max_edge, end_draw), F64(1 + end_draw % 4_000_000_000_000) / 1000.0)
  binning = Binning.new(2 * half, -end, end)
  expect binning.place(0.0) == :bin(half) and binning.place(-0.0) == :bin(half)
  for size in [5e-324, float_up_to(end, value_draw)] {
    expect binning.place(-size) is :bin(index) and index < half
    expect size == end or (binning.place(size) is :bin(index) and index >= half)
  }
}

test "the widest and narrowest ranges have working bins" {
  widest = Binning.new(1000, -max_edge, max_edge)
  expect widest.place(0.0) == :bin(500)
  expect widest.place(max_edge.nextafter(0.0)) == :bin(999)
  expect Binning.new(1000, 0.0, 5e-324).place(0.0) == :bin(0)
}

test "a range with too many digits for fractions keeps its whole numbers apart" {
  low = each(123_456_789_012_345.0, -max_edge)
  binning = Binning.new(1000, low, low + 1000.0)
  for index in 0..1000 { expect binning.place(low + F64(index)) == :bin(index) }
}

test "a greater value is never in an earlier bin, however narrow the bins" (
  count: Count,
  gaps: u8,
) {
  low = each(0.0, -0.3, 1e-300, 1234.5678, 1e14)
  var values: List<F64> = [low]
  for index in 0..=Int(gaps) { values.push(values[index].nextafter(max_edge)) }

  binning = Binning.new(count, low, values.pop() else panic("there are at least two"))
  indexes = values.map(value => if binning.place(value) is :bin(index) { index } else { -1 })
  expect indexes[0] == 0 and indexes.is_sorted()
}
