// A histogram's bins: where their edges are, and which one a value goes in.
must only panic explicitly

part proofs/binnings

pub const max_bins = 1000
pub const max_edge = 1e15  // This keeps the arithmetic on a bin's edges finite.

// Within these limits, an edge's numerator and denominator are whole numbers that a float holds.
const max_numerator = 4e12
const powers_of_ten: List<F64> = List.filled_by(19, n => F64(10.pow(n)))

// The ends of a range as whole numbers over a power of ten, such as -25 and 44 over 10.
data Fractions { low: F64, high: F64, denominator: F64 }

spec fn Fractions.stand_for(self, low: F64, high: F64) -> Bool {
  1.0 <= @denominator <= 1e18
    and @low.abs() <= max_numerator
    and @high.abs() <= max_numerator
    and identical(@low / @denominator, low)
    and identical(@high / @denominator, high)
    and if low == -high { @low == -@high }
}

// Returns the point that's `step` of `steps` along the range. Only the division rounds.
fn Fractions.between(self, step: F64, steps: F64) -> F64 {
  (@low * (steps - step) + @high * step) / (@denominator * steps)
}

// Returns none if the ends have too many digits.
fn as_fractions(low: F64, high: F64) -> Fractions? {
  require low < high

  claim if result is some(ends) { ends.stand_for(low, high) }

  for denominator in powers_of_ten {
    // Negating `low` before it's rounded changes nothing, but shows that opposite ends stay
    // opposite.
    (first, last) = (-(-low * denominator).round(), (high * denominator).round())
    if first.abs() <= max_numerator
        and last.abs() <= max_numerator
        and (first / denominator).bits() == low.bits()
        and (last / denominator).bits() == high.bits() {
      return Fractions { low: first, high: last, denominator }
    }
  }

  none
}

// Equal bins from `low` up to `high`. A bin has its lower edge, and not its upper one.
pub type Binning {
  pub readonly count: Int,
  pub readonly low: F64,
  pub readonly high: F64,
  fractions: Fractions?,
} where 1 <= count <= max_bins and -max_edge <= low < high <= max_edge
  claim if @fractions is some(ends) { ends.stand_for(@low, @high) }

pub fn Binning.new(count: Int, low: F64, high: F64) -> Binning {
  require 1 <= count <= max_bins, -max_edge <= low < high <= max_edge

  claim result.count == count and result.low == low and result.high == high

  Binning { count, low, high, fractions: as_fractions(low, high) }
}

// The point is `step` of `steps` along the range, to within rounding.
spec fn is_evenly_spaced(point: F64, low: F64, high: F64, step: F64, steps: F64) -> Bool {
  (point - (low + (high - low) * step / steps)).abs() <= 1e-14 * (low.abs() + high.abs()) + 1e-40
}

// Returns where this bin starts. Working in fractions makes an edge at 0.3 the very number that 0.3
// is in a formula.
fn Binning.edge(self, index: Int) -> F64 {
  require 0 <= index <= @count

  claim is_evenly_spaced(result, @low, @high, F64(index), F64(@count))
  claim if @low == -@high and 2 * index == @count { result == 0.0 }

  if index == 0 { return @low }
  if index == @count { return @high }
  ends = @fractions else return @rounded_edge(index)
  proof keeps_even_spacing(ends, F64(index), F64(@count))
  proof cancels_in_the_middle(ends, index, @count)
  ends.between(F64(index), F64(@count))
}

// Returns an inner edge of a range that has too many digits for fractions. Only here could the
// middle edge from -X to X miss 0. Testing for it in `edge` made a lap for 100 light calls 9%
// slower.
fn Binning.rounded_edge(self, index: Int) -> F64 {
  require 0 < index < @count

  if 2 * index == @count and @low == -@high { return 0.0 }
  @low + (@high - @low) * F64(index) / F64(@count)
}

pub type Place = underflow | bin(Int) | overflow | undefined

pub fn Binning.place(self, value: F64) -> Place {
  claim never panics
  claim terminates
  claim (result is :undefined) == value.is_nan()
  claim (result is :underflow) == (value < @low)
  claim (result is :overflow) == (value >= @high)

  // Bins can be narrower than the gap between two floats, and then several have the same edge.
  claim if result is :bin(index) {
    0 <= index < @count and (value == @edge(index) or @edge(index) < value < @edge(index + 1))
  }

  // From -X to X, the lower half of an even number of bins has just the negative values.
  claim if @low == -@high and @count % 2 == 0 and @high >= 1e-30 and result is :bin(index) {
    (2 * index < @count) == (value < 0.0)
  }

  if value.is_nan() { return :undefined }
  if value < @low { return :underflow }
  if value >= @high { return :overflow }

  // This is right unless the value is within rounding of an edge.
  guess = ((value - @low) * F64(@count) / (@high - @low)).to_int_clamped(0, @count - 1)
  start = @edge(guess)
  proof if @low == -@high and @high >= 1e-30 {
    keeps_to_its_side(self, guess)
    keeps_to_its_side(self, guess + 1)
  }

  if value == start or start < value < @edge(guess + 1) { return :bin(guess) }

  var below = 0, above = @count
  while above - below > 1 {
    invariant 0 <= below < above <= @count and @edge(below) <= value < @edge(above)

    middle = (below + above) / 2
    if value < @edge(middle) { above = middle } else { below = middle }
  }

  proof if @low == -@high and @high >= 1e-30 {
    keeps_to_its_side(self, below)
    keeps_to_its_side(self, above)
  }

  :bin(below)
}
