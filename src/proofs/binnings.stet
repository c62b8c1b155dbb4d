// Why rounding keeps a histogram's edges evenly spaced, and on their own side of 0.
part of binnings

proof fn keeps_even_spacing(ends: Fractions, step: F64, steps: F64) {
  spec low = ends.low / ends.denominator
  spec high = ends.high / ends.denominator

  require ends.stand_for(low, high), 1.0 <= steps <= 1000.0, 0.0 <= step <= steps

  claim is_evenly_spaced(ends.between(step, steps), low, high, step, steps) by {
    cases ends.low >= 0.0
    cases ends.high >= 0.0
  }
}

// From -X to X, the two ends have the same weight in the middle, so even rounded they would cancel.
proof fn cancels_in_the_middle(ends: Fractions, index: Int, count: Int) {
  require ends.high.abs() <= max_numerator, 1.0 <= ends.denominator <= 1e18
  require 1 <= index < count <= max_bins

  claim if ends.low == -ends.high and 2 * index == count {
    ends.between(F64(index), F64(count)) == 0.0
  }

  spec step = F64(index)
  if ends.low == -ends.high and 2 * index == count {
    prove (-ends.high) * step == -(ends.high * step)
    prove ends.low * (F64(count) - step) == -(ends.high * step)
    prove ends.low * (F64(count) - step) + ends.high * step == 0.0
  }
}

// Rounding can't take any other edge across the middle of a range from -X to X.
proof fn keeps_to_its_side(binning: Binning, index: Int) {
  require binning.low == -binning.high, binning.high >= 1e-30, 0 <= index <= binning.count

  claim if 2 * index < binning.count { binning.edge(index) < 0.0 }
  claim if 2 * index > binning.count { binning.edge(index) > 0.0 }

  has_sign(binning.edge(index), binning.low, binning.high, F64(index), F64(binning.count))
}

proof fn has_sign(point: F64, low: F64, high: F64, step: F64, steps: F64) {
  require is_evenly_spaced(point, low, high, step, steps), low == -high, 1e-30 <= high <= 1e15
  require 1.0 <= steps <= 1000.0, 0.0 <= step <= steps

  claim if step <= steps / 2.0 - 0.25 { point < 0.0 }
  claim if step >= steps / 2.0 + 0.25 { point > 0.0 }

  spec share = step / steps
  spec offset = (high - low) * step / steps
  prove if share <= 0.4998 { low + offset <= -0.0002 * high }
  prove if share >= 0.5002 { low + offset >= 0.0002 * high }
}
