// A running mean. Its sum is exact, since a rounded one would depend on the order of the values,
// and so on where a call boarded and on how the others aboard cut up its lap.
must only panic explicitly

import math { ExactSum }

// `values` has those that were added to the sum, in order.
pub type Average {
  sum: ExactSum = ExactSum.new(),
  count: i128 = 0,
  pub readonly values: ProofOnly<List<F64>> = proof_only([]),
}
  claim @count == @values.size

pub fn Average.new() -> Average { Average {} }

pub fn Average.add_all(edit self, values: [F64]) {
  proved require @values.size + values.size <= i128.max_value()

  claim identical(@values, old @values + values)
  claim ExactSum.add_all.calls.size == 1
  claim before ExactSum.add_all(_, added) { identical(added, values) }

  @sum.add_all(values)
  @count += values.size
  @values = proof_only(@values + values)
}

pub fn Average.merge(edit self, other: Average) {
  proved require @values.size + other.values.size <= i128.max_value()

  claim identical(@values, old @values + other.values)
  claim ExactSum.merge.calls.size == 1
  claim before ExactSum.merge(_, added) { identical(added, other.sum) }

  @sum.merge(other.sum)
  @count += other.count
  @values = proof_only(@values + other.values)
}

pub fn Average.mean(self) -> F64? {
  claim (result is none) == (@values.size == 0)

  if @count == 0 { return none }
  count = F64(@count)
  estimate = @sum.value() / count

  // That rounded twice, which would give three values of 0.1 a mean of 0.10000000000000002.
  var left_over = copy @sum
  left_over.add_product(-estimate, count)
  estimate + left_over.value() / count
}
