import big { Integer }

fn average_of(values: [F64]) -> Average {
  var average = Average.new()
  average.add_all(values)
  average
}

// Only values that a histogram's bins can hold are ever averaged.
fn within_edges(values: [F64]) -> List<F64> { values.filter(value => value.abs() <= 1e15) }

// Every float is a whole number of 2^-1074, so this plain model rounds only once, at the end.
fn nearest_mean(values: [F64]) -> F64? {
  var sum = Integer.from_int(0)
  for value in values {
    (fraction, exponent) = value.frexp()
    digits = Integer.from_float(fraction.ldexp(53)) else panic("it isn't finite")
    sum = sum.add(digits.shl(exponent + 1074))
  }

  sum.divide_to_float(Integer.from_int(values.size).shl(1074 + 53))
}

expect Average.new().mean() is none
expect average_of([1.0, 2.0, 6.0]).mean() == 3.0

test "a small value isn't lost beside large ones that cancel" {
  expect average_of([1e15, 3e-300, -1e15]).mean() == 1e-300
}

test "equal values have exactly that mean, however many there are" {
  value = each(0.1, -0.7, 0.000511, 0.10566, 1e15.nextafter(0.0), 1e-310, 5e-324)
  var average = Average.new()
  for _ in 0..300 {
    average.add_all([value])
    expect average.mean() == value
  }

  for _ in 0..40 {
    average.merge(copy average)
    expect average.mean() == value
  }
}

test "a mean that's too small for a float is the nearest one" {
  expect average_of([5e-324, 5e-324, 0.0]).mean() == 5e-324
  expect average_of([5e-324, 0.0, 0.0]).mean() == 0.0
}

// The exact mean may be a hair from halfway between two floats, and then either will do.
test "a mean is within one float of the exact one, and never outside its values" (
  drawn: List<F64>,
) {
  scale = each(1.0, 1e-300)
  values = within_edges(drawn).map(value => value * scale)
  expect (average_of(values).mean() is none) == values.is_empty()
  if average_of(values).mean() is some(mean) and nearest_mean(values) is some(nearest) {
    expect mean.nextafter(nearest) == nearest
    expect values.any(value => value <= mean) and values.any(value => value >= mean)
  }
}

test "so is one that's a hair from halfway" {
  values = [6.473686873809315e-78, 0.0, 85.70715164678835, 136.83334575929862]
  nearest = nearest_mean(values) else panic("there are values")
  expect average_of(values).mean()?.nextafter(nearest) == nearest
}

test "a mean doesn't depend on its values' order, or on how they're split up" (
  drawn: List<List<F64>>,
) {
  pieces = drawn.map(piece => within_edges(piece))
  var merged = Average.new()
  for _, piece in reverse pieces { merged.merge(average_of(piece)) }

  expect merged.mean() == average_of(pieces.flatten()).mean()
}
