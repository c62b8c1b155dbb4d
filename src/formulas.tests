import ./events

const undefined = F64.nan()

fn Graph.constant(edit self, value: F64) -> Node { @add(:constant(value.bits())) }

fn calculate(op: Binary, a: F64, b: F64) -> F64 { op.apply([a], [b])[0] }

test "a calculation that's already there isn't added again, in either order" {
  var graph = Graph.new()
  a = graph.add(:input(:missing_x))
  b = graph.add(:input(:missing_y))
  expect graph.add(:binary(:add, a, b)) == graph.add(:binary(:add, b, a))
  expect graph.add(:binary(:subtract, a, b)) != graph.add(:binary(:subtract, b, a))
  expect graph.size() == 5
}

test "an included graph shares what it can, and keeps its values" {
  var shared = Graph.new(), other = Graph.new()
  _ = shared.add(:binary(:multiply, shared.add(:input(:number)), shared.constant(2.0)))
  doubled = other.add(:binary(:multiply, other.constant(2.0), other.add(:input(:number))))
  negated = other.add(:unary(:negate, doubled))

  nodes = shared.include(other)
  expect shared.size() == 4
  columns = shared.evaluate([events.generate(1, 3), events.generate(1, 4)])
  expect columns[nodes[negated]].values() == [-6.0, -8.0]
}

test "a commutative operator gives the same bits in either order" {
  op = each(Binary.all.filter(op => op.is_commutative))
  values = [0.0, -0.0, 1.0, -2.5, 1e308, undefined]
  for a in values {
    for b in values {
      (one, other) = (calculate(op, a, b), calculate(op, b, a))
      expect one.bits() == other.bits() or (one.is_nan() and other.is_nan())
    }
  }
}

test "an undefined operand makes the result undefined, unless the other settles it" {
  op = each(Binary.all)
  other = each(0.0, 1.0)
  is_settled = (op is :both and other == 0.0) or (op is :either and other == 1.0)
  for value in [calculate(op, undefined, other), calculate(op, other, undefined)] {
    expect if is_settled { value == other } else { value.is_nan() }
  }

  expect each(Unary.all).apply([undefined])[0].is_nan()
}

test "a result that isn't a finite number is undefined" {
  expect calculate(:divide, 1.0, 0.0).is_nan()
  expect calculate(:multiply, 1e308, 10.0).is_nan()
  expect Unary.sqrt.apply([-1.0])[0].is_nan()
  expect Unary.log.apply([0.0])[0].is_nan()
  expect Unary.exp.apply([1000.0])[0].is_nan()
}
