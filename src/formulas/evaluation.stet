// Evaluates a graph for a batch of events, one column at a time.
part of formulas

// Returns a column for each node.
pub fn Graph.evaluate(self, events: [Event]) -> List<Column> {
  claim result.size == @size() and @are_columns(events, result)
  claim Calculation.column.calls.size == @size()

  var columns = List<Column>()
  for node in 0..@size() {
    invariant columns.size == node and @are_columns(events, columns)

    columns.push(@at(node).column(events, columns, proof_only(self)))
  }

  columns
}

// `columns` are those of the graph's earlier nodes.
fn Calculation.column(self, events: [Event], columns: [Column], graph: ProofOnly<Graph>) -> Column {
  proved require columns.size < graph.size() and self == graph.at(columns.size)
  proved require graph.are_columns(events, columns)

  claim graph.is_column(columns.size, events, columns, result)

  match self {
    :constant(bits) => :numbers(List.filled(events.size, F64.from_bits(bits)))
    :input(input) => :numbers(events.map(event => input.read_from(event)))
    :unary(op, operand) => :numbers(op.apply(columns[operand].values()))
    :binary(op, left, right) => :numbers(op.apply(columns[left].values(), columns[right].values()))
    :list(listing) => :list(listing.groups(events, columns, graph))
    :member(list, field) => :numbers(read_each(columns[list].members(), field, events))
    :couples(outer, inner) => :couples(couple(columns[outer].members(), columns[inner].members()))
    :spread(groups, operand) => {
      proof has_couples(graph, events, columns, groups)
      :numbers(gather(columns[operand].values(), columns[groups].grouping().owners))
    }
    :spread_inner(couples, operand) => {
      proof has_couples(graph, events, columns, couples)
      :numbers(gather(columns[operand].values(), columns[couples].inner_rows().items))
    }
    :reduce(reduction, groups, operand) => {
      values = reduction.of_each(columns[operand].values(), columns[groups].grouping().spans)
      proof reduces(graph, events, columns, values)
      :numbers(values)
    }
  }
}

fn Listing.groups(
  self,
  events: [Event],
  columns: [Column],
  graph: ProofOnly<Graph>,
) -> Groups<Member> {
  proved require columns.size < graph.size() and graph.at(columns.size) == :list(self)
  proved require graph.are_columns(events, columns)

  claim graph.has_members(columns.size, events, result)

  var groups = Groups<Member>()
  for row in 0..events.size {
    invariant groups.size() == row

    groups.push(@members(events, row, columns, graph))
  }

  groups
}

fn Listing.members(
  self,
  events: [Event],
  row: Size,
  columns: [Column],
  graph: ProofOnly<Graph>,
) -> List<Member> {
  proved require columns.size < graph.size() and graph.at(columns.size) == :list(self)
  proved require graph.are_columns(events, columns) and row < events.size

  claim result == graph.members(columns.size, events[row])

  event = events[row]
  match self {
    :kind(kind) => members.of_kind(kind, event)
    :pairs(list) => members.pairs(columns[list].members().at(row), event)
    :union(a, b) => members.union(columns[a].members().at(row), columns[b].members().at(row))
    :pick(source, condition, key) => {
      list = columns[source].members()
      span = list.grouping.spans[row]
      proof has_values_over(
        graph,
        condition,
        source,
        events,
        list,
        columns[condition].values(),
        row,
      )
      proof has_values_over(graph, key, source, events, list, columns[key].values(), row)
      conditions = columns[condition].values()[span.from..span.to]
      members.pick(list.at(row), conditions, columns[key].values()[span.from..span.to], event)
    }
  }
}

fn read_each(list: Groups<Member>, field: Field, events: [Event]) -> List<F64> {
  List.filled_by(
    list.items.size,
    row => list.items[row].read(field, events[list.grouping.owners[row]]),
  )
}

fn gather(values: [F64], rows: [Size]) -> List<F64> { rows.map(row => values[row]) }

fn Reduction.of_each(self, values: [F64], spans: [Span]) -> List<F64> {
  proved require every span in spans { span.to <= values.size }

  claim result.size == spans.size
  claim every i, span in spans { identical(result[i], @of(values[span.from..span.to])) }

  spans.map(span => @apply(values[span.from..span.to]))
}

fn Reduction.apply(self, values: [F64]) -> F64 {
  claim identical(result, @of(values))

  var total = 0.0
  match self {
    :sum => for value in values { total = if_finite(total + value) }
    :any => for value in values { total = either(total, value) }
    :at(rank) => return values.get(rank) else F64.nan()
  }

  total
}

fn Input.read_from(self, event: Event) -> F64 {
  match self {
    :number => F64(event.number)
    :missing_x => event.missing_x
    :missing_y => event.missing_y
    :count(kind) => F64(event.particles.count(particle => particle.kind == kind))
    :mass(slot) => event.particle(slot.kind, slot.rank)?.kind.mass else F64.nan()
    :component(slot, component) =>
      component.of(event.particle(slot.kind, slot.rank) else return F64.nan())
  }
}

// The operator is chosen outside the loop, so that each loop is simple enough to be vectorized.
simd fn Unary.apply(self, values: [F64]) -> List<F64> {
  claim result.size == values.size
  claim every row, value in result { identical(value, @of(values[row])) }

  match self {
    :negate => values.map(x => -x)
    :abs => values.map(x => x.abs())
    :sqrt => values.map(x => x.sqrt())
    :log => values.map(x => if_finite(x.ln()))
    :exp => values.map(x => if_finite(x.exp()))
    :sin => values.map(x => x.sin_full_range())
    :cos => values.map(x => x.cos_full_range())
    :asinh => values.map(x => x.asinh())
    :invert => values.map(x => 1.0 - x)
  }
}

simd fn Binary.apply(self, left: [F64], right: [F64]) -> List<F64> {
  require left.size == right.size

  claim result.size == left.size
  claim every row, value in result { identical(value, @of(left[row], right[row])) }

  match self {
    :add => pairwise(left, right, (a, b) => if_finite(a + b))
    :subtract => pairwise(left, right, (a, b) => if_finite(a - b))
    :multiply => pairwise(left, right, (a, b) => if_finite(a * b))
    :divide => pairwise(left, right, (a, b) => if_finite(a / b))
    :min => pairwise(left, right, (a, b) => min(a, b))
    :max => pairwise(left, right, (a, b) => max(a, b))
    :atan2 => pairwise(left, right, (a, b) => a.atan2(b))
    :less => pairwise(left, right, (a, b) => if_defined(a, b, truth(a < b)))
    :at_most => pairwise(left, right, (a, b) => if_defined(a, b, truth(a <= b)))
    :equal => pairwise(left, right, (a, b) => if_defined(a, b, truth(a == b)))

    // One false side settles `and`, and one true side settles `or`, even if the other is undefined.
    :both => pairwise(left, right, (a, b) => if (a == 0.0) | (b == 0.0) { 0.0 } else { a * b })
    :either => pairwise(left, right, (a, b) => either(a, b))
  }
}

inline fn pairwise(left: [F64], right: [F64], f: fn(F64, F64) -> F64) -> List<F64> {
  require left.size == right.size

  List.filled_by(left.size, row => f(left[row], right[row]))
}

fn either(a: F64, b: F64) -> F64 {
  if (a == 1.0) | (b == 1.0) { 1.0 } else { a + b }
}

fn if_finite(x: F64) -> F64 {
  if x.is_finite() { x } else { F64.nan() }
}

fn if_defined(a: F64, b: F64, x: F64) -> F64 {
  if a.is_nan() | b.is_nan() { F64.nan() } else { x }
}

fn truth(holds: Bool) -> F64 {
  if holds { 1.0 } else { 0.0 }
}
