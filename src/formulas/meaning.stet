// What a graph means, for one event at a time. Evaluation is proved to agree with these spec
// functions, so they mustn't be merged with it.
part of formulas

// What a node means: its value for one event, worked out from its operands with nothing shared.
pub spec fn Graph.value(self, node: Int, event: Event) -> F64 {
  require 0 <= node < @size()

  @value_for(node, event, Focus {})
}

// The member that a value is for, if there's one for each. A couple has an outer one too.
pub data Focus { member: Member? = none, outer: Member? = none }

pub spec fn Graph.value_for(self, node: Int, event: Event, focus: Focus) -> F64 {
  require 0 <= node < @size()
  decreases node

  match @calculations.key_at(node) {
    :constant(bits) => F64.from_bits(bits)
    :input(input) => input.read_from(event)
    :unary(op, operand) => op.of(@value_for(operand, event, focus))
    :binary(op, left, right) =>
      op.of(@value_for(left, event, focus), @value_for(right, event, focus))
    :member(_, field) => focus.member?.read(field, event) else F64.nan()
    :spread(_, operand) => @value_for(operand, event, Focus { member: focus.outer })
    :spread_inner(_, operand) => @value_for(operand, event, Focus { member: focus.member })
    :reduce(reduction, groups, operand) => reduction.of(
      @members(groups, event)
        .map(member => @value_for(operand, event, Focus { member, outer: focus.member }))
    )
    :list(_) | :couples(_, _) => F64.nan()
  }
}

// What a list means: its members in one event, in order. For couples, these are the inner ones.
pub spec fn Graph.members(self, node: Int, event: Event) -> [Member] {
  require 0 <= node < @size()
  decreases node

  match @calculations.key_at(node) {
    :list(:kind(kind)) => members.first_of_kind(kind, event, event.particles.size)
    :list(:pairs(list)) => members.pairs_among(@members(list, event), event.particles.size)
    :list(:union(a, b)) => members.in_either(@members(a, event), @members(b, event))
    :list(:pick(source, condition, key)) => members.picked(
      @members(source, event),
      @members(source, event).map(member => @value_for(condition, event, Focus { member })),
      @members(source, event).map(member => @value_for(key, event, Focus { member })),
      event,
    )
    :couples(_, inner) => @members(inner, event)
    else => []
  }
}

// A pick has exactly those members of its source that meet its condition, each once.
pub proof fn picks_exactly(graph: Graph, node: Int, event: Event, member: Member) {
  require 0 <= node < graph.size()

  claim if graph.at(node) is :list(:pick(source, condition, _)) {
    graph.members(node, event).count_of(member) == Int(
      graph.members(source, event).has(member)
        and graph.value_for(condition, event, Focus { member }) == 1.0
    )
  }

  if graph.at(node) is :list(:pick(source, _, _)) {
    lists_once(graph, source, event, member)
    counts_picked(graph, node, event, member)
  }
}

// A source has each of the event's particles of its kind, or every two different particles of a
// list, or whatever is in either of two sources. None of them is there twice.
pub proof fn has_exact_sources(graph: Graph, node: Int, event: Event, member: Member) {
  require 0 <= node < graph.size()

  spec count = graph.members(node, event).count_of(member)
  claim if graph.at(node) is :list(:kind(kind)) {
    count == Int(member is :single(at) and event.particles.get(at)?.kind == kind)
  }

  claim if graph.at(node) is :list(:pairs(list)) {
    count == Int(
      member is :pair(a, b)
        and a < b
        and graph.members(list, event).has(:single(a))
        and graph.members(list, event).has(:single(b))
    )
  }

  claim if graph.at(node) is :list(:union(a, b)) {
    count == Int(graph.members(a, event).has(member) or graph.members(b, event).has(member))
  }

  lists_once(graph, node, event, member)
  if graph.at(node) is :list(:pairs(list)) and member is :pair(a, b) {
    lists_once(graph, list, event, :single(a))
    lists_once(graph, list, event, :single(b))
  }
}

// The two nodes have the same values and members for every event.
pub spec fn Graph.matches(self, node: Int, other: Graph, other_node: Int) -> Bool {
  0 <= node < @size() and 0 <= other_node < other.size() and every event: Event {
    @members(node, event) == other.members(other_node, event) and every focus: Focus {
      identical(@value_for(node, event, focus), other.value_for(other_node, event, focus))
    }
  }
}

// The node's value for each of a list's members in one event.
pub spec fn Graph.values_over(self, node: Int, list: Int, event: Event, outer: Member?) -> [F64] {
  require 0 <= node < @size(), 0 <= list < @size()

  @members(list, event).map(member => @value_for(node, event, Focus { member, outer }))
}

spec fn Reduction.of(self, values: [F64]) -> F64 {
  match self {
    :sum => Binary.add.joins(values)
    :any => Binary.either.joins(values)
    :at(rank) => if 0 <= rank < values.size { values[rank] } else { F64.nan() }
  }
}

// What this operator gives if it's written between 0 and each of the values in turn.
spec fn Binary.joins(self, values: [F64]) -> F64 {
  last = values.last() else return 0.0
  @of(@joins(values[..values.size - 1]), last)
}

spec fn Unary.of(self, x: F64) -> F64 {
  match self {
    :negate => -x
    :abs => x.abs()
    :sqrt => x.sqrt()
    :log => finite_or_undefined(x.ln())
    :exp => finite_or_undefined(x.exp())
    :sin => x.sin_full_range()
    :cos => x.cos_full_range()
    :asinh => x.asinh()
    :invert => 1.0 - x
  }
}

spec fn Binary.of(self, a: F64, b: F64) -> F64 {
  match self {
    :add => finite_or_undefined(a + b)
    :subtract => finite_or_undefined(a - b)
    :multiply => finite_or_undefined(a * b)
    :divide => finite_or_undefined(a / b)
    :min => min(a, b)
    :max => max(a, b)
    :atan2 => a.atan2(b)
    :less | :at_most | :equal if a.is_nan() or b.is_nan() => F64.nan()
    :less => if a < b { 1.0 } else { 0.0 }
    :at_most => if a <= b { 1.0 } else { 0.0 }
    :equal => if a == b { 1.0 } else { 0.0 }
    :both => if a == 0.0 or b == 0.0 { 0.0 } else { a * b }
    :either => if a == 1.0 or b == 1.0 { 1.0 } else { a + b }
  }
}

spec fn finite_or_undefined(x: F64) -> F64 {
  if x.is_finite() { x } else { F64.nan() }
}

// The column has the node's value for each of the events.
pub spec fn Graph.has_values(self, node: Int, events: [Event], column: [F64]) -> Bool {
  0 <= node < @size()
    and column.size == events.size
    and every row, event in events { identical(column[row], @value(node, event)) }
}

// The column has what the node means for these events, in the rows that the earlier columns give.
spec fn Graph.is_column(
  self,
  node: Int,
  events: [Event],
  columns: [Column],
  column: Column,
) -> Bool {
  0 <= node < @size() and match (@shapes[node], column) {
    (:per_event, :numbers(values)) => @has_values(node, events, values)
    (:per_member(list), :numbers(values)) =>
      columns.get(list) is some(:list(groups)) and @has_member_values(node, events, groups, values)
    (:per_couple(couples), :numbers(values)) => @shapes.get(couples) is some(:couples(a, b))
      and columns.get(a) is some(:list(outer))
      and columns.get(b) is some(:list(inner))
      and columns.get(couples) is some(:couples(groups))
      and @has_couple_values(node, events, outer, inner, groups, values)
    (:list(_), :list(groups)) => @has_members(node, events, groups)
    (:couples(a, b), :couples(groups)) => columns.get(a) is some(:list(outer))
      and columns.get(b) is some(:list(inner))
      and are_couples(groups, outer, inner)
    else => false
  }
}

// These are the columns of the graph's first nodes.
pub spec fn Graph.are_columns(self, events: [Event], columns: [Column]) -> Bool {
  every node, column in columns { @is_column(node, events, columns, column) }
}

spec fn Graph.has_members(self, node: Int, events: [Event], list: Groups<Member>) -> Bool {
  0 <= node < @size()
    and list.size() == events.size
    and every row, event in events { list.at(row) == @members(node, event) }
}

spec fn Graph.has_member_values(
  self,
  node: Int,
  events: [Event],
  list: Groups<Member>,
  values: [F64],
) -> Bool {
  0 <= node < @size()
    and list.size() == events.size
    and values.size == list.items.size
    and every row, member in list.items {
      identical(values[row], @value_for(node, events[list.grouping.owners[row]], Focus { member }))
    }
}

spec fn Graph.has_couple_values(
  self,
  node: Int,
  events: [Event],
  outer: Groups<Member>,
  inner: Groups<Member>,
  couples: Groups<Size>,
  values: [F64],
) -> Bool {
  0 <= node < @size()
    and outer.size() == events.size
    and couples.size() == outer.items.size
    and values.size == couples.items.size
    and every row, inner_row in couples.items {
      outer_row = couples.grouping.owners[row]
      inner_row < inner.items.size
        and identical(
          values[row],
          @value_for(node, events[outer.grouping.owners[outer_row]], Focus {
            member: inner.items[inner_row],
            outer: outer.items[outer_row],
          }),
        )
    }
}
