// A graph of calculations on an event, in which each appears once however many formulas use it.
//
// A calculation gives a list of members, such as the event's jets, or a value, which may be one for
// each of a list's members. Every value is a float. A truth is 1 or 0, and NaN stands for an
// undefined value of either sort.
must only panic explicitly

part proofs/columns, proofs/formulas

import fnv
import ./columns { Column, Groups, Span, are_couples, couple }
import ./events { Event, Kind }
import ./members { Component, Field, Member }

// The position of a calculation in its Graph.
pub type Node = Size

// One particle of an event, such as its second muon, whose rank is 1.
pub data Slot { kind: Kind, rank: Int }

pub type Input =
  | number
  | missing_x
  | missing_y
  | count(Kind)
  | mass(Slot)
  | component(Slot, Component)

pub type Unary = negate | abs | sqrt | log | exp | sin | cos | asinh | invert

pub table Binary | is_commutative: Bool {
  add            | true
  subtract       | false
  multiply       | true
  divide         | false
  min            | true
  max            | true
  atan2          | false
  less           | false
  at_most        | false
  equal          | true
  both           | true
  either         | true
}

// Where a list's members come from. A pick's condition and key have a value for each of its
// source's members.
pub type Listing =
  | kind(Kind)
  | pairs(Node)
  | union(Node, Node)
  | pick(source: Node, condition: Node, key: Node)

// Makes one value of those of all a list's members. `at` takes the value of just one of them.
pub type Reduction = sum | any | at(rank: Int)

// `couples` puts each member of one list with each of another's, for a `sum` or an `any` that's
// itself worked out for each member. So a list groups its members by event, and couples are grouped
// by their outer member. For either, `spread` repeats a group's value for each of its rows, and
// `reduce` makes a value for the group from theirs. `spread_inner` gives a couple the value of its
// inner member.
pub type Calculation =
  | constant(bits: u64)
  | input(Input)
  | unary(Unary, Node)
  | binary(Binary, Node, Node)
  | list(Listing)
  | couples(outer: Node, inner: Node)
  | member(list: Node, Field)
  | spread(groups: Node, operand: Node)
  | spread_inner(couples: Node, operand: Node)
  | reduce(Reduction, groups: Node, operand: Node)

// What a calculation gives for an event.
pub type Shape =
  | per_event
  | per_member(list: Node)
  | per_couple(couples: Node)
  | list(has_pairs: Bool)
  | couples(outer: Node, inner: Node)

pub type Graph {
  pub readonly calculations: Set<Calculation> = Set(),
  pub readonly shapes: List<Shape> = [],
}
  // A calculation comes after those that it uses, so one pass in order evaluates them all.
  claim every node in 0..@calculations.size { @calculations.key_at(node).uses_only_first(node) }

  // Its operands have the shapes that it needs.
  claim @shapes.size == @calculations.size
  claim every node, shape in @shapes { @calculations.key_at(node).shape(@shapes) == shape }
  claim every node, shape in @shapes { shape.uses_only_first(node) }

pub fn Graph.new() -> Graph { Graph {} }

pub fn Graph.size(self) -> Size { @calculations.size }

pub fn Graph.has_pairs(self, list: Node) -> Bool {
  require list < @shapes.size

  @shapes[list] is :list(true)
}

fn Graph.at(self, node: Node) -> Calculation {
  require node < @size()

  @calculations.key_at(node)
}

// Returns the node for a calculation, and adds one only if the graph doesn't have it yet.
pub fn Graph.add(edit self, calculation: Calculation) -> Node {
  require calculation.fits(@shapes)

  claim result < @size() and @at(result) == calculation.in_standard_order()
  claim @size()
    == (old self).size() + Int(not (old @calculations).has(calculation.in_standard_order()))
  claim every node in 0..(old self).size() { @at(node) == (old self).at(node) }
  claim (old @shapes).is_prefix_of(@shapes) and @shapes[result] == calculation.shape(old @shapes)

  wanted = calculation.in_standard_order()
  if @calculations.position(wanted) is some(node) { return node }
  @shapes.push(wanted.shape(@shapes) else panic("the order of operands changed a shape"))
  @calculations.add(wanted)
  @calculations.size - 1
}

// Returns a number for each node that depends on what it calculates, and not on where it is in the
// graph. Nodes that are put in this order are combined in the same way by every call.
pub fn Graph.fingerprints(self) -> List<Size> {
  var prints = List<Size>()
  for node in 0..@size() {
    prints.push(Int(fnv.hash_64("{@at(node).moved_to(prints).in_standard_order()}") >> 8))
  }

  prints
}

// Adds another graph's calculations, and returns the node here for each of its nodes.
pub fn Graph.include(edit self, other: Graph) -> List<Node> {
  // Sharing changes nobody's formula: each node here does the same thing to the same operands.
  claim result.size == other.size() and @size() >= (old self).size()
  claim every node in 0..(old self).size() { @at(node) == (old self).at(node) }
  claim every node, moved in result {
    moved < @size() and @at(moved) == other.at(node).moved_to(result).in_standard_order()
  }

  claim (old @shapes).is_prefix_of(@shapes)
  claim every node, moved in result { @shapes[moved] == other.shapes[node].moved_to(result) }

  // So every value is what it was, for any event.
  claim every node in 0..(old self).size() { @matches(node, old self, node) } by {
    keeps_values(old self, self, node)
  }

  claim every node, moved in result { @matches(moved, other, node) } by {
    copies_values(other, self, result, node)
  }

  var nodes = List<Node>()
  for next in 0..other.size() {
    invariant nodes.size == next and @size() >= (old self).size()
    invariant every node, moved in nodes {
      moved < @size() and @at(moved) == other.at(node).moved_to(nodes).in_standard_order()
    }

    proof keeps_shape(other.at(next), other.shapes, nodes, @shapes)
    nodes.push(@add(other.at(next).moved_to(nodes)))
  }

  nodes
}

// Returns a column for each node.
pub fn Graph.evaluate(self, events: [Event]) -> List<Column> {
  claim result.size == @size() and @are_columns(events, result)
  claim Calculation.column.calls.size == @size()

  var columns = List<Column>()
  for node in 0..@size() {
    invariant columns.size == node and @are_columns(events, columns)

    columns.push(@at(node).column(events, columns, proof_only(self)))
  }

  columns
}

fn Calculation.uses_only_first(self, count: Size) -> Bool {
  match self {
    :constant(_) | :input(_) | :list(:kind(_)) => true
    :unary(_, a) | :member(a, _) | :list(:pairs(a)) => a < count
    :list(:union(a, b)) => a < count and b < count
    :list(:pick(a, b, c)) => a < count and b < count and c < count
    :binary(_, a, b) | :couples(a, b) | :spread(a, b) | :spread_inner(a, b) | :reduce(_, a, b) =>
      a < count and b < count
  }
}

fn Calculation.fits(self, shapes: [Shape]) -> Bool {
  @uses_only_first(shapes.size) and @shape(shapes) is not none
}

// Returns none if an operand has the wrong shape.
fn Calculation.shape(self, shapes: [Shape]) -> Shape? {
  require @uses_only_first(shapes.size)

  match self {
    :constant(_) | :input(_) => :per_event
    :unary(_, a) if shapes[a].is_value() => shapes[a]
    :binary(_, a, b) if shapes[a].is_value() and shapes[a] == shapes[b] => shapes[a]
    :list(:kind(_)) => :list(false)
    :list(:pairs(a)) if shapes[a] is :list(false) => :list(true)
    :list(:union(a, b)) if shapes[a] is :list(first) and shapes[b] is :list(second) =>
      :list(first or second)
    :list(:pick(source, condition, key))
      if shapes[source] is :list(_)
        and shapes[condition] == :per_member(source)
        and shapes[key] == :per_member(source) => shapes[source]
    :member(list, _) if shapes[list] is :list(_) => :per_member(list)
    :couples(outer, inner) if shapes[outer] is :list(_) and shapes[inner] is :list(_) =>
      :couples(outer, inner)
    :spread(groups, a) => match shapes[groups] {
      :list(_) if shapes[a] is :per_event => :per_member(groups)
      :couples(outer, _) if shapes[a] == :per_member(outer) => :per_couple(groups)
      else => none
    }
    :spread_inner(couples, a) => match shapes[couples] {
      :couples(_, inner) if shapes[a] == :per_member(inner) => :per_couple(couples)
      else => none
    }
    :reduce(_, groups, a) => match shapes[groups] {
      :list(_) if shapes[a] == :per_member(groups) => :per_event
      :couples(outer, _) if shapes[a] == :per_couple(groups) => :per_member(outer)
      else => none
    }
    else => none
  }
}

spec fn Shape.uses_only_first(self, count: Int) -> Bool {
  match self {
    :per_event | :list(_) => true
    :per_member(groups) | :per_couple(groups) => groups < count
    :couples(outer, inner) => outer < count and inner < count
  }
}

pub spec fn Shape.moved_to(self, nodes: [Node]) -> Shape {
  require @uses_only_first(nodes.size)

  match self {
    :per_event | :list(_) => self
    :per_member(list) => :per_member(nodes[list])
    :per_couple(couples) => :per_couple(nodes[couples])
    :couples(outer, inner) => :couples(nodes[outer], nodes[inner])
  }
}

fn Shape.is_value(self) -> Bool { self is :per_event | :per_member(_) | :per_couple(_) }

// Makes `a + b` and `b + a` the same calculation.
fn Calculation.in_standard_order(self) -> Calculation {
  claim result == self
    or (self is :binary(op, a, b) and op.is_commutative and result == :binary(op, b, a))

  match self {
    :binary(op, left, right) if op.is_commutative and right < left => :binary(op, right, left)
    else => self
  }
}

fn Calculation.moved_to(self, nodes: [Node]) -> Calculation {
  require @uses_only_first(nodes.size)

  claim if self is :constant(_) | :input(_) { result == self }
  claim if self is :unary(op, a) { result == :unary(op, nodes[a]) }
  claim if self is :binary(op, a, b) { result == :binary(op, nodes[a], nodes[b]) }

  match self {
    :constant(_) | :input(_) | :list(:kind(_)) => self
    :unary(op, operand) => :unary(op, nodes[operand])
    :binary(op, left, right) => :binary(op, nodes[left], nodes[right])
    :list(:pairs(a)) => :list(:pairs(nodes[a]))
    :list(:union(a, b)) => :list(:union(nodes[a], nodes[b]))
    :list(:pick(source, condition, key)) =>
      :list(:pick(nodes[source], nodes[condition], nodes[key]))
    :member(list, field) => :member(nodes[list], field)
    :couples(outer, inner) => :couples(nodes[outer], nodes[inner])
    :spread(groups, operand) => :spread(nodes[groups], nodes[operand])
    :spread_inner(couples, operand) => :spread_inner(nodes[couples], nodes[operand])
    :reduce(reduction, groups, operand) => :reduce(reduction, nodes[groups], nodes[operand])
  }
}

// `columns` are those of the graph's earlier nodes.
fn Calculation.column(self, events: [Event], columns: [Column], graph: ProofOnly<Graph>) -> Column {
  proved require columns.size < graph.size() and self == graph.at(columns.size)
  proved require graph.are_columns(events, columns)

  claim graph.is_column(columns.size, events, columns, result)

  match self {
    :constant(bits) => :numbers(List.filled(events.size, F64.from_bits(bits)))
    :input(input) => :numbers(events.map(event => input.read_from(event)))
    :unary(op, operand) => :numbers(op.apply(columns[operand].values()))
    :binary(op, left, right) => :numbers(op.apply(columns[left].values(), columns[right].values()))
    :list(listing) => :list(listing.groups(events, columns, graph))
    :member(list, field) => :numbers(read_each(columns[list].members(), field, events))
    :couples(outer, inner) => :couples(couple(columns[outer].members(), columns[inner].members()))
    :spread(groups, operand) => {
      proof has_couples(graph, events, columns, groups)
      :numbers(gather(columns[operand].values(), columns[groups].grouping().owners))
    }
    :spread_inner(couples, operand) => {
      proof has_couples(graph, events, columns, couples)
      :numbers(gather(columns[operand].values(), columns[couples].inner_rows().items))
    }
    :reduce(reduction, groups, operand) => {
      values = reduction.of_each(columns[operand].values(), columns[groups].grouping().spans)
      proof reduces(graph, events, columns, values)
      :numbers(values)
    }
  }
}

fn Listing.groups(
  self,
  events: [Event],
  columns: [Column],
  graph: ProofOnly<Graph>,
) -> Groups<Member> {
  proved require columns.size < graph.size() and graph.at(columns.size) == :list(self)
  proved require graph.are_columns(events, columns)

  claim graph.has_members(columns.size, events, result)

  var groups = Groups<Member>()
  for row in 0..events.size {
    invariant groups.size() == row

    groups.push(@members(events, row, columns, graph))
  }

  groups
}

fn Listing.members(
  self,
  events: [Event],
  row: Size,
  columns: [Column],
  graph: ProofOnly<Graph>,
) -> List<Member> {
  proved require columns.size < graph.size() and graph.at(columns.size) == :list(self)
  proved require graph.are_columns(events, columns) and row < events.size

  claim result == graph.members(columns.size, events[row])

  event = events[row]
  match self {
    :kind(kind) => members.of_kind(kind, event)
    :pairs(list) => members.pairs(columns[list].members().at(row), event)
    :union(a, b) => members.union(columns[a].members().at(row), columns[b].members().at(row))
    :pick(source, condition, key) => {
      list = columns[source].members()
      span = list.grouping.spans[row]
      proof has_values_over(
        graph,
        condition,
        source,
        events,
        list,
        columns[condition].values(),
        row,
      )
      proof has_values_over(graph, key, source, events, list, columns[key].values(), row)
      conditions = columns[condition].values()[span.from..span.to]
      members.pick(list.at(row), conditions, columns[key].values()[span.from..span.to], event)
    }
  }
}

fn read_each(list: Groups<Member>, field: Field, events: [Event]) -> List<F64> {
  List.filled_by(
    list.items.size,
    row => list.items[row].read(field, events[list.grouping.owners[row]]),
  )
}

fn gather(values: [F64], rows: [Size]) -> List<F64> { rows.map(row => values[row]) }

fn Reduction.of_each(self, values: [F64], spans: [Span]) -> List<F64> {
  proved require every span in spans { span.to <= values.size }

  claim result.size == spans.size
  claim every i, span in spans { identical(result[i], @of(values[span.from..span.to])) }

  spans.map(span => @apply(values[span.from..span.to]))
}

fn Reduction.apply(self, values: [F64]) -> F64 {
  claim identical(result, @of(values))

  var total = 0.0
  match self {
    :sum => for value in values { total = if_finite(total + value) }
    :any => for value in values { total = either(total, value) }
    :at(rank) => return values.get(rank) else F64.nan()
  }

  total
}

fn Input.read_from(self, event: Event) -> F64 {
  match self {
    :number => F64(event.number)
    :missing_x => event.missing_x
    :missing_y => event.missing_y
    :count(kind) => F64(event.particles.count(particle => particle.kind == kind))
    :mass(slot) => event.particle(slot.kind, slot.rank)?.kind.mass else F64.nan()
    :component(slot, component) =>
      component.of(event.particle(slot.kind, slot.rank) else return F64.nan())
  }
}

// The operator is chosen outside the loop, so that each loop is simple enough to be vectorized.
simd fn Unary.apply(self, values: [F64]) -> List<F64> {
  claim result.size == values.size
  claim every row, value in result { identical(value, @of(values[row])) }

  match self {
    :negate => values.map(x => -x)
    :abs => values.map(x => x.abs())
    :sqrt => values.map(x => x.sqrt())
    :log => values.map(x => if_finite(x.ln()))
    :exp => values.map(x => if_finite(x.exp()))
    :sin => values.map(x => x.sin_full_range())
    :cos => values.map(x => x.cos_full_range())
    :asinh => values.map(x => x.asinh())
    :invert => values.map(x => 1.0 - x)
  }
}

simd fn Binary.apply(self, left: [F64], right: [F64]) -> List<F64> {
  require left.size == right.size

  claim result.size == left.size
  claim every row, value in result { identical(value, @of(left[row], right[row])) }

  match self {
    :add => pairwise(left, right, (a, b) => if_finite(a + b))
    :subtract => pairwise(left, right, (a, b) => if_finite(a - b))
    :multiply => pairwise(left, right, (a, b) => if_finite(a * b))
    :divide => pairwise(left, right, (a, b) => if_finite(a / b))
    :min => pairwise(left, right, (a, b) => min(a, b))
    :max => pairwise(left, right, (a, b) => max(a, b))
    :atan2 => pairwise(left, right, (a, b) => a.atan2(b))
    :less => pairwise(left, right, (a, b) => if_defined(a, b, truth(a < b)))
    :at_most => pairwise(left, right, (a, b) => if_defined(a, b, truth(a <= b)))
    :equal => pairwise(left, right, (a, b) => if_defined(a, b, truth(a == b)))

    // One false side settles `and`, and one true side settles `or`, even if the other is undefined.
    :both => pairwise(left, right, (a, b) => if (a == 0.0) | (b == 0.0) { 0.0 } else { a * b })
    :either => pairwise(left, right, (a, b) => either(a, b))
  }
}

inline fn pairwise(left: [F64], right: [F64], f: fn(F64, F64) -> F64) -> List<F64> {
  require left.size == right.size

  List.filled_by(left.size, row => f(left[row], right[row]))
}

fn either(a: F64, b: F64) -> F64 {
  if (a == 1.0) | (b == 1.0) { 1.0 } else { a + b }
}

fn if_finite(x: F64) -> F64 {
  if x.is_finite() { x } else { F64.nan() }
}

fn if_defined(a: F64, b: F64, x: F64) -> F64 {
  if a.is_nan() | b.is_nan() { F64.nan() } else { x }
}

fn truth(holds: Bool) -> F64 {
  if holds { 1.0 } else { 0.0 }
}

// What a node means: its value for one event, worked out from its operands with nothing shared.
pub spec fn Graph.value(self, node: Int, event: Event) -> F64 {
  require 0 <= node < @size()

  @value_for(node, event, Focus {})
}

// The member that a value is for, if there's one for each. A couple has an outer one too.
pub data Focus { member: Member? = none, outer: Member? = none }

pub spec fn Graph.value_for(self, node: Int, event: Event, focus: Focus) -> F64 {
  require 0 <= node < @size()
  decreases node

  match @calculations.key_at(node) {
    :constant(bits) => F64.from_bits(bits)
    :input(input) => input.read_from(event)
    :unary(op, operand) => op.of(@value_for(operand, event, focus))
    :binary(op, left, right) =>
      op.of(@value_for(left, event, focus), @value_for(right, event, focus))
    :member(_, field) => focus.member?.read(field, event) else F64.nan()
    :spread(_, operand) => @value_for(operand, event, Focus { member: focus.outer })
    :spread_inner(_, operand) => @value_for(operand, event, Focus { member: focus.member })
    :reduce(reduction, groups, operand) => reduction.of(
      @members(groups, event)
        .map(member => @value_for(operand, event, Focus { member, outer: focus.member }))
    )
    :list(_) | :couples(_, _) => F64.nan()
  }
}

// What a list means: its members in one event, in order. For couples, these are the inner ones.
pub spec fn Graph.members(self, node: Int, event: Event) -> [Member] {
  require 0 <= node < @size()
  decreases node

  match @calculations.key_at(node) {
    :list(:kind(kind)) => members.first_of_kind(kind, event, event.particles.size)
    :list(:pairs(list)) => members.pairs_among(@members(list, event), event.particles.size)
    :list(:union(a, b)) => members.in_either(@members(a, event), @members(b, event))
    :list(:pick(source, condition, key)) => members.picked(
      @members(source, event),
      @members(source, event).map(member => @value_for(condition, event, Focus { member })),
      @members(source, event).map(member => @value_for(key, event, Focus { member })),
      event,
    )
    :couples(_, inner) => @members(inner, event)
    else => []
  }
}

// A pick has exactly those members of its source that meet its condition, each once.
pub proof fn picks_exactly(graph: Graph, node: Int, event: Event, member: Member) {
  require 0 <= node < graph.size()

  claim if graph.at(node) is :list(:pick(source, condition, _)) {
    graph.members(node, event).count_of(member) == Int(
      graph.members(source, event).has(member)
        and graph.value_for(condition, event, Focus { member }) == 1.0
    )
  }

  if graph.at(node) is :list(:pick(source, _, _)) {
    lists_once(graph, source, event, member)
    counts_picked(graph, node, event, member)
  }
}

// A source has each of the event's particles of its kind, or every two different particles of a
// list, or whatever is in either of two sources. None of them is there twice.
pub proof fn has_exact_sources(graph: Graph, node: Int, event: Event, member: Member) {
  require 0 <= node < graph.size()

  spec count = graph.members(node, event).count_of(member)
  claim if graph.at(node) is :list(:kind(kind)) {
    count == Int(member is :single(at) and event.particles.get(at)?.kind == kind)
  }

  claim if graph.at(node) is :list(:pairs(list)) {
    count == Int(
      member is :pair(a, b)
        and a < b
        and graph.members(list, event).has(:single(a))
        and graph.members(list, event).has(:single(b))
    )
  }

  claim if graph.at(node) is :list(:union(a, b)) {
    count == Int(graph.members(a, event).has(member) or graph.members(b, event).has(member))
  }

  lists_once(graph, node, event, member)
  if graph.at(node) is :list(:pairs(list)) and member is :pair(a, b) {
    lists_once(graph, list, event, :single(a))
    lists_once(graph, list, event, :single(b))
  }
}

// The two nodes have the same values and members for every event.
pub spec fn Graph.matches(self, node: Int, other: Graph, other_node: Int) -> Bool {
  0 <= node < @size() and 0 <= other_node < other.size() and every event: Event {
    @members(node, event) == other.members(other_node, event) and every focus: Focus {
      identical(@value_for(node, event, focus), other.value_for(other_node, event, focus))
    }
  }
}

// The column has the node's value for each of the events.
pub spec fn Graph.has_values(self, node: Int, events: [Event], column: [F64]) -> Bool {
  0 <= node < @size()
    and column.size == events.size
    and every row, event in events { identical(column[row], @value(node, event)) }
}

// The column has what the node means for these events, in the rows that the earlier columns give.
spec fn Graph.is_column(
  self,
  node: Int,
  events: [Event],
  columns: [Column],
  column: Column,
) -> Bool {
  0 <= node < @size() and match (@shapes[node], column) {
    (:per_event, :numbers(values)) => @has_values(node, events, values)
    (:per_member(list), :numbers(values)) =>
      columns.get(list) is some(:list(groups)) and @has_member_values(node, events, groups, values)
    (:per_couple(couples), :numbers(values)) => @shapes.get(couples) is some(:couples(a, b))
      and columns.get(a) is some(:list(outer))
      and columns.get(b) is some(:list(inner))
      and columns.get(couples) is some(:couples(groups))
      and @has_couple_values(node, events, outer, inner, groups, values)
    (:list(_), :list(groups)) => @has_members(node, events, groups)
    (:couples(a, b), :couples(groups)) => columns.get(a) is some(:list(outer))
      and columns.get(b) is some(:list(inner))
      and are_couples(groups, outer, inner)
    else => false
  }
}

// These are the columns of the graph's first nodes.
pub spec fn Graph.are_columns(self, events: [Event], columns: [Column]) -> Bool {
  every node, column in columns { @is_column(node, events, columns, column) }
}

spec fn Graph.has_members(self, node: Int, events: [Event], list: Groups<Member>) -> Bool {
  0 <= node < @size()
    and list.size() == events.size
    and every row, event in events { list.at(row) == @members(node, event) }
}

spec fn Graph.has_member_values(
  self,
  node: Int,
  events: [Event],
  list: Groups<Member>,
  values: [F64],
) -> Bool {
  0 <= node < @size()
    and list.size() == events.size
    and values.size == list.items.size
    and every row, member in list.items {
      identical(values[row], @value_for(node, events[list.grouping.owners[row]], Focus { member }))
    }
}

spec fn Graph.has_couple_values(
  self,
  node: Int,
  events: [Event],
  outer: Groups<Member>,
  inner: Groups<Member>,
  couples: Groups<Size>,
  values: [F64],
) -> Bool {
  0 <= node < @size()
    and outer.size() == events.size
    and couples.size() == outer.items.size
    and values.size == couples.items.size
    and every row, inner_row in couples.items {
      outer_row = couples.grouping.owners[row]
      inner_row < inner.items.size
        and identical(
          values[row],
          @value_for(node, events[outer.grouping.owners[outer_row]], Focus {
            member: inner.items[inner_row],
            outer: outer.items[outer_row],
          }),
        )
    }
}

// The node's value for each of a list's members in one event.
pub spec fn Graph.values_over(self, node: Int, list: Int, event: Event, outer: Member?) -> [F64] {
  require 0 <= node < @size(), 0 <= list < @size()

  @members(list, event).map(member => @value_for(node, event, Focus { member, outer }))
}

spec fn Reduction.of(self, values: [F64]) -> F64 {
  match self {
    :sum => Binary.add.joins(values)
    :any => Binary.either.joins(values)
    :at(rank) => if 0 <= rank < values.size { values[rank] } else { F64.nan() }
  }
}

// What this operator gives if it's written between 0 and each of the values in turn.
spec fn Binary.joins(self, values: [F64]) -> F64 {
  last = values.last() else return 0.0
  @of(@joins(values[..values.size - 1]), last)
}

spec fn Unary.of(self, x: F64) -> F64 {
  match self {
    :negate => -x
    :abs => x.abs()
    :sqrt => x.sqrt()
    :log => finite_or_undefined(x.ln())
    :exp => finite_or_undefined(x.exp())
    :sin => x.sin_full_range()
    :cos => x.cos_full_range()
    :asinh => x.asinh()
    :invert => 1.0 - x
  }
}

spec fn Binary.of(self, a: F64, b: F64) -> F64 {
  match self {
    :add => finite_or_undefined(a + b)
    :subtract => finite_or_undefined(a - b)
    :multiply => finite_or_undefined(a * b)
    :divide => finite_or_undefined(a / b)
    :min => min(a, b)
    :max => max(a, b)
    :atan2 => a.atan2(b)
    :less | :at_most | :equal if a.is_nan() or b.is_nan() => F64.nan()
    :less => if a < b { 1.0 } else { 0.0 }
    :at_most => if a <= b { 1.0 } else { 0.0 }
    :equal => if a == b { 1.0 } else { 0.0 }
    :both => if a == 0.0 or b == 0.0 { 0.0 } else { a * b }
    :either => if a == 1.0 or b == 1.0 { 1.0 } else { a + b }
  }
}

spec fn finite_or_undefined(x: F64) -> F64 {
  if x.is_finite() { x } else { F64.nan() }
}
