// A graph of calculations on an event, in which each appears once however many formulas use it.
//
// Every value is a float. A truth is 1 or 0, and NaN stands for an undefined value of either sort.
must only panic explicitly

part proofs/formulas

import ./events { Event, Kind }

// The position of a calculation in its Graph.
pub type Node = Size

// One particle of an event, such as its second muon, whose rank is 1.
pub data Slot { kind: Kind, rank: Int }
pub type Component = energy | x | y | z | charge

pub type Input =
  | number
  | missing_x
  | missing_y
  | count(Kind)
  | mass(Slot)
  | component(Slot, Component)

pub type Unary = negate | abs | sqrt | log | exp | sin | cos | asinh | invert

pub table Binary | is_commutative: Bool {
  add            | true
  subtract       | false
  multiply       | true
  divide         | false
  min            | true
  max            | true
  atan2          | false
  less           | false
  at_most        | false
  equal          | true
  both           | true
  either         | true
}

pub type Calculation =
  | constant(bits: u64)
  | input(Input)
  | unary(Unary, Node)
  | binary(Binary, Node, Node)

pub type Graph { pub readonly calculations: Set<Calculation> = Set() }
  // A calculation comes after those that it uses, so one pass in order evaluates them all.
  claim every node in 0..@calculations.size { @calculations.key_at(node).uses_only_first(node) }

pub fn Graph.new() -> Graph { Graph {} }

pub fn Graph.size(self) -> Size { @calculations.size }

fn Graph.at(self, node: Node) -> Calculation { @calculations.key_at(node) }

// Returns the node for a calculation, and adds one only if the graph doesn't have it yet.
pub fn Graph.add(edit self, calculation: Calculation) -> Node {
  require calculation.uses_only_first(@size())

  claim result < @size() and @at(result) == calculation.in_standard_order()
  claim @size()
    == (old self).size() + Int(not (old @calculations).has(calculation.in_standard_order()))
  claim every node in 0..(old self).size() { @at(node) == (old self).at(node) }

  wanted = calculation.in_standard_order()
  if @calculations.position(wanted) is some(node) { return node }
  @calculations.add(wanted)
  @calculations.size - 1
}

// Adds another graph's calculations, and returns the node here for each of its nodes.
pub fn Graph.include(edit self, other: Graph) -> List<Node> {
  // Sharing changes nobody's formula: each node here does the same thing to the same operands.
  claim result.size == other.size() and @size() >= (old self).size()
  claim every node in 0..(old self).size() { @at(node) == (old self).at(node) }
  claim every node, moved in result {
    moved < @size() and @at(moved) == other.at(node).moved_to(result).in_standard_order()
  }

  // So every value is what it was, for any event.
  claim every node in 0..(old self).size() { @matches(node, old self, node) } by {
    keeps_values(old self, self, node)
  }

  claim every node, moved in result { @matches(moved, other, node) } by {
    copies_values(other, self, result, node)
  }

  var nodes = List<Node>()
  for next in 0..other.size() {
    invariant nodes.size == next and @size() >= (old self).size()

    nodes.push(@add(other.at(next).moved_to(nodes)))
  }

  nodes
}

// Returns a column for each node, with a value for each event.
pub fn Graph.evaluate(self, events: [Event]) -> List<List<F64>> {
  claim result.size == @size()
  claim every node, column in result { @has_values(node, events, column) }
  claim Calculation.column.calls.size == @size()

  var columns = List<List<F64>>()
  for node in 0..@size() { columns.push(@at(node).column(events, columns)) }

  columns
}

fn Calculation.uses_only_first(self, count: Size) -> Bool {
  match self {
    :constant(_) | :input(_) => true
    :unary(_, operand) => operand < count
    :binary(_, left, right) => left < count and right < count
  }
}

// Makes `a + b` and `b + a` the same calculation.
fn Calculation.in_standard_order(self) -> Calculation {
  claim result == self
    or (self is :binary(op, a, b) and op.is_commutative and result == :binary(op, b, a))

  match self {
    :binary(op, left, right) if op.is_commutative and right < left => :binary(op, right, left)
    else => self
  }
}

fn Calculation.moved_to(self, nodes: [Node]) -> Calculation {
  claim if self is :constant(_) | :input(_) { result == self }
  claim if self is :unary(op, a) { result == :unary(op, nodes[a]) }
  claim if self is :binary(op, a, b) { result == :binary(op, nodes[a], nodes[b]) }

  match self {
    :constant(_) | :input(_) => self
    :unary(op, operand) => :unary(op, nodes[operand])
    :binary(op, left, right) => :binary(op, nodes[left], nodes[right])
  }
}

fn Calculation.column(self, events: [Event], columns: [List<F64>]) -> List<F64> {
  match self {
    :constant(bits) => List.filled(events.size, F64.from_bits(bits))
    :input(input) => events.map(event => input.read_from(event))
    :unary(op, operand) => op.apply(columns[operand])
    :binary(op, left, right) => op.apply(columns[left], columns[right])
  }
}

fn Input.read_from(self, event: Event) -> F64 {
  match self {
    :number => F64(event.number)
    :missing_x => event.missing_x
    :missing_y => event.missing_y
    :count(kind) => F64(event.particles.count(particle => particle.kind == kind))
    :mass(slot) => event.particle(slot.kind, slot.rank)?.kind.mass else F64.nan()
    :component(slot, component) => {
      particle = event.particle(slot.kind, slot.rank) else return F64.nan()
      match component {
        :energy => particle.momentum.energy
        :x => particle.momentum.x
        :y => particle.momentum.y
        :z => particle.momentum.z
        :charge => particle.charge
      }
    }
  }
}

// The operator is chosen outside the loop, so that each loop is simple enough to be vectorized.
simd fn Unary.apply(self, values: [F64]) -> List<F64> {
  claim result.size == values.size
  claim every row, value in result { identical(value, @of(values[row])) }

  match self {
    :negate => values.map(x => -x)
    :abs => values.map(x => x.abs())
    :sqrt => values.map(x => x.sqrt())
    :log => values.map(x => if_finite(x.ln()))
    :exp => values.map(x => if_finite(x.exp()))
    :sin => values.map(x => x.sin_full_range())
    :cos => values.map(x => x.cos_full_range())
    :asinh => values.map(x => x.asinh())
    :invert => values.map(x => 1.0 - x)
  }
}

simd fn Binary.apply(self, left: [F64], right: [F64]) -> List<F64> {
  require left.size == right.size

  claim result.size == left.size
  claim every row, value in result { identical(value, @of(left[row], right[row])) }

  match self {
    :add => pairwise(left, right, (a, b) => if_finite(a + b))
    :subtract => pairwise(left, right, (a, b) => if_finite(a - b))
    :multiply => pairwise(left, right, (a, b) => if_finite(a * b))
    :divide => pairwise(left, right, (a, b) => if_finite(a / b))
    :min => pairwise(left, right, (a, b) => min(a, b))
    :max => pairwise(left, right, (a, b) => max(a, b))
    :atan2 => pairwise(left, right, (a, b) => a.atan2(b))
    :less => pairwise(left, right, (a, b) => if_defined(a, b, truth(a < b)))
    :at_most => pairwise(left, right, (a, b) => if_defined(a, b, truth(a <= b)))
    :equal => pairwise(left, right, (a, b) => if_defined(a, b, truth(a == b)))

    // One false side settles `and`, and one true side settles `or`, even if the other is undefined.
    :both => pairwise(left, right, (a, b) => if (a == 0.0) | (b == 0.0) { 0.0 } else { a * b })
    :either => pairwise(left, right, (a, b) => if (a == 1.0) | (b == 1.0) { 1.0 } else { a + b })
  }
}

inline fn pairwise(left: [F64], right: [F64], f: fn(F64, F64) -> F64) -> List<F64> {
  require left.size == right.size

  List.filled_by(left.size, row => f(left[row], right[row]))
}

fn if_finite(x: F64) -> F64 {
  if x.is_finite() { x } else { F64.nan() }
}

fn if_defined(a: F64, b: F64, x: F64) -> F64 {
  if a.is_nan() | b.is_nan() { F64.nan() } else { x }
}

fn truth(holds: Bool) -> F64 {
  if holds { 1.0 } else { 0.0 }
}

// What a node means: its value for one event, worked out from its operands with nothing shared.
pub spec fn Graph.value(self, node: Int, event: Event) -> F64 {
  require 0 <= node < @size()
  decreases node

  match @calculations.key_at(node) {
    :constant(bits) => F64.from_bits(bits)
    :input(input) => input.read_from(event)
    :unary(op, operand) => op.of(@value(operand, event))
    :binary(op, left, right) => op.of(@value(left, event), @value(right, event))
  }
}

// The two nodes have the same value for every event.
pub spec fn Graph.matches(self, node: Int, other: Graph, other_node: Int) -> Bool {
  0 <= node < @size() and 0 <= other_node < other.size() and every event: Event {
    identical(@value(node, event), other.value(other_node, event))
  }
}

// The column has the node's value for each of the events.
pub spec fn Graph.has_values(self, node: Int, events: [Event], column: [F64]) -> Bool {
  0 <= node < @size()
    and column.size == events.size
    and every row, event in events { identical(column[row], @value(node, event)) }
}

spec fn Unary.of(self, x: F64) -> F64 {
  match self {
    :negate => -x
    :abs => x.abs()
    :sqrt => x.sqrt()
    :log => finite_or_undefined(x.ln())
    :exp => finite_or_undefined(x.exp())
    :sin => x.sin_full_range()
    :cos => x.cos_full_range()
    :asinh => x.asinh()
    :invert => 1.0 - x
  }
}

spec fn Binary.of(self, a: F64, b: F64) -> F64 {
  match self {
    :add => finite_or_undefined(a + b)
    :subtract => finite_or_undefined(a - b)
    :multiply => finite_or_undefined(a * b)
    :divide => finite_or_undefined(a / b)
    :min => min(a, b)
    :max => max(a, b)
    :atan2 => a.atan2(b)
    :less | :at_most | :equal if a.is_nan() or b.is_nan() => F64.nan()
    :less => if a < b { 1.0 } else { 0.0 }
    :at_most => if a <= b { 1.0 } else { 0.0 }
    :equal => if a == b { 1.0 } else { 0.0 }
    :both => if a == 0.0 or b == 0.0 { 0.0 } else { a * b }
    :either => if a == 1.0 or b == 1.0 { 1.0 } else { a + b }
  }
}

spec fn finite_or_undefined(x: F64) -> F64 {
  if x.is_finite() { x } else { F64.nan() }
}
