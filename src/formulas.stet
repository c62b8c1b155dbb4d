// A graph of calculations on an event, in which each appears once however many formulas use it.
//
// A calculation gives a list of members, such as the event's jets, or a value, which may be one for
// each of a list's members. Every value is a float. A truth is 1 or 0, and NaN stands for an
// undefined value of either sort.
//
// This file builds a graph. The parts in formulas/ evaluate it, and say what it means.
must only panic explicitly

part formulas/evaluation, formulas/meaning, proofs/columns, proofs/formulas

import fnv
import ./columns { Column, Groups, Span, are_couples, couple }
import ./events { Event, Kind }
import ./members { Component, Field, Member }

// The position of a calculation in its Graph.
pub type Node = Size

// One particle of an event, such as its second muon, whose rank is 1.
pub data Slot { kind: Kind, rank: Int }

pub type Input =
  | number
  | missing_x
  | missing_y
  | count(Kind)
  | mass(Slot)
  | component(Slot, Component)

pub type Unary = negate | abs | sqrt | log | exp | sin | cos | asinh | invert

pub table Binary | is_commutative: Bool {
  add            | true
  subtract       | false
  multiply       | true
  divide         | false
  min            | true
  max            | true
  atan2          | false
  less           | false
  at_most        | false
  equal          | true
  both           | true
  either         | true
}

// Where a list's members come from. A pick's condition and key have a value for each of its
// source's members.
pub type Listing =
  | kind(Kind)
  | pairs(Node)
  | union(Node, Node)
  | pick(source: Node, condition: Node, key: Node)

// Makes one value of those of all a list's members. `at` takes the value of just one of them.
pub type Reduction = sum | any | at(rank: Int)

// `couples` puts each member of one list with each of another's, for a `sum` or an `any` that's
// itself worked out for each member. So a list groups its members by event, and couples are grouped
// by their outer member. For either, `spread` repeats a group's value for each of its rows, and
// `reduce` makes a value for the group from theirs. `spread_inner` gives a couple the value of its
// inner member.
pub type Calculation =
  | constant(bits: u64)
  | input(Input)
  | unary(Unary, Node)
  | binary(Binary, Node, Node)
  | list(Listing)
  | couples(outer: Node, inner: Node)
  | member(list: Node, Field)
  | spread(groups: Node, operand: Node)
  | spread_inner(couples: Node, operand: Node)
  | reduce(Reduction, groups: Node, operand: Node)

// What a calculation gives for an event.
pub type Shape =
  | per_event
  | per_member(list: Node)
  | per_couple(couples: Node)
  | list(has_pairs: Bool)
  | couples(outer: Node, inner: Node)

pub type Graph {
  pub readonly calculations: Set<Calculation> = Set(),
  pub readonly shapes: List<Shape> = [],
}
  // A calculation comes after those that it uses, so one pass in order evaluates them all.
  claim every node in 0..@calculations.size { @calculations.key_at(node).uses_only_first(node) }

  // Its operands have the shapes that it needs.
  claim @shapes.size == @calculations.size
  claim every node, shape in @shapes { @calculations.key_at(node).shape(@shapes) == shape }
  claim every node, shape in @shapes { shape.uses_only_first(node) }

pub fn Graph.new() -> Graph { Graph {} }

pub fn Graph.size(self) -> Size { @calculations.size }

pub fn Graph.has_pairs(self, list: Node) -> Bool {
  require list < @shapes.size

  @shapes[list] is :list(true)
}

fn Graph.at(self, node: Node) -> Calculation {
  require node < @size()

  @calculations.key_at(node)
}

// Returns the node for a calculation, and adds one only if the graph doesn't have it yet.
pub fn Graph.add(edit self, calculation: Calculation) -> Node {
  require calculation.fits(@shapes)

  claim result < @size() and @at(result) == calculation.in_standard_order()
  claim @size()
    == (old self).size() + Int(not (old @calculations).has(calculation.in_standard_order()))
  claim every node in 0..(old self).size() { @at(node) == (old self).at(node) }
  claim (old @shapes).is_prefix_of(@shapes) and @shapes[result] == calculation.shape(old @shapes)

  wanted = calculation.in_standard_order()
  if @calculations.position(wanted) is some(node) { return node }
  @shapes.push(wanted.shape(@shapes) else panic("the order of operands changed a shape"))
  @calculations.add(wanted)
  @calculations.size - 1
}

// Returns a number for each node that depends on what it calculates, and not on where it is in the
// graph. Nodes that are put in this order are combined in the same way by every call.
pub fn Graph.fingerprints(self) -> List<Size> {
  var prints = List<Size>()
  for node in 0..@size() {
    prints.push(Int(fnv.hash_64("{@at(node).moved_to(prints).in_standard_order()}") >> 8))
  }

  prints
}

// Adds another graph's calculations, and returns the node here for each of its nodes.
pub fn Graph.include(edit self, other: Graph) -> List<Node> {
  // Sharing changes nobody's formula: each node here does the same thing to the same operands.
  claim result.size == other.size() and @size() >= (old self).size()
  claim every node in 0..(old self).size() { @at(node) == (old self).at(node) }
  claim every node, moved in result {
    moved < @size() and @at(moved) == other.at(node).moved_to(result).in_standard_order()
  }

  claim (old @shapes).is_prefix_of(@shapes)
  claim every node, moved in result { @shapes[moved] == other.shapes[node].moved_to(result) }

  // So every value is what it was, for any event.
  claim every node in 0..(old self).size() { @matches(node, old self, node) } by {
    keeps_values(old self, self, node)
  }

  claim every node, moved in result { @matches(moved, other, node) } by {
    copies_values(other, self, result, node)
  }

  var nodes = List<Node>()
  for next in 0..other.size() {
    invariant nodes.size == next and @size() >= (old self).size()
    invariant every node, moved in nodes {
      moved < @size() and @at(moved) == other.at(node).moved_to(nodes).in_standard_order()
    }

    proof keeps_shape(other.at(next), other.shapes, nodes, @shapes)
    nodes.push(@add(other.at(next).moved_to(nodes)))
  }

  nodes
}

fn Calculation.uses_only_first(self, count: Size) -> Bool {
  match self {
    :constant(_) | :input(_) | :list(:kind(_)) => true
    :unary(_, a) | :member(a, _) | :list(:pairs(a)) => a < count
    :list(:union(a, b)) => a < count and b < count
    :list(:pick(a, b, c)) => a < count and b < count and c < count
    :binary(_, a, b) | :couples(a, b) | :spread(a, b) | :spread_inner(a, b) | :reduce(_, a, b) =>
      a < count and b < count
  }
}

fn Calculation.fits(self, shapes: [Shape]) -> Bool {
  @uses_only_first(shapes.size) and @shape(shapes) is not none
}

// Returns none if an operand has the wrong shape.
fn Calculation.shape(self, shapes: [Shape]) -> Shape? {
  require @uses_only_first(shapes.size)

  match self {
    :constant(_) | :input(_) => :per_event
    :unary(_, a) if shapes[a].is_value() => shapes[a]
    :binary(_, a, b) if shapes[a].is_value() and shapes[a] == shapes[b] => shapes[a]
    :list(:kind(_)) => :list(false)
    :list(:pairs(a)) if shapes[a] is :list(false) => :list(true)
    :list(:union(a, b)) if shapes[a] is :list(first) and shapes[b] is :list(second) =>
      :list(first or second)
    :list(:pick(source, condition, key))
      if shapes[source] is :list(_)
        and shapes[condition] == :per_member(source)
        and shapes[key] == :per_member(source) => shapes[source]
    :member(list, _) if shapes[list] is :list(_) => :per_member(list)
    :couples(outer, inner) if shapes[outer] is :list(_) and shapes[inner] is :list(_) =>
      :couples(outer, inner)
    :spread(groups, a) => match shapes[groups] {
      :list(_) if shapes[a] is :per_event => :per_member(groups)
      :couples(outer, _) if shapes[a] == :per_member(outer) => :per_couple(groups)
      else => none
    }
    :spread_inner(couples, a) => match shapes[couples] {
      :couples(_, inner) if shapes[a] == :per_member(inner) => :per_couple(couples)
      else => none
    }
    :reduce(_, groups, a) => match shapes[groups] {
      :list(_) if shapes[a] == :per_member(groups) => :per_event
      :couples(outer, _) if shapes[a] == :per_couple(groups) => :per_member(outer)
      else => none
    }
    else => none
  }
}

spec fn Shape.uses_only_first(self, count: Int) -> Bool {
  match self {
    :per_event | :list(_) => true
    :per_member(groups) | :per_couple(groups) => groups < count
    :couples(outer, inner) => outer < count and inner < count
  }
}

pub spec fn Shape.moved_to(self, nodes: [Node]) -> Shape {
  require @uses_only_first(nodes.size)

  match self {
    :per_event | :list(_) => self
    :per_member(list) => :per_member(nodes[list])
    :per_couple(couples) => :per_couple(nodes[couples])
    :couples(outer, inner) => :couples(nodes[outer], nodes[inner])
  }
}

fn Shape.is_value(self) -> Bool { self is :per_event | :per_member(_) | :per_couple(_) }

// Makes `a + b` and `b + a` the same calculation.
fn Calculation.in_standard_order(self) -> Calculation {
  claim result == self
    or (self is :binary(op, a, b) and op.is_commutative and result == :binary(op, b, a))

  match self {
    :binary(op, left, right) if op.is_commutative and right < left => :binary(op, right, left)
    else => self
  }
}

fn Calculation.moved_to(self, nodes: [Node]) -> Calculation {
  require @uses_only_first(nodes.size)

  claim if self is :constant(_) | :input(_) { result == self }
  claim if self is :unary(op, a) { result == :unary(op, nodes[a]) }
  claim if self is :binary(op, a, b) { result == :binary(op, nodes[a], nodes[b]) }

  match self {
    :constant(_) | :input(_) | :list(:kind(_)) => self
    :unary(op, operand) => :unary(op, nodes[operand])
    :binary(op, left, right) => :binary(op, nodes[left], nodes[right])
    :list(:pairs(a)) => :list(:pairs(nodes[a]))
    :list(:union(a, b)) => :list(:union(nodes[a], nodes[b]))
    :list(:pick(source, condition, key)) =>
      :list(:pick(nodes[source], nodes[condition], nodes[key]))
    :member(list, field) => :member(nodes[list], field)
    :couples(outer, inner) => :couples(nodes[outer], nodes[inner])
    :spread(groups, operand) => :spread(nodes[groups], nodes[operand])
    :spread_inner(couples, operand) => :spread_inner(nodes[couples], nodes[operand])
    :reduce(reduction, groups, operand) => :reduce(reduction, nodes[groups], nodes[operand])
  }
}
