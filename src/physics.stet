// The quantities that a formula can name, each built from the graph's basic calculations. So the
// mass and the pt of one pair share the sums of its momenta.
import math
import ./events { Event, Kind }
import ./formulas { Binary, Focus, Graph, Node, Shape, Slot }
import ./members { Component, Field, Member }

// A particle that a formula names: one such as `muon2` or `good2`, or each member of a list in
// turn. Inside a `sum` or an `any` over the list `inner`, a member that was named outside it is
// `outer`.
pub type Part =
  | slot(Slot)
  | ranked(list: Node, fingerprint: Size, rank: Int)
  | member(list: Node)
  | outer(list: Node, inner: Node)

// One particle, or the sum of several.
pub type Group = List<Part> where it.size >= 1

pub type Property = pt | eta | phi | mass | energy | charge
pub type Separation = delta_phi | delta_r

pub fn constant(edit graph: Graph, value: F64) -> Node { graph.add(:constant(value.bits())) }

// Adds an operation on two values. If one has fewer rows, it's repeated to match the other.
pub fn combine(edit graph: Graph, op: Binary, left: Node, right: Node) -> Node {
  is_right_wider = graph.shapes[left] is :per_event or graph.shapes[right] is :per_couple(_)
  shape = if is_right_wider { graph.shapes[right] } else { graph.shapes[left] }
  graph.add(:binary(op, widen(edit graph, left, shape), widen(edit graph, right, shape)))
}

// Returns a node that has the same value, repeated as often as this shape needs. A member's value
// goes to the couples in which it's the inner one.
pub fn widen(edit graph: Graph, node: Node, shape: Shape) -> Node {
  match (graph.shapes[node], shape) {
    (:per_event, :per_member(list)) => graph.add(:spread(list, node))
    (:per_member(_), :per_couple(couples)) => graph.add(:spread_inner(couples, node))
    (:per_event, :per_couple(couples)) if graph.shapes[couples] is :couples(_, inner) =>
      graph.add(:spread_inner(couples, graph.add(:spread(inner, node))))
    else => node
  }
}

pub fn missing_pt(edit graph: Graph) -> Node {
  length(edit graph, graph.add(:input(:missing_x)), graph.add(:input(:missing_y)))
}

pub fn member_count(edit graph: Graph, list: Node) -> Node {
  graph.add(:reduce(:sum, list, graph.add(:spread(list, constant(edit graph, 1.0)))))
}

pub fn Property.of(self, edit graph: Graph, group: Group) -> Node {
  // In any event, one particle's mass is exactly that of its kind, or undefined if it's missing.
  claim if self is :mass and group is [:slot(slot)] {
    result < graph.size() and every event: Event {
      if event.particle(slot.kind, slot.rank) is none {
        graph.value(result, event).is_nan()
      } else {
        graph.value(result, event) == mass_in_gev(slot.kind)
      }
    }
  }

  // So is that of each single particle in a list.
  claim if self is :mass and group is [:member(_)] {
    result < graph.size() and every event: Event {
      every at, particle in event.particles {
        graph.value_for(result, event, Focus { member: Member.single(at) })
          == mass_in_gev(particle.kind)
      }
    }
  }

  // This is worked out once for an outer member, and not for each of its couples.
  [:outer(list, inner)] = group else return @build(edit graph, group)
  for_couples(edit graph, list, inner, @build(edit graph, [:member(list)]))
}

fn Property.build(self, edit graph: Graph, group: Group) -> Node {
  match self {
    :pt => pt(edit graph, group)
    :eta => {
      slope = combine(edit graph, :divide, total(edit graph, group, :z), pt(edit graph, group))
      graph.add(:unary(:asinh, slope))
    }
    :phi => combine(edit graph, :atan2, total(edit graph, group, :y), total(edit graph, group, :x))
    :mass => mass(edit graph, group)
    :energy => total(edit graph, group, :energy)
    :charge => total(edit graph, group, :charge)
  }
}

spec fn mass_in_gev(kind: Kind) -> F64 {
  match kind {
    :muon => 0.10566
    :electron => 0.000511
    :photon => 0.0
    :jet => 5.0
  }
}

pub fn Separation.between(self, edit graph: Graph, a: Group, b: Group) -> Node {
  // The angle between the two, from 0 to pi, whichever way round is shorter.
  turn = difference(edit graph, :phi, a, b)
  other_way = combine(edit graph, :subtract, constant(edit graph, math.tau), turn)
  delta_phi = combine(edit graph, :min, turn, other_way)
  match self {
    :delta_phi => delta_phi
    :delta_r => length(edit graph, difference(edit graph, :eta, a, b), delta_phi)
  }
}

fn difference(edit graph: Graph, property: Property, a: Group, b: Group) -> Node {
  (first, second) = (property.of(edit graph, a), property.of(edit graph, b))
  graph.add(:unary(:abs, combine(edit graph, :subtract, first, second)))
}

fn pt(edit graph: Graph, group: Group) -> Node {
  length(edit graph, total(edit graph, group, :x), total(edit graph, group, :y))
}

fn mass(edit graph: Graph, group: Group) -> Node {
  // Working out one particle's mass from its momentum would leave it off by rounding.
  if group is [part] { return part.read(edit graph, :mass) }

  transverse =
    sum_of_squares(edit graph, total(edit graph, group, :x), total(edit graph, group, :y))
  momentum = combine(edit graph, :add, transverse, square(edit graph, total(edit graph, group, :z)))
  energy = square(edit graph, total(edit graph, group, :energy))
  squared = combine(edit graph, :subtract, energy, momentum)

  // Rounding can make a nearly massless sum's square slightly negative.
  graph.add(:unary(:sqrt, combine(edit graph, :max, squared, constant(edit graph, 0.0))))
}

// The particles are added in a standard order, so that it doesn't matter how they were written.
fn total(edit graph: Graph, group: Group, component: Component) -> Node {
  parts = group.sorted_by(part => part.order())
  var sum = parts[0].read(edit graph, :component(component))
  for part in parts[1..] {
    sum = combine(edit graph, :add, sum, part.read(edit graph, :component(component)))
  }

  sum
}

fn Part.order(self) -> (Int, Int, Int) {
  match self {
    :slot(slot) => (0, Int(slot.kind), slot.rank)
    :ranked(_, fingerprint, rank) => (1, fingerprint, rank)
    :member(_) => (2, 0, 0)
    :outer(_, _) => (3, 0, 0)
  }
}

fn Part.read(self, edit graph: Graph, field: Field) -> Node {
  match (self, field) {
    (:slot(slot), :mass) => graph.add(:input(:mass(slot)))
    (:slot(slot), :component(component)) => graph.add(:input(:component(slot, component)))
    (:ranked(list, _, rank), _) =>
      graph.add(:reduce(:at(rank), list, graph.add(:member(list, field))))
    (:member(list), _) => graph.add(:member(list, field))
    (:outer(list, inner), _) =>
      for_couples(edit graph, list, inner, graph.add(:member(list, field)))
  }
}

// Gives each couple its outer member's value.
fn for_couples(edit graph: Graph, outer: Node, inner: Node, value: Node) -> Node {
  graph.add(:spread(graph.add(:couples(outer, inner)), value))
}

fn length(edit graph: Graph, x: Node, y: Node) -> Node {
  graph.add(:unary(:sqrt, sum_of_squares(edit graph, x, y)))
}

fn sum_of_squares(edit graph: Graph, x: Node, y: Node) -> Node {
  combine(edit graph, :add, square(edit graph, x), square(edit graph, y))
}

fn square(edit graph: Graph, x: Node) -> Node { combine(edit graph, :multiply, x, x) }
