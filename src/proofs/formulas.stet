// Why sharing a graph changes no value. Each lemma follows a node down to its operands.
part of formulas

proof fn keeps_values(before: Graph, after: Graph, node: Int) {
  require 0 <= node < before.size() <= after.size()
  require every each in 0..before.size() { after.at(each) == before.at(each) }
  decreases node

  claim after.matches(node, before, node)

  prove every operand in 0..node { after.matches(operand, before, operand) } by {
    keeps_values(before, after, operand)
  }

  spec nodes = range_list(0, before.size())
  matches_if_operands_do(before, after, nodes, node)
}

proof fn copies_values(from: Graph, to: Graph, nodes: [Node], node: Int) {
  require 0 <= node < from.size() and nodes.size == from.size()
  require every each, moved in nodes {
    moved < to.size() and to.at(moved) == from.at(each).moved_to(nodes).in_standard_order()
  }

  decreases node

  claim to.matches(nodes[node], from, node)

  prove every operand in 0..node { to.matches(nodes[operand], from, operand) } by {
    copies_values(from, to, nodes, operand)
  }

  matches_if_operands_do(from, to, nodes, node)
}

proof fn matches_if_operands_do(from: Graph, to: Graph, nodes: [Node], node: Int) {
  require 0 <= node < from.size() and nodes.size == from.size() and nodes[node] < to.size()
  require to.at(nodes[node]) == from.at(node).moved_to(nodes)
    or to.at(nodes[node]) == from.at(node).moved_to(nodes).in_standard_order()
  require every operand in 0..node { to.matches(nodes[operand], from, operand) }

  claim to.matches(nodes[node], from, node)

  prove every event: Event { to.members(nodes[node], event) == from.members(node, event) } by {
    same_members(from, to, nodes, node, event)
  }

  prove every event: Event {
    every focus: Focus {
      identical(to.value_for(nodes[node], event, focus), from.value_for(node, event, focus))
    }
  } by {
    same_value(from, to, nodes, node, event, focus)
  }
}

proof fn same_members(from: Graph, to: Graph, nodes: [Node], node: Int, event: Event) {
  require 0 <= node < from.size() and nodes.size == from.size() and nodes[node] < to.size()
  require to.at(nodes[node]) == from.at(node).moved_to(nodes)
    or to.at(nodes[node]) == from.at(node).moved_to(nodes).in_standard_order()
  require every operand in 0..node { to.matches(nodes[operand], from, operand) }

  claim to.members(nodes[node], event) == from.members(node, event)

  if from.at(node) is :list(:pick(source, condition, key)) {
    same_values_over(from, to, condition, nodes[condition], source, nodes[source], event, none)
    same_values_over(from, to, key, nodes[key], source, nodes[source], event, none)
  }
}

proof fn same_value(from: Graph, to: Graph, nodes: [Node], node: Int, event: Event, focus: Focus) {
  require 0 <= node < from.size() and nodes.size == from.size() and nodes[node] < to.size()
  require to.at(nodes[node]) == from.at(node).moved_to(nodes)
    or to.at(nodes[node]) == from.at(node).moved_to(nodes).in_standard_order()
  require every operand in 0..node { to.matches(nodes[operand], from, operand) }

  claim identical(to.value_for(nodes[node], event, focus), from.value_for(node, event, focus))

  if from.at(node) is :binary(op, left, right) {
    order_is_ignored(op, from.value_for(left, event, focus), from.value_for(right, event, focus))
  }
}

proof fn same_values_over(
  from: Graph,
  to: Graph,
  node: Int,
  moved: Int,
  list: Int,
  moved_list: Int,
  event: Event,
  outer: Member?,
) {
  require to.matches(moved, from, node), to.matches(moved_list, from, list)

  claim identical(
    to.values_over(moved, moved_list, event, outer),
    from.values_over(node, list, event, outer),
  )
}

proof fn order_is_ignored(op: Binary, a: F64, b: F64) {
  claim if op.is_commutative { identical(op.of(a, b), op.of(b, a)) }
}

// A calculation's operands still have the shapes that it needs when they've been moved.
proof fn keeps_shape(calculation: Calculation, from: [Shape], nodes: [Node], to: [Shape]) {
  require nodes.size <= from.size, calculation.uses_only_first(nodes.size)
  require every node, moved in nodes {
    moved < to.size and from[node].uses_only_first(node) and to[moved] == from[node].moved_to(nodes)
  }

  claim calculation.moved_to(nodes).uses_only_first(to.size)
  claim if calculation.shape(from) is some(shape) {
    shape.uses_only_first(nodes.size)
      and calculation.moved_to(nodes).shape(to) == shape.moved_to(nodes)
  }
}

// No list has a member twice, or a particle that isn't the event's.
proof fn lists_once(graph: Graph, node: Int, event: Event, member: Member) {
  require 0 <= node < graph.size()
  decreases node

  claim graph.members(node, event).count_of(member) <= 1
  claim if member is :single(at) and graph.members(node, event).has(member) {
    0 <= at < event.particles.size
  }

  prove every operand in 0..node {
    graph.members(operand, event).count_of(member) <= 1
      and if member is :single(at) and graph.members(operand, event).has(member) {
        0 <= at < event.particles.size
      }
  } by {
    lists_once(graph, operand, event, member)
  }

  counts_picked(graph, node, event, member)
}

proof fn counts_picked(graph: Graph, node: Int, event: Event, member: Member) {
  require 0 <= node < graph.size()

  claim if graph.at(node) is :list(:pick(source, condition, _)) {
    graph.members(node, event).count_of(member)
      == if graph.value_for(condition, event, Focus { member }) == 1.0 {
        graph.members(source, event).count_of(member)
      } else {
        0
      }
  }

  if graph.at(node) is :list(:pick(source, condition, _)) {
    counts_passing(
      graph.members(source, event),
      graph.values_over(condition, source, event, none),
      member,
      graph.value_for(condition, event, Focus { member }) == 1.0,
      graph.members(source, event).size,
    )
  }
}

proof fn counts_passing(
  list: [Member],
  conditions: [F64],
  member: Member,
  passes: Bool,
  count: Int,
) {
  require 0 <= count <= list.size, conditions.size == list.size
  require every i, each in list { each != member or (conditions[i] == 1.0) == passes }
  decreases count

  claim range_list(0, count).count(i => list[i] == member and conditions[i] == 1.0)
    == if passes { list[..count].count_of(member) } else { 0 }

  if count > 0 { counts_passing(list, conditions, member, passes, count - 1) }
}
