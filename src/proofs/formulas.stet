// Why sharing a graph changes no value. Each lemma follows a node down to its operands.
part of formulas

proof fn keeps_values(before: Graph, after: Graph, node: Int) {
  require 0 <= node < before.size() <= after.size()
  require every each in 0..before.size() { after.at(each) == before.at(each) }
  decreases node

  claim after.matches(node, before, node)

  if before.at(node) is :unary(_, operand) { keeps_values(before, after, operand) }
  if before.at(node) is :binary(_, left, right) {
    keeps_values(before, after, left)
    keeps_values(before, after, right)
  }
}

proof fn copies_values(from: Graph, to: Graph, nodes: [Node], node: Int) {
  require 0 <= node < from.size() and nodes.size == from.size()
  require every each, moved in nodes {
    moved < to.size() and to.at(moved) == from.at(each).moved_to(nodes).in_standard_order()
  }

  decreases node

  claim to.matches(nodes[node], from, node)

  if from.at(node) is :unary(_, operand) { copies_values(from, to, nodes, operand) }
  if from.at(node) is :binary(op, left, right) {
    copies_values(from, to, nodes, left)
    copies_values(from, to, nodes, right)
    prove every event: Event {
      identical(to.value(nodes[node], event), from.value(node, event))
    } by {
      order_is_ignored(op, from.value(left, event), from.value(right, event))
    }
  }
}

proof fn order_is_ignored(op: Binary, a: F64, b: F64) {
  claim if op.is_commutative { identical(op.of(a, b), op.of(b, a)) }
}
