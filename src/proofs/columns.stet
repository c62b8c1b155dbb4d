// Why the columns of a batch have what their nodes mean for each event.
part of formulas

// An event's rows of a column have the values for its members.
proof fn has_values_over(
  graph: Graph,
  node: Int,
  list: Int,
  events: [Event],
  groups: Groups<Member>,
  values: [F64],
  row: Int,
) {
  require graph.has_members(list, events, groups),
    graph.has_member_values(node, events, groups, values)
  require 0 <= row < events.size

  spec span = groups.grouping.spans[row]
  claim identical(values[span.from..span.to], graph.values_over(node, list, events[row], none))
}

proof fn has_couples(graph: Graph, events: [Event], columns: [Column], node: Int) {
  require graph.are_columns(events, columns), 0 <= node < columns.size

  claim if graph.shapes[node] is :couples(a, b) {
    columns[node] is :couples(couples)
      and columns.get(a) is some(:list(outer))
      and columns.get(b) is some(:list(inner))
      and graph.has_members(a, events, outer)
      and graph.has_members(b, events, inner)
      and are_couples(couples, outer, inner)
      and every row, inner_row in couples.items {
        inner_row < inner.items.size
          and inner.grouping.owners[inner_row]
            == outer.grouping.owners[couples.grouping.owners[row]]
      }
  }
}

// An outer member's rows of a column have the values for the inner members of its event.
proof fn has_values_for_outer(
  graph: Graph,
  node: Int,
  list: Int,
  events: [Event],
  outer: Groups<Member>,
  inner: Groups<Member>,
  couples: Groups<Size>,
  values: [F64],
  row: Int,
) {
  require graph.has_members(list, events, inner), are_couples(couples, outer, inner)
  require graph.has_couple_values(node, events, outer, inner, couples, values)
  require 0 <= row < outer.items.size

  spec span = couples.grouping.spans[row]
  spec event = outer.grouping.owners[row]
  claim identical(
    values[span.from..span.to],
    graph.values_over(node, list, events[event], outer.items[row]),
  )
}

proof fn reduces(graph: Graph, events: [Event], columns: [Column], totals: [F64]) {
  require columns.size < graph.size(), graph.are_columns(events, columns)
  require graph.at(columns.size) is :reduce(reduction, groups, operand)
    and columns[operand] is :numbers(values)
    and columns[groups] is not :numbers(_)
    and totals.size == columns[groups].grouping().spans.size
    and every i, span in columns[groups].grouping().spans {
      span.to <= values.size and identical(totals[i], reduction.of(values[span.from..span.to]))
    }

  spec node = columns.size
  claim if graph.shapes[node] is :per_member(list) {
    columns.get(list) is some(:list(outer)) and graph.has_member_values(node, events, outer, totals)
  } else {
    graph.shapes[node] is :per_event and graph.has_values(node, events, totals)
  }

  if graph.at(node) is :reduce(_, groups, operand) and columns[operand] is :numbers(values) {
    prove graph.is_column(groups, events, columns, columns[groups])
    prove graph.is_column(operand, events, columns, columns[operand])
    if columns[groups] is :list(list) {
      prove every row, event in events { identical(totals[row], graph.value(node, event)) } by {
        has_values_over(graph, operand, groups, events, list, values, row)
      }
    }

    has_couples(graph, events, columns, groups)
    if graph.shapes[groups] is :couples(a, b)
        and columns[groups] is :couples(couples)
        and columns[a] is :list(outer)
        and columns[b] is :list(inner) {
      prove graph.at(groups) == :couples(a, b)
      prove every row, member in outer.items {
        identical(totals[row], graph.value_for(node, events[outer.grouping.owners[row]], Focus {
          member,
        }))
      } by {
        has_values_for_outer(graph, operand, b, events, outer, inner, couples, values, row)
      }
    }
  }
}
