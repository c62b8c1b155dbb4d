// Answers several queries in one pass over some events, from one graph of all their calculations.
must only panic explicitly

import cores
import ./binnings { Binning }
import ./columns { Column }
import ./events { Event, Stretch, are_consecutive, max_events }
import ./formulas { Calculation, Graph, Node }
import ./loads
import ./queries { Query }
import ./tallies { Tally }

// Events are evaluated this many at a time, which keeps the columns in the processor's cache.
pub const batch_size = 256

// The cores share this many pieces of each stretch.
pub const piece_count = 16

// A query, in the nodes of the plan's graph.
data Question {
  each: Node?,
  quantity: Node,
  binning: Binning,
  conditions: List<Node>,
  query: ProofOnly<Query>,
}

// Whatever else is in the graph, the question's nodes have the same values as the query's.
spec fn Question.is_faithful(self, graph: Graph) -> Bool {
  query: Query = @query
  identical(@binning, query.binning)
    and graph.matches(@quantity, query.graph, query.quantity)
    and graph.shapes[@quantity] == queries.shape_for(@each)
    and match (@each, query.each) {
      (some(list), some(asked)) => graph.matches(list, query.graph, asked)
      (list, asked) => list is none and asked is none
    }
    and (every node in @conditions { graph.shapes.get(node) == :per_event })
    and @conditions.size == query.conditions.size
    and every i, node in @conditions { graph.matches(node, query.graph, query.conditions[i].node) }
}

pub type Plan { graph: Graph = Graph.new(), questions: List<Question> = [] }
  claim every question in @questions { question.is_faithful(@graph) }

pub spec fn Plan.queries(self) -> [Query] { @questions.map(question => question.query) }

pub fn Plan.new() -> Plan { Plan {} }

pub fn Plan.add(edit self, query: Query) {
  claim never panics
  claim identical(@queries(), (old self).queries() + [query])

  nodes = @graph.include(query.graph)
  conditions = query.conditions.map(condition => nodes[condition.node])
  @questions.push(Question {
    each: query.each.map(list => nodes[list]),
    quantity: nodes[query.quantity],
    binning: query.binning,
    conditions,
    query: proof_only(query),
  })
}

// Returns how many calculations are done for each event.
pub fn Plan.calculation_count(self) -> Size { @graph.size() }

// Returns about how many simple calculations those are worth, since some are done for each member.
pub fn Plan.work_per_event(self) -> Size { loads.of(@graph).usual }

pub fn Plan.query_count(self) -> Size { @questions.size }

// There's a tally for each of the plan's queries, in order.
pub spec fn Plan.is_asked_by(self, counts: [Tally]) -> Bool {
  counts.size == @questions.size
    and every i, tally in counts { identical(tally.query, @questions[i].query) }
}

// Returns a tally of the stretch for each query, in the order in which they were added.
pub fn Plan.count(self, seed: Int, stretch: Stretch) -> List<Tally> {
  claim @is_asked_by(result)
  claim every tally in result {
    are_consecutive(tally.events, seed, stretch.from, stretch.to)
  }

  pieces = stretch.pieces(stretch.size().ceil_div(piece_count))
  parts = cores.map(pieces, piece => @count_piece(seed, piece))
  var totals = parts[0]
  for part in 1..parts.size {
    invariant @is_asked_by(totals)
    invariant every tally in totals {
      are_consecutive(tally.events, seed, stretch.from, pieces[part - 1].to)
    }

    add_tallies(edit totals, parts[part])
  }

  totals
}

fn Plan.count_piece(self, seed: Int, piece: Stretch) -> List<Tally> {
  claim never panics
  claim @is_asked_by(result)
  claim every tally in result { are_consecutive(tally.events, seed, piece.from, piece.to) }

  // However many queries there are, each event is made once, in a batch, and each calculation is
  // done once for that batch.
  claim events.generate.calls.size == piece.size()
  claim Calculation.column.calls.size == @calculation_count() * Stretch.generate.calls.size

  var counts = @questions.map(
    question => Tally.new(question.binning, question.conditions.size, question.query)
  )
  batches = piece.pieces(batch_size)
  for done, batch in batches {
    spec reached = if done == 0 { piece.from } else { batches[done - 1].to }

    // Each query's tally has the piece's events up to this batch.
    invariant @is_asked_by(counts)
    invariant every tally in counts { are_consecutive(tally.events, seed, piece.from, reached) }
    invariant events.generate.calls.size == reached - piece.from

    @count_batch(edit counts, batch.generate(seed))
  }

  counts
}

fn Plan.count_batch(self, edit counts: [Tally], batch: [Event]) {
  require counts.size == @questions.size
  proved require @is_asked_by(counts)
  proved require every tally in counts { tally.events.size + batch.size <= max_events }

  claim @is_asked_by(counts)
  claim every i, tally in counts { identical(tally.events, (old counts)[i].events + batch) }

  claim Calculation.column.calls.size == @calculation_count()

  columns = @graph.evaluate(batch)
  for index, question in @questions {
    question.count(edit counts[index], batch, columns, proof_only(@graph))
  }
}

fn Question.count(
  self,
  edit tally: Tally,
  batch: [Event],
  columns: [Column],
  graph: ProofOnly<Graph>,
) {
  proved require @is_faithful(graph) and identical(tally.query, @query)
  proved require columns.size == graph.size() and graph.are_columns(batch, columns)
  proved require tally.events.size + batch.size <= max_events

  claim never panics
  claim identical(tally.events, old tally.events + batch) and identical(tally.query, @query)

  proof reads_entries(graph, self, batch, columns)
  prove every node in @conditions {
    columns[node] is :numbers(values) and graph.has_values(node, batch, values)
  }

  conditions = @conditions.map(node => columns[node].values())
  values = columns[@quantity].values()
  match @each {
    some(list) => tally.count(batch, conditions, values, columns[list].members().grouping.spans[..])
    none => tally.count(batch, conditions, values)
  }
}

fn add_tallies(edit totals: [Tally], more: [Tally]) {
  require more.size == totals.size
  proved require every i, tally in more {
    identical(tally.query, totals[i].query)
      and tally.events.size + totals[i].events.size <= max_events
  }

  claim never panics
  claim every i, total in totals {
    identical(total.query, (old totals)[i].query)
      and identical(total.events, (old totals)[i].events + more[i].events)
  }

  for index, tally in more { totals[index].add(tally) }
}

proof fn reads_entries(graph: Graph, question: Question, batch: [Event], columns: [Column]) {
  require question.is_faithful(graph),
    columns.size == graph.size(),
    graph.are_columns(batch, columns)

  spec query = question.query
  claim columns[question.quantity] is :numbers(values) and match question.each {
    some(list) => columns[list] is :list(groups)
      and tallies.has_entries(query, batch, values, groups.grouping.spans[..])
    none => tallies.has_entries(query, batch, values, none)
  }

  if question.each is some(list)
      and query.each is some(asked)
      and columns[list] is :list(groups)
      and columns[question.quantity] is :numbers(values) {
    prove every row, span in groups.grouping.spans {
      identical(values[span.from..span.to], query.values(batch[row]))
    }
  }
}
