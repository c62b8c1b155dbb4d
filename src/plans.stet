// Answers several queries in one pass over some events, from one graph of all their calculations.
import cores
import ./events { Event, Stretch }
import ./formulas { Calculation, Graph, Node }
import ./queries { Query }
import ./tallies { Binning, Tally }

// Events are evaluated this many at a time, which keeps the columns in the processor's cache.
const batch_size = 256

// The cores share this many pieces of each stretch.
const piece_count = 16

// A query, in the nodes of the plan's graph.
data Question { quantity: Node, binning: Binning, conditions: List<Node> }

pub type Plan { graph: Graph = Graph.new(), questions: List<Question> = [] }

pub fn Plan.new() -> Plan { Plan {} }

pub fn Plan.add(edit self, query: Query) {
  nodes = @graph.include(query.graph)
  conditions = query.conditions.map(condition => nodes[condition.node])
  @questions.push(Question { quantity: nodes[query.quantity], binning: query.binning, conditions })
}

// Returns how many calculations are done for each event.
pub fn Plan.calculation_count(self) -> Size { @graph.size() }

pub fn Plan.query_count(self) -> Size { @questions.size }

// Returns a tally of the stretch for each query, in the order in which they were added.
pub fn Plan.count(self, seed: Int, stretch: Stretch) -> List<Tally> {
  claim result.size == @query_count()
  claim every tally in result { tally.event_numbers == range_list(stretch.from, stretch.to) }

  pieces = stretch.pieces(stretch.size().ceil_div(piece_count))
  parts = cores.map(pieces, piece => @count_piece(seed, piece))
  var totals = parts[0]
  for part in 1..parts.size {
    invariant every tally in totals {
      tally.event_numbers == range_list(stretch.from, pieces[part - 1].to)
    }

    add_tallies(edit totals, parts[part])
    proof range_list_join(stretch.from, pieces[part].from, pieces[part].to)
  }

  totals
}

fn Plan.count_piece(self, seed: Int, piece: Stretch) -> List<Tally> {
  claim result.size == @query_count()
  claim every tally in result { tally.event_numbers == range_list(piece.from, piece.to) }

  // However many queries there are, each event is made once, in a batch, and each calculation is
  // done once for that batch.
  claim events.generate.calls.size == piece.size()
  claim Calculation.column.calls.size == @calculation_count() * Stretch.generate.calls.size

  var counts = @questions.map(question => Tally.new(question.binning, question.conditions.size))
  batches = piece.pieces(batch_size)
  for done, batch in batches {
    spec reached = if done == 0 { piece.from } else { batches[done - 1].to }

    invariant every tally in counts { tally.event_numbers == range_list(piece.from, reached) }
    invariant events.generate.calls.size == reached - piece.from

    @count_batch(edit counts, batch.generate(seed))
  }

  counts
}

fn Plan.count_batch(self, edit counts: [Tally], batch: [Event]) {
  require counts.size == @questions.size

  claim every i in 0..counts.size {
    counts[i].event_numbers == (old counts)[i].event_numbers + batch.map(event => event.number)
  }

  claim Calculation.column.calls.size == @calculation_count()

  columns = @graph.evaluate(batch)
  for index, question in @questions {
    conditions = question.conditions.map(node => columns[node][..])
    counts[index].count(batch, conditions, columns[question.quantity])
  }
}

fn add_tallies(edit totals: [Tally], more: [Tally]) {
  require more.size == totals.size

  claim every i in 0..totals.size {
    totals[i].event_numbers == (old totals)[i].event_numbers + more[i].event_numbers
  }

  for index, tally in more { totals[index].add(tally) }
}
