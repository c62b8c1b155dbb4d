// Answers several queries in one pass over some events, from one graph of all their calculations.
import ./events { Stretch }
import ./formulas { Graph, Node }
import ./queries { Query }
import ./tallies { Binning, Tally }

// Events are evaluated this many at a time, which keeps the columns in the processor's cache.
const batch_size = 256

// A query, in the nodes of the plan's graph.
data Question { quantity: Node, binning: Binning, conditions: List<Node> }

pub type Plan { graph: Graph = Graph.new(), questions: List<Question> = [] }

pub fn Plan.new() -> Plan { Plan {} }

pub fn Plan.add(edit self, query: Query) {
  nodes = @graph.include(query.graph)
  conditions = query.conditions.map(condition => nodes[condition.node])
  @questions.push(Question { quantity: nodes[query.quantity], binning: query.binning, conditions })
}

// Returns how many calculations are done for each event.
pub fn Plan.calculation_count(self) -> Size { @graph.size() }

// Returns a tally of the stretch for each query, in the order in which they were added.
pub fn Plan.count(self, seed: Int, stretch: Stretch) -> List<Tally> {
  var counts = @questions.map(question => Tally.new(question.binning, question.conditions.size))
  for batch in stretch.pieces(batch_size) {
    columns =
      @graph.evaluate(List.filled_by(batch.size(), i => events.generate(seed, batch.from + i)))
    for index, question in @questions {
      conditions = question.conditions.map(node => columns[node][..])
      counts[index].count(conditions, columns[question.quantity])
    }
  }

  counts
}
