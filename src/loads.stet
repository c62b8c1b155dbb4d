// Estimates of the work and memory that a graph needs. A calculation counts once towards the
// limits, but one on members has a row for each of them. Nothing here limits what's calculated.
must only panic explicitly

import ./formulas { Graph, Node }

// The rows that a column has for an average event, rounded up, and the extra ones for an event of
// 20 particles. There's about one chance in 100,000 that the largest set has a busier event.
table Width              | usual: u8 | busiest: u16 {
  event                  | 1         | 0
  particles              | 2         | 20
  pairs                  | 4         | 210
  particles_by_particles | 4         | 400
  particles_by_pairs     | 8         | 4200
  pairs_by_pairs         | 16        | 44_100
}

// How many words of 8 bytes are written for an average event, and how many more for the busiest.
pub data Load { usual: Size = 0, busiest: Size = 0 }

pub fn of(graph: Graph) -> Load {
  claim result.usual <= 200 * graph.size() and result.busiest <= 600_000 * graph.size()

  var load = Load {}
  for node, shape in graph.shapes {
    // A row of a list or of couples also says where it belongs, and those columns grow by doubling.
    (words, width) = match shape {
      :per_event => (1, Width.event)
      :per_member(groups) | :per_couple(groups) => (1, width_of(graph, groups))
      :list(_) | :couples(_, _) => (12, width_of(graph, node))
    }

    load.usual += words * Int(width.usual)
    load.busiest += words * Int(width.busiest)
  }

  load
}

fn width_of(graph: Graph, groups: Node) -> Width {
  require groups < graph.shapes.size

  if graph.shapes[groups] is not :couples(outer, inner) {
    return if graph.has_pairs(groups) { :pairs } else { :particles }
  }

  match (graph.has_pairs(outer), graph.has_pairs(inner)) {
    (false, false) => :particles_by_particles
    (true, true) => :pairs_by_pairs
    else => :particles_by_pairs
  }
}
