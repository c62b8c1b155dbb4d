import ./events
import ./helpers { query }

test "a call with no members has a word for each calculation" {
  graph = query("mass(muon1 + muon2) bins 1 from 0 to 1 where met > 5").graph
  expect of(graph) == Load { usual: graph.size(), busiest: 0 }
}

test "on average, no column has more rows than its estimate, even with every particle and pair" {
  (outer, inner) = (each("a", "b"), each("a", "b"))
  graph = query(
    "pick a from muons, electrons, photons, jets; pick b from as, pairs of as; pick c from {outer}s;"
      + " each c: sum({inner}: pt(c)) bins 1 from 0 to 1"
  ).graph

  columns = graph.evaluate(List.filled_by(2000, number => events.generate(1, number)))
  for node, shape in graph.shapes {
    if shape is :per_member(groups) | :per_couple(groups) {
      expect columns[node].values().size <= 2000 * Int(width_of(graph, groups).usual)
    }
  }
}
