import ./events { Event, Kind, Momentum, Particle }

const muon1: Group = [:slot(Slot { kind: :muon, rank: 0 })]
const muon2: Group = [:slot(Slot { kind: :muon, rank: 1 })]
const muon3: Group = [:slot(Slot { kind: :muon, rank: 2 })]

// A muon, from the coordinates that physicists use. Its momentum leaves out its mass.
fn muon(pt: F64, eta: F64, phi: F64, charge: F64) -> Particle {
  momentum = Momentum {
    energy: pt * eta.cosh(),
    x: pt * phi.cos(),
    y: pt * phi.sin(),
    z: pt * eta.sinh(),
  }

  Particle { kind: :muon, charge, momentum }
}

// The two muons are on either side of phi = pi.
fn value_of(build: fn(edit Graph) -> Node) -> F64 {
  particles: List<Particle> = [muon(50.0, 1.0, 3.0, 1.0), muon(40.0, -0.5, -2.5, -1.0)]
  var graph = Graph.new()
  node = build(edit graph)
  graph.evaluate([Event { number: 0, particles, missing_x: 3.0, missing_y: -4.0 }])[node]
    .values()[0]
}

fn property(wanted: Property, group: Group) -> F64 {
  value_of(graph => wanted.of(edit graph, group))
}

test "a particle's properties are the ones it was made from" {
  expect property(:pt, muon2).is_near(40.0, 1e-9)
  expect property(:eta, muon2).is_near(-0.5, 1e-9)
  expect property(:phi, muon2).is_near(-2.5, 1e-9)
  expect property(:energy, muon1).is_near(50.0 * 1.0.cosh(), 1e-9)
  expect property(:mass, each(muon1, muon2)) == 0.10566
  expect property(:charge, muon2) == -1.0
  expect value_of(graph => missing_pt(edit graph)) == 5.0
}

test "a pair's mass agrees with the textbook formula" {
  expected = (2.0 * 50.0 * 40.0 * (1.5.cosh() - 5.5.cos())).sqrt()
  expect property(:mass, muon1 + muon2).is_near(expected, 1e-9)
  expect property(:charge, muon1 + muon2) == 0.0
  expect property(:mass, each(muon1 + muon1, muon2 + muon2)).is_near(0.0, 1e-5)
}

test "an angle is measured the short way round" {
  (a, b) = each((muon1, muon2), (muon2, muon1))
  angle = math.tau - 5.5
  expect value_of(graph => Separation.delta_phi.between(edit graph, a, b)).is_near(angle, 1e-9)
  expect value_of(graph => Separation.delta_r.between(edit graph, a, b))
    .is_near(angle.hypot(1.5), 1e-9)
}

test "everything about a particle that isn't there is undefined" {
  expect property(each(Property.all), each(muon3, muon1 + muon3)).is_nan()
  expect value_of(graph => Separation.delta_r.between(edit graph, muon1, muon3)).is_nan()
}

test "a pair's mass and pt share their sums, in whichever order the pair is written" {
  var graph = Graph.new()
  _ = Property.mass.of(edit graph, muon1 + muon2)
  size = graph.size()
  _ = Property.pt.of(edit graph, muon2 + muon1)
  expect graph.size() == size + 1
}
