fn pair_mass(a: Momentum, b: Momentum) -> F64 {
  (x, y, z) = (a.x + b.x, a.y + b.y, a.z + b.z)
  ((a.energy + b.energy).powi(2) - x * x - y * y - z * z).sqrt()
}

test "an event depends only on the seed and its number" (seed: Int, number: Size) {
  expect generate(seed, number) == generate(seed, number)
  expect generate(seed, number).missing_x != generate(seed, number + 1).missing_x
}

expect generate(1, 0).missing_x != generate(2, 0).missing_x

// If the set repeated itself even once, some twenty pairs of these would be the same collision.
test "a lap of the default set doesn't see the same collision twice" {
  var rng = random.new(1)
  numbers = Set.of(List.filled_by(20_000, _ => rng.below(10_000_000)))
  expect Set.of(numbers.map(number => generate(1, number).missing_x.bits())).size == numbers.size
}

test "the largest set doesn't start again at a round number" {
  base = each(2, 10)
  var number = 1
  while number < max_events {
    expect generate(1, number).missing_x != generate(1, 0).missing_x
    number *= base
  }
}

test "particles are within the detector's reach, in order of falling pt" {
  for number in 0..2000 {
    particles = generate(1, number).particles
    expect particles.map(particle => -particle.momentum.pt_squared()).is_sorted()
    for Particle { kind, momentum, .. } in particles {
      pt = momentum.pt_squared().sqrt()
      expect pt >= kind.min_pt and (momentum.z / pt).asinh().abs() <= kind.max_eta
    }
  }
}

test "a decay conserves mass and momentum" (seed: Int) {
  var collision = Collision { rng: random.new(seed) }
  parent = collision.produce(91.0)
  (a, b) = collision.decay(parent, 5.0)
  expect pair_mass(a, b).is_near(91.0, 1e-4)
  expect (a.x + b.x).is_near(parent.momentum.x, 1e-6)
  expect (a.z + b.z).is_near(parent.momentum.z, 1e-6)
}

test "muon pairs peak at the mass of the Z" {
  masses = List.filled_by(5000, number => generate(1, number)).filter_map(event => {
    pair_mass((try event.particle(:muon, 0)).momentum, (try event.particle(:muon, 1)).momentum)
  })

  expect masses.count(mass => 86.0 < mass < 96.0) > 10 * masses.count(mass => 66.0 < mass < 76.0)
}
