// The made-up collisions. An event depends only on the seed and its own number, so the scan makes
// each one as it comes to it, and a set of any size takes no memory. Energies are in GeV.
must only panic explicitly

import math { tau }
import random { Rng }

// Each kind has the detector's relative error in momentum, and the least pt and the greatest |eta|
// at which it's detected.
pub table Kind | mass: F64 | resolution: F64 | min_pt: F64 | max_eta: F64 {
  muon         | 0.10566   | 0.015           | 3.0         | 2.4
  electron     | 0.000511  | 0.025           | 5.0         | 2.5
  photon       | 0.0       | 0.015           | 10.0        | 2.5
  jet          | 5.0       | 0.1             | 20.0        | 4.5
}

pub data Momentum { energy: F64, x: F64, y: F64, z: F64 }
pub data Particle { kind: Kind, charge: F64, momentum: Momentum }

// `particles` has those that were detected, in order of falling pt.
pub data Event { number: Int, particles: List<Particle>, missing_x: F64, missing_y: F64 }

pub const max_events = 1_000_000_000_000

pub type EventCount = Int where 1 <= it <= max_events

// The events whose numbers are in `from..to`.
pub data Stretch { from: Int, to: Int } where 0 <= from < to <= max_events

pub fn Stretch.size(self) -> Int { @to - @from }

// Cuts the stretch into consecutive pieces of `size` events, of which the last may be shorter.
pub fn Stretch.pieces(self, size: EventCount) -> List<Stretch> {
  claim never panics

  // The pieces follow one another, with no gap or overlap, from this one's start to its end.
  claim result.size >= 1 and result[0].from == @from and result[result.size - 1].to == @to
  claim every i in 1..result.size { result[i].from == result[i - 1].to }
  claim every piece in result { @from <= piece.from }

  var pieces = List<Stretch>(), from = @from
  while from < @to {
    to = min(from + size, @to)
    pieces.push(Stretch { from, to })
    from = to
  }

  pieces
}

// Finds the particle that has `rank` others of its kind ahead of it.
pub fn Event.particle(self, kind: Kind, rank: Int) -> read Particle? {
  var ahead = 0
  for particle in @particles {
    if particle.kind != kind { continue }
    if ahead == rank { return particle }
    ahead += 1
  }

  none
}

type Process = z | w | j_psi | upsilon | lepton_pair | higgs | photon_pair | z_pair | jet_pair

table process_at(per_thousand: Int) -> Process {
  0..=249   => :z
  250..=399 => :w
  400..=479 => :j_psi
  480..=509 => :upsilon
  510..=709 => :lepton_pair
  710..=712 => :higgs
  713..=839 => :photon_pair
  840..=859 => :z_pair
  else      => :jet_pair
}

pub fn Stretch.generate(self, seed: Int) -> List<Event> {
  claim are_consecutive(result, seed, @from, @to)
  claim generate.calls.size == @size()

  List.filled_by(@size(), offset => generate(seed, @from + offset))
}

// These are the seed's events whose numbers are in `from..to`, in order.
pub spec fn are_consecutive(events: [Event], seed: Int, from: Int, to: Int) -> Bool {
  events.size == to - from
    and every i, event in events { event.number == from + i and event.is_from(seed) }
}

// This is the seed's event of its number.
pub spec fn Event.is_from(self, seed: Int) -> Bool {
  generate(seed, @number) returns _ and identical(generate(seed, @number), self)
}

// Returns the event that has this number.
pub fn generate(seed: Int, number: Int) -> Event {
  claim result.number == number

  // Each event has its own stream of random numbers, so none is a repeat of another.
  claim before random.stream(set, index) { set == seed and index == number }

  var collision = Collision { rng: random.stream(seed, number) }
  collision.simulate()
  Collision { particles, missing_x, missing_y, .. } = take collision
  var sorted = particles
  sorted.sort_with((a, b) => a.momentum.pt_squared() > b.momentum.pt_squared())
  Event { number, particles: sorted, missing_x, missing_y }
}

type Collision {
  rng: Rng,
  particles: List<Particle> = [],
  missing_x: F64 = 0.0,
  missing_y: F64 = 0.0,
}

fn Collision.simulate(edit self) {
  match process_at(@rng.below(1000)) {
    :z => @detect_pair(@lepton_kind(), @produce(@resonance(91.19, 2.5)))
    :w => @detect_lepton_and_neutrino(@produce(@resonance(80.38, 2.1)))
    :j_psi => @detect_pair(:muon, @produce(3.097))
    :upsilon => @detect_pair(:muon, @produce(9.46))
    :lepton_pair => @detect_pair(@lepton_kind(), @produce(1.0 + @exponential(25.0)))
    :higgs => @detect_pair(:photon, @produce(125.0))
    :photon_pair => @detect_pair(:photon, @produce(50.0 + @exponential(40.0)))
    :z_pair => for _ in 0..2 {
      @detect_pair(@lepton_kind(), @produce(@resonance(91.19, 2.5)))
    }
    :jet_pair => @detect_pair(:jet, @produce(60.0 + @exponential(120.0)))
  }

  while @rng.chance(0.3) { @detect(:jet, 0.0, @produce(Kind.jet.mass).momentum) }
  @missing_x += 5.0 * @rng.normal()
  @missing_y += 5.0 * @rng.normal()
}

fn Collision.lepton_kind(edit self) -> Kind {
  if @rng.chance(0.5) { :muon } else { :electron }
}

fn Collision.exponential(edit self, mean: F64) -> F64 { -mean * (1.0 - @rng.float()).ln() }

// Draws a mass from a Breit-Wigner peak, without the tails that are over 25 widths away.
fn Collision.resonance(edit self, mass: F64, width: F64) -> F64 {
  mass + width / 2.0 * (3.1 * (@rng.float() - 0.5)).tan()
}

// A particle that decays before it reaches the detector.
data Parent { mass: F64, momentum: Momentum }

fn Collision.produce(edit self, mass: F64) -> Parent {
  pt = @exponential(18.0)
  phi = tau * @rng.float()
  z = (mass * mass + pt * pt).sqrt() * (1.3 * @rng.normal()).sinh()
  Parent { mass, momentum: with_mass(mass, pt * phi.cos(), pt * phi.sin(), z) }
}

// Splits the parent into two particles of equal mass, which are back to back in its own frame.
fn Collision.decay(edit self, parent: Parent, mass: F64) -> (Momentum, Momentum) {
  size = (parent.mass * parent.mass / 4.0 - mass * mass).sqrt()
  cosine = 2.0 * @rng.float() - 1.0
  across = size * (1.0 - cosine * cosine).sqrt()
  phi = tau * @rng.float()
  (x, y, z) = (across * phi.cos(), across * phi.sin(), size * cosine)
  (parent.boost(with_mass(mass, x, y, z)), parent.boost(with_mass(mass, -x, -y, -z)))
}

// Takes a momentum from the parent's frame to the detector's.
fn Parent.boost(self, child: Momentum) -> Momentum {
  Momentum { energy, x, y, z } = @momentum
  boosted = (energy * child.energy + x * child.x + y * child.y + z * child.z) / @mass
  share = (child.energy + boosted) / (energy + @mass)
  Momentum {
    energy: boosted,
    x: child.x + share * x,
    y: child.y + share * y,
    z: child.z + share * z,
  }
}

fn Collision.detect_pair(edit self, kind: Kind, parent: Parent) {
  (first, second) = @decay(parent, kind.mass)
  is_charged = kind is :muon | :electron
  @detect(kind, if is_charged { 1.0 } else { 0.0 }, first)
  @detect(kind, if is_charged { -1.0 } else { 0.0 }, second)
}

fn Collision.detect_lepton_and_neutrino(edit self, parent: Parent) {
  (lepton, neutrino) = @decay(parent, 0.0)
  @detect(@lepton_kind(), if @rng.chance(0.5) { 1.0 } else { -1.0 }, lepton)
  @miss(neutrino)
}

// Measures a particle, with the detector's error, or else counts it as missing momentum.
fn Collision.detect(edit self, kind: Kind, charge: F64, actual: Momentum) {
  scale = 1.0 + kind.resolution * @rng.normal()
  momentum = with_mass(kind.mass, scale * actual.x, scale * actual.y, scale * actual.z)
  pt = momentum.pt_squared().sqrt()
  if pt < kind.min_pt or momentum.z.abs() > pt * kind.max_eta.sinh() { return @miss(actual) }
  @particles.push(Particle { kind, charge, momentum })
}

fn Collision.miss(edit self, momentum: Momentum) {
  @missing_x += momentum.x
  @missing_y += momentum.y
}

fn with_mass(mass: F64, x: F64, y: F64, z: F64) -> Momentum {
  Momentum { energy: (mass * mass + x * x + y * y + z * z).sqrt(), x, y, z }
}

fn Momentum.pt_squared(self) -> F64 { @x * @x + @y * @y }
