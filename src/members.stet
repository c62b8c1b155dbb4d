// The members of a list, such as an event's jets, and what can be read from one.
must only panic explicitly

import ./events { Event, Kind, Particle }

// A particle, by its position among its event's.
pub type Member = single(Int)

pub type Component = energy | x | y | z | charge
pub type Field = mass | component(Component)

pub fn Component.of(self, particle: Particle) -> F64 {
  match self {
    :energy => particle.momentum.energy
    :x => particle.momentum.x
    :y => particle.momentum.y
    :z => particle.momentum.z
    :charge => particle.charge
  }
}

// The result is undefined if the event has no such member.
pub fn Member.read(self, field: Field, event: Event) -> F64 {
  :single(position) = self
  particle = event.particles.get(position) else return F64.nan()
  match field {
    :mass => particle.kind.mass
    :component(component) => component.of(particle)
  }
}

// Returns the event's particles of this kind, in order of falling pt.
pub fn of_kind(kind: Kind, event: Event) -> List<Member> {
  claim result == first_of_kind(kind, event, event.particles.size)

  var members = List<Member>()
  for position, particle in event.particles {
    invariant members == first_of_kind(kind, event, position)

    if particle.kind == kind { members.push(:single(position)) }
  }

  members
}

// Those of the event's first `count` particles that are of this kind.
pub spec fn first_of_kind(kind: Kind, event: Event, count: Size) -> [Member] {
  require count <= event.particles.size

  claim every member: Member {
    result.count_of(member)
      == Int(member is :single(at) and 0 <= at < count and event.particles[at].kind == kind)
  }

  if count == 0 { return [] }
  first_of_kind(kind, event, count - 1)
    + if event.particles[count - 1].kind == kind { [:single(count - 1)] } else { [] }
}
