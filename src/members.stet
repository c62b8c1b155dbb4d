// The members of a list, such as an event's jets, and what can be read from one.
must only panic explicitly

import ./events { Event, Kind, Particle }

// A particle or a pair, by position among its event's particles. A pair has the earlier one first,
// so it's the same member whichever list it was made from.
pub type Member = single(Int) | pair(Int, Int)

pub type Component = energy | x | y | z | charge
pub type Field = mass | component(Component)

pub fn Component.of(self, particle: Particle) -> F64 {
  match self {
    :energy => particle.momentum.energy
    :x => particle.momentum.x
    :y => particle.momentum.y
    :z => particle.momentum.z
    :charge => particle.charge
  }
}

// The result is undefined if the event has no such member.
pub fn Member.read(self, field: Field, event: Event) -> F64 {
  match (self, field) {
    (_, :component(component)) => @total(component, event)
    (:single(position), :mass) => event.particles.get(position)?.kind.mass else F64.nan()

    // This rounds just as the mass of a sum that's written in a formula does.
    (:pair(_, _), :mass) => {
      (energy, z) = (@total(:energy, event), @total(:z, event))
      max(energy * energy - (@pt_squared(event) + z * z), 0.0).sqrt()
    }
  }
}

fn Member.total(self, component: Component, event: Event) -> F64 {
  match self {
    :single(position) => component.at(position, event)
    :pair(first, second) => component.at(first, event) + component.at(second, event)
  }
}

fn Component.at(self, position: Int, event: Event) -> F64 {
  @of(event.particles.get(position) else return F64.nan())
}

fn Member.pt_squared(self, event: Event) -> F64 {
  (x, y) = (@total(:x, event), @total(:y, event))
  x * x + y * y
}

// Returns the event's particles of this kind, in order of falling pt.
pub fn of_kind(kind: Kind, event: Event) -> List<Member> {
  claim result == first_of_kind(kind, event, event.particles.size)

  var members = List<Member>()
  for position, particle in event.particles {
    if particle.kind == kind { members.push(:single(position)) }
  }

  members
}

// Those of the event's first `count` particles that are of this kind.
pub spec fn first_of_kind(kind: Kind, event: Event, count: Size) -> [Member] {
  require count <= event.particles.size

  claim every member: Member {
    result.count_of(member)
      == Int(member is :single(at) and 0 <= at < count and event.particles[at].kind == kind)
  }

  if count == 0 { return [] }
  first_of_kind(kind, event, count - 1)
    + if event.particles[count - 1].kind == kind { [:single(count - 1)] } else { [] }
}

// Returns every two different particles of a list, once.
pub fn pairs(list: [Member], event: Event) -> List<Member> {
  claim result == pairs_among(list, event.particles.size)

  var members = List<Member>()
  for second in 0..event.particles.size {
    if not list.has(:single(second)) { continue }
    for first in 0..second {
      invariant members == pairs_among(list, second) + pairs_with(second, list, first)

      if list.has(:single(first)) { members.push(:pair(first, second)) }
    }
  }

  members
}

// The pairs of those of a list's particles that are among their event's first `count`.
pub spec fn pairs_among(list: [Member], count: Size) -> [Member] {
  claim every member: Member {
    result.count_of(member) == Int(
      member is :pair(a, b) and 0 <= a < b < count and list.has(:single(a)) and list.has(:single(b))
    )
  }

  if count == 0 { return [] }
  last = count - 1
  pairs_among(list, last) + if list.has(:single(last)) { pairs_with(last, list, last) } else { [] }
}

spec fn pairs_with(second: Size, list: [Member], count: Size) -> [Member] {
  claim every member: Member {
    result.count_of(member)
      == Int(member is :pair(a, b) and 0 <= a < count and list.has(:single(a)) and b == second)
  }

  if count == 0 { return [] }
  last = count - 1
  pairs_with(second, list, last) + if list.has(:single(last)) { [:pair(last, second)] } else { [] }
}

// Returns the members that are in either list, with those that are in both only once.
pub fn union(first: [Member], second: [Member]) -> List<Member> {
  claim result == in_either(first, second)

  var members = copy first
  for member in second {
    if not first.has(member) { members.push(member) }
  }

  members
}

pub spec fn in_either(first: [Member], second: [Member]) -> [Member] {
  claim every member: Member {
    result.count_of(member)
      == if first.has(member) { first.count_of(member) } else { second.count_of(member) }
  }

  first + second.filter(member => not first.has(member))
}

// Returns the members whose condition is true, by rising key and then by falling pt.
pub fn pick(members: [Member], conditions: [F64], keys: [F64], event: Event) -> List<Member> {
  require conditions.size == members.size, keys.size == members.size

  claim result == picked(members, conditions, keys, event)

  var chosen = List<Candidate>()
  for index, member in members {
    invariant identical(chosen, first_picked(members, conditions, keys, event, index))

    if conditions[index] != 1.0 { continue }
    candidate = Candidate { member, key: keys[index], pt_squared: member.pt_squared(event) }
    place = chosen.find_where(other => candidate.goes_before(other)) else chosen.size
    chosen.insert(place, candidate)
  }

  chosen.map(candidate => candidate.member)
}

pub spec fn picked(members: [Member], conditions: [F64], keys: [F64], event: Event) -> [Member] {
  require conditions.size == members.size, keys.size == members.size

  claim every member: Member {
    result.count_of(member)
      == range_list(0, members.size).count(i => members[i] == member and conditions[i] == 1.0)
  }

  first_picked(members, conditions, keys, event, members.size).map(candidate => candidate.member)
}

// What a pick makes of its source's first `count` members.
spec fn first_picked(
  members: [Member],
  conditions: [F64],
  keys: [F64],
  event: Event,
  count: Int,
) -> [Candidate] {
  require 0 <= count <= members.size, conditions.size == members.size, keys.size == members.size
  decreases count

  claim every member: Member {
    result.count(candidate => candidate.member == member)
      == range_list(0, count).count(i => members[i] == member and conditions[i] == 1.0)
  }

  claim every i in 1..result.size { result[i - 1].may_precede(result[i]) }

  if count == 0 { return [] }
  last = count - 1
  earlier = first_picked(members, conditions, keys, event, last)
  if conditions[last] != 1.0 { return earlier }
  new = Candidate {
    member: members[last],
    key: keys[last],
    pt_squared: members[last].pt_squared(event),
  }

  place = earlier.find_where(other => new.goes_before(other)) else earlier.size
  earlier[..place] + [new] + earlier[place..]
}

data Candidate { member: Member, key: F64, pt_squared: F64 }

// Members go by rising key, with undefined ones last, and by falling pt in a tie.
spec fn Candidate.may_precede(self, next: Candidate) -> Bool {
  match (@key.is_nan(), next.key.is_nan()) {
    (false, true) => true
    (true, false) => false
    (true, true) => not (@pt_squared < next.pt_squared)
    (false, false) => @key < next.key or (@key == next.key and not (@pt_squared < next.pt_squared))
  }
}

fn Candidate.goes_before(self, other: Candidate) -> Bool {
  if @key.is_nan() != other.key.is_nan() { return other.key.is_nan() }
  @key < other.key or (not (other.key < @key) and @pt_squared > other.pt_squared)
}
