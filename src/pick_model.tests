// A slow, plain model of a call that has picks. Like model.tests, it looks at one event at a time,
// shares nothing, and uses none for an undefined value.
import ./events { Event, Kind, Momentum }
import ./model { Answer, Place, Small }

// A list, counting back from the latest pick, and then through the kinds.
pub type Which = Int where 0 <= it <= 4

// Where the rules don't allow one of these, it's written as something simpler.
pub type Body = ranked(Which, Place) | subject | term

pub type Leaf = pt(Body) | charge(Body) | mass(Body) | joint_mass(Body, Body) | count(Which)
pub type Term = leaf(Leaf) | root(Body) | minus(Leaf, Leaf) | over(Leaf, Leaf)
pub type Quantity = term(Term) | sum(Which, Term) | less_sum(Leaf, Which, Term)
pub type Test = above(Quantity, Small) | any(Which, Term, Small) | not_any(Which, Term, Small)

pub data Source { list: Which, is_paired: Bool }
pub type Sources = List<Source> where 1 <= it.size <= 3
pub data Pick { sources: Sources, condition: Test?, key: Quantity? }
pub type Picks = List<Pick> where 1 <= it.size <= 3

// Its histogram has 8 bins from 2 to 66.
pub data Analysis { picks: Picks, each: Which?, quantity: Quantity, cut: Test? }

// Returns this call, and others that show each of its picks' members and which of them comes first.
pub fn Analysis.with_probes(self) -> List<Analysis> {
  var calls: List<Analysis> = [self]
  for which in 0..@picks.size {
    for (each, body) in [(some(which), Body.subject), (none, :ranked(which, 1))] {
      calls.push(Analysis { picks: @picks, each, quantity: :term(:leaf(:pt(body))), cut: none })
    }
  }

  calls
}

// The names that a formula may use.
data Scope { lists: List<Text>, subject: Text? = none, term: Text? = none }

fn Scope.list(self, which: Which) -> Text { @lists[@lists.size - 1 - which % @lists.size] }

// Returns the scope inside a sum or an any, whose name can't be the subject's.
fn Scope.inside(self, which: Which) -> Scope {
  term = @list(which)
  Scope { ..self, term: if @subject == term { @list((which + 1) % 4) } else { term } }
}

fn Scope.term_name(self) -> Text { @term else panic("this isn't in a sum or an any") }

// Returns the name of a body's member, if it stands for one.
fn Scope.bound(self, body: Body) -> Text? {
  match body {
    :ranked(_, _) => none
    :subject => @subject else @term
    :term => @term else @subject
  }
}

fn Body.rank(self) -> (Which, Place) {
  if self is :ranked(which, place) { (which, place) } else { (0, 1) }
}

fn scope_after(pick_count: Int) -> Scope {
  Scope {
    lists: ["photon", "electron", "muon", "jet", "a", "b", "c"][..4 + pick_count].map(
      name => "{name}"
    ),
  }
}

fn Analysis.pairs_up(self, index: Int, source: Source) -> Bool {
  source.is_paired and not @is_from_pairs(scope_after(index).list(source.list))
}

fn Analysis.is_from_pairs(self, name: Str) -> Bool {
  index = ["a", "b", "c"].find(name) else return false
  @picks[index].sources.any(
    source => source.is_paired or @is_from_pairs(scope_after(index).list(source.list))
  )
}

fn judging(index: Int) -> Scope {
  Scope { ..scope_after(index), subject: scope_after(index + 1).list(0) }
}

pub fn Analysis.written(self) -> Text {
  var text = ""
  for index, pick in @picks {
    scope = judging(index)
    sources = pick.sources.map(
      source => "{if @pairs_up(index, source) { "pairs of " } else { "" }}{scope.list(source.list)}s"
    )
    text.add("pick {scope_after(index + 1).list(0)} from {sources.join(", ")}")
    if pick.condition is some(test) { text.add(" if {test.written(scope)}") }
    if pick.key is some(key) { text.add(" by {key.written(scope)}") }
    text.add("; ")
  }

  scope = scope_after(@picks.size)
  subject = @each.map(which => scope.list(which))
  if subject is some(name) { text.add("each {name}: ") }
  text.add("{@quantity.written(Scope { ..scope, subject })} bins 8 from 2 to 66")
  if @cut is some(test) { text.add(" where {test.written(scope)}") }
  text
}

fn Body.written(self, scope: Scope) -> Text {
  scope.bound(self) else "{scope.list(@rank().0)}{@rank().1}"
}

fn Leaf.written(self, scope: Scope) -> Text {
  match self {
    :pt(body) => "pt({body.written(scope)})"
    :charge(body) => "charge({body.written(scope)})"
    :mass(body) => "mass({body.written(scope)})"
    :joint_mass(a, b) => "mass({a.written(scope)} + {b.written(scope)})"
    :count(which) => "{scope.list(which)}s"
  }
}

fn Term.written(self, scope: Scope) -> Text {
  match self {
    :leaf(leaf) => leaf.written(scope)
    :root(body) => "sqrt(pt({body.written(scope)}) - 35)"
    :minus(a, b) => "{a.written(scope)} - {b.written(scope)}"
    :over(a, b) => "{a.written(scope)} / {b.written(scope)}"
  }
}

fn Term.written_over(self, scope: Scope, which: Which) -> Text {
  "{scope.inside(which).term_name()}: {@written(scope.inside(which))}"
}

fn Quantity.written(self, scope: Scope) -> Text {
  match self {
    :term(term) => term.written(scope)
    :sum(which, term) => "sum({term.written_over(scope, which)})"
    :less_sum(leaf, which, term) => "{leaf.written(scope)} - sum({term.written_over(scope, which)})"
  }
}

fn Test.written(self, scope: Scope) -> Text {
  match self {
    :above(quantity, n) => "{quantity.written(scope)} > {n}"
    :any(which, term, n) => "any({term.written_over(scope, which)} > {n})"
    :not_any(which, term, n) => "not any({term.written_over(scope, which)} > {n})"
  }
}

// A member is the positions of its particles in the event, in order.
type Member = List<Int>

// `bound` has the member that each name now stands for.
data World {
  event: Event,
  scope: Scope,
  lists: Map<Text, List<Member>>,
  bound: Map<Text, Member> = Map(),
}

fn World.binding(self, scope: Scope, name: Str, member: Member) -> World {
  var world = World { ..self, scope }
  world.bound[name] = member
  world
}

pub fn Analysis.answer(self, events: [Event]) -> Answer {
  var answer = Answer { survivors: [events.size], bins: List.filled(8, 0) }
  if @cut is not none { answer.survivors.push(0) }
  for event in events {
    world = @world_of(event)
    if @cut is some(test) {
      if test.holds(world) != true { continue }
      answer.survivors[1] += 1
    }

    name = @each.map(which => world.scope.list(which)) else {
      answer.enter(@quantity.value(world))
      continue
    }

    for member in world.lists[name] {
      answer.enter(
        @quantity.value(world.binding(Scope { ..world.scope, subject: name }, name, member))
      )
    }
  }

  answer
}

fn Analysis.world_of(self, event: Event) -> World {
  var world = World { event, scope: scope_after(@picks.size), lists: Map() }
  for kind in Kind.all {
    world.lists[kind.name] = []
    for at, particle in event.particles {
      if particle.kind == kind { world.lists[kind.name].push([at]) }
    }
  }

  for index, pick in @picks {
    (scope, name) = (judging(index), scope_after(index + 1).list(0))
    var found = Set<Member>()
    for source in pick.sources {
      list = world.lists[scope.list(source.list)]
      if not @pairs_up(index, source) {
        found.extend(list)
        continue
      }

      for at, a in list {
        for b in list[..at] { found.add((a + b).sorted()) }
      }
    }

    var rows = List<(Bool, F64, F64, Member)>()
    for member in found {
      judged = world.binding(scope, name, member)
      if pick.condition is some(test) and test.holds(judged) != true { continue }
      key = if pick.key is some(quantity) { quantity.value(judged) } else { 0.0 }
      rows.push((key is none, (key else 0.0) + 0.0, -pt(world.momentum(member)), member))
    }

    world.lists[name] = rows.sorted_by(row => (row.0, row.1, row.2)).map(row => row.3)
  }

  world
}

fn plus(a: Momentum, b: Momentum) -> Momentum {
  Momentum { energy: a.energy + b.energy, x: a.x + b.x, y: a.y + b.y, z: a.z + b.z }
}

fn pt(p: Momentum) -> F64 { (p.x * p.x + p.y * p.y).sqrt() }

fn mass(p: Momentum) -> F64 {
  max(p.energy * p.energy - (p.x * p.x + p.y * p.y + p.z * p.z), 0.0).sqrt()
}

fn World.momentum(self, member: Member) -> Momentum {
  first = @event.particles[member[0]].momentum
  if member.size == 1 { first } else { plus(first, @event.particles[member[1]].momentum) }
}

fn World.member(self, body: Body) -> Member? {
  if @scope.bound(body) is some(name) { return @bound[name] }
  @lists[@scope.list(body.rank().0)].get(body.rank().1 - 1)
}

fn Leaf.value(self, world: World) -> F64? {
  match self {
    :pt(body) => pt(world.momentum(try world.member(body)))
    :charge(body) => (try world.member(body)).sum(at => world.event.particles[at].charge)
    :mass(body) => match try world.member(body) {
      [at] => world.event.particles[at].kind.mass
      pair => mass(world.momentum(pair))
    }
    :joint_mass(a, b) =>
      mass(plus(world.momentum(try world.member(a)), world.momentum(try world.member(b))))
    :count(which) => F64(world.lists[world.scope.list(which)].size)
  }
}

fn Term.value(self, world: World) -> F64? {
  value = match self {
    :leaf(leaf) => try leaf.value(world)
    :root(body) => (pt(world.momentum(try world.member(body))) - 35.0).sqrt()
    :minus(a, b) => (try a.value(world)) - (try b.value(world))
    :over(a, b) => (try a.value(world)) / (try b.value(world))
  }

  if value.is_finite() { value } else { none }
}

fn Term.values_over(self, world: World, which: Which) -> List<F64?> {
  scope = world.scope.inside(which)
  name = scope.term_name()
  world.lists[name].map(member => @value(world.binding(scope, name, member)))
}

fn total(terms: [F64?]) -> F64? {
  var sum = 0.0
  for term in terms { sum += try term }

  sum
}

fn any_above(terms: [F64?], limit: Int) -> Bool? {
  if terms.any(term => term is some(x) and x > F64(limit)) { return true }
  if terms.any(term => term is none) { none } else { false }
}

fn Quantity.value(self, world: World) -> F64? {
  match self {
    :term(term) => term.value(world)
    :sum(which, term) => total(term.values_over(world, which))
    :less_sum(leaf, which, term) =>
      (try leaf.value(world)) - (try total(term.values_over(world, which)))
  }
}

fn Test.holds(self, world: World) -> Bool? {
  match self {
    :above(quantity, n) => (try quantity.value(world)) > F64(n)
    :any(which, term, n) => any_above(term.values_over(world, which), n)
    :not_any(which, term, n) => not (try any_above(term.values_over(world, which), n))
  }
}
