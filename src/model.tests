// A slow, plain model of a call. It looks at one event at a time, shares nothing, and uses none
// for an undefined value. Of the server's code, it calls only the source of events.
import ./events { Event, Kind, Momentum }

pub type Small = Int where 0 <= it <= 40
pub type Place = Int where 1 <= it <= 2

pub type Leaf =
  | pt(Kind, Place)
  | mass(Kind, Place)
  | pair_mass(Kind)
  | count(Kind)
  | number(Small)
  | met
  | event

pub type Formula =
  | leaf(Leaf)
  | root(Formula)
  | plus(Formula, Formula)
  | minus(Formula, Formula)
  | over(Formula, Formula)
  | least(Formula, Formula)

pub type Cut =
  | above(Formula, Formula)
  | at_most(Formula, Formula)
  | differs(Formula, Formula)
  | opposite(Cut)
  | both(Cut, Cut)
  | either(Cut, Cut)

// Its histogram has 8 bins from 2 to 66.
pub data Request { quantity: Formula, cuts: List<Cut> }

// `binned` has the values that went in the bins.
pub data Answer {
  survivors: List<Int>,
  bins: List<Int>,
  underflow: Int = 0,
  overflow: Int = 0,
  undefined: Int = 0,
  binned: List<F64> = [],
}

// Returns whether this is their average, to within a billionth of the largest of them.
pub fn Answer.has_mean(self, mean: F64?) -> Bool {
  largest = @binned.map(x => x.abs()).max() else return mean is none
  mean is some(x) and (x - total(@binned) / F64(@binned.size)).abs() <= 1e-9 * largest
}

fn total(values: [F64]) -> F64 {
  var sum = 0.0
  for value in values { sum += value }

  sum
}

pub fn Request.written(self) -> Text {
  conditions = @cuts.map(cut => cut.written()).join("; ")
  "{@quantity.written()} bins 8 from 2 to 66"
    + if @cuts.is_empty() { "" } else { " where {conditions}" }
}

fn Leaf.written(self) -> Text {
  match self {
    :number(n) => "{n}"
    :event => "event"
    :met => "met"
    :count(kind) => "{kind.name}s"
    :pt(kind, place) => "pt({kind.name}{place})"
    :mass(kind, place) => "mass({kind.name}{place})"
    :pair_mass(kind) => "mass({kind.name}2 + {kind.name}1)"
  }
}

fn Formula.written(self) -> Text {
  match self {
    :leaf(leaf) => leaf.written()
    :root(a) => "sqrt({a.written()})"
    :plus(a, b) => "({a.written()} + {b.written()})"
    :minus(a, b) => "({a.written()} - {b.written()})"
    :over(a, b) => "({a.written()} / {b.written()})"
    :least(a, b) => "min({a.written()}, {b.written()})"
  }
}

fn Cut.written(self) -> Text {
  match self {
    :above(a, b) => "{a.written()} > {b.written()}"
    :at_most(a, b) => "{a.written()} <= {b.written()}"
    :differs(a, b) => "{a.written()} != {b.written()}"
    :opposite(a) => "not {a.written()}"
    :both(a, b) => "({a.written()} and {b.written()})"
    :either(a, b) => "({a.written()} or {b.written()})"
  }
}

pub fn Request.answer(self, seed: Int, event_count: Int) -> Answer {
  var answer = Answer { survivors: List.filled(@cuts.size + 1, 0), bins: List.filled(8, 0) }
  for number in 0..event_count {
    event = events.generate(seed, number)
    passed = @cuts.find_where(cut => cut.holds(event) != true) else @cuts.size
    for n in 0..=passed { answer.survivors[n] += 1 }
    if passed < @cuts.size { continue }
    answer.enter(@quantity.value(event))
  }

  answer
}

pub fn Answer.enter(edit self, value: F64?) {
  match value {
    none => @undefined += 1
    some(x) if x < 2.0 => @underflow += 1
    some(x) if x >= 66.0 => @overflow += 1
    some(x) => for bin in 0..8 {
      if F64(2 + 8 * bin) <= x < F64(10 + 8 * bin) {
        @bins[bin] += 1
        @binned.push(x)
      }
    }
  }
}

fn momentum(event: Event, kind: Kind, place: Int) -> Momentum? {
  event.particles.filter(particle => particle.kind == kind).get(place - 1)?.momentum
}

fn Leaf.value(self, event: Event) -> F64? {
  match self {
    :number(n) => F64(n)
    :event => F64(event.number)
    :met => (event.missing_x * event.missing_x + event.missing_y * event.missing_y).sqrt()
    :count(kind) => F64(event.particles.filter(particle => particle.kind == kind).size)
    :pt(kind, place) => {
      p = try momentum(event, kind, place)
      (p.x * p.x + p.y * p.y).sqrt()
    }
    :mass(kind, place) => {
      _ = try momentum(event, kind, place)
      match kind {
        :muon => 0.10566
        :electron => 0.000511
        :photon => 0.0
        :jet => 5.0
      }
    }
    :pair_mass(kind) => {
      (a, b) = (try momentum(event, kind, 1), try momentum(event, kind, 2))
      (energy, x, y, z) = (a.energy + b.energy, a.x + b.x, a.y + b.y, a.z + b.z)
      (energy * energy - (x * x + y * y + z * z)).sqrt()
    }
  }
}

fn Formula.value(self, event: Event) -> F64? {
  value = match self {
    :leaf(leaf) => try leaf.value(event)
    :root(a) => (try a.value(event)).sqrt()
    :plus(a, b) => (try a.value(event)) + (try b.value(event))
    :minus(a, b) => (try a.value(event)) - (try b.value(event))
    :over(a, b) => (try a.value(event)) / (try b.value(event))
    :least(a, b) => min(try a.value(event), try b.value(event))
  }

  if value.is_finite() { value } else { none }
}

fn Cut.holds(self, event: Event) -> Bool? {
  match self {
    :above(a, b) => (try a.value(event)) > (try b.value(event))
    :at_most(a, b) => (try a.value(event)) <= (try b.value(event))
    :differs(a, b) => (try a.value(event)) != (try b.value(event))
    :opposite(a) => not (try a.holds(event))
    :both(a, b) => match (a.holds(event), b.holds(event)) {
      (some(false), _) | (_, some(false)) => false
      (some(true), some(true)) => true
      else => none
    }
    :either(a, b) => match (a.holds(event), b.holds(event)) {
      (some(true), _) | (_, some(true)) => true
      (some(false), some(false)) => false
      else => none
    }
  }
}
