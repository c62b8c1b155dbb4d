import ./events
import ./helpers { query }

const undefined = F64.nan()

fn batch_of(size: Size) -> List<Event> {
  List.filled_by(size, number => events.generate(1, number))
}

// These tests give a tally its columns by hand, so only the query's bins and size matter.
fn tally_for(text: Str) -> Tally {
  asked = query(text)
  Tally.new(asked.binning, asked.conditions.size, proof_only(asked))
}

test "conditions apply in order, and an undefined one isn't survived" {
  var tally = tally_for("met bins 2 from 0 to 2 where met > 0; met > 0")
  first = [0.0, undefined, 1.0, 1.0, 1.0, 1.0, 1.0]
  second = [1.0, 1.0, 0.0, 1.0, 1.0, 1.0, 1.0]
  tally.count(batch_of(7), [first[..], second[..]], [0.5, 0.5, 0.5, -1.0, 1.5, 2.0, undefined])
  expect tally.survivors == [7, 5, 4]
  expect tally.histogram == Histogram { bins: [0, 1], underflow: 1, overflow: 1, undefined: 1 }
  expect tally.mean() == 1.5
}

test "two tallies add up to the tally of all their events" (first: List<F64>, second: List<F64>) {
  empty = tally_for("met bins 10 from 0 to 1 where met != 0")
  var whole = copy empty, sum = copy empty
  for values in [first, second] {
    passes = values.map(value => if value == 0.0 { 0.0 } else { 1.0 })
    var part = copy empty
    part.count(batch_of(values.size), [passes[..]], values)
    sum.add(part)
    whole.count(batch_of(values.size), [passes[..]], values)
  }

  expect sum.survivors == whole.survivors and sum.histogram == whole.histogram
  expect sum.mean() == whole.mean()
}

test "a mean takes in a value at LOW and not one at HIGH, in the narrowest and widest ranges" {
  (low, high) = each((0.1, 0.1.nextafter(1.0)), (0.0, 5e-324), (-1e15, 1e15), (-0.7, -0.1))
  inside = each(low, high.nextafter(low))
  var tally = tally_for("met bins 3 from {low} to {high}")
  tally.count(batch_of(3), [], [low.nextafter(-2e15), high, undefined])
  expect tally.mean() is none

  for _ in 0..20 {
    tally.count(batch_of(2), [], [inside, high])
    expect tally.mean() == inside
  }
}

test "each of a surviving event's values is entered once, and it may have none" {
  var tally = tally_for("each jet: pt(jet) bins 2 from 0 to 2 where met > 0")
  spans = [(0, 3), (3, 4), (4, 4), (4, 6)].map(((from, to)) => Span { from, to })
  passes = [1.0, 0.0, 1.0, 1.0]
  tally.count(batch_of(4), [passes[..]], [0.5, 0.5, undefined, 1.5, -1.0, 1.5], spans[..])
  expect tally.survivors == [4, 3] and tally.selected == 5
  expect tally.histogram == Histogram { bins: [2, 1], underflow: 1, undefined: 1 }
  expect tally.mean() == 2.5 / 3.0
}
