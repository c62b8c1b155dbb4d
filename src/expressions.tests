import ./events
import ./picks

// Returns a formula's value for event 7, in which a truth is 1 or 0.
fn value_of(text: Str) -> F64 {
  var input = scan.new(text), graph = Graph.new()
  expression = parse_either(edit input, edit graph, Names {})
  input.expect_end()
  node = if expression.value is :truth(truth) { truth } else { expression.number(input) }
  graph.evaluate([events.generate(1, 7)])[node].values()[0]
}

fn error_in(text: Str) -> Text {
  _ = value_of(text) catch scan.ParseError(e) { return "{e.column}: {e.message}" }
  "no error"
}

test "arithmetic has the usual precedence, and groups from the left" {
  expect value_of("1 + 2 * 3") == 7.0
  expect value_of("(1+2)*3") == 9.0
  expect value_of("10 - 3 - 2") == 5.0
  expect value_of("12 / 3 / 2") == 2.0
  expect value_of("-event * -2") == 14.0
  expect value_of("1.5e2 + .5 + 25E-2") == 150.75
  expect value_of("max(abs(-3), min(2, 9)) + sqrt(16) + log(exp(0)) + cos(pi) + sin(0)") == 6.0
}

test "comparisons chain, and `not` binds before `and`, which binds before `or`" {
  expect value_of(each("6 < event <= 7", "7 >= event > 6", "event == 7", "event != 8")) == 1.0
  expect value_of(each("7 < event < 9", "1 < event < 7", "event > 7", "event != 7")) == 0.0
  expect value_of("1 < 2 or 1 < 2 and 2 < 1") == 1.0
  expect value_of("not 2 < 1 and 2 < 1") == 0.0
}

test "a missing particle makes a formula undefined, unless the rest settles it" {
  expect value_of(each("pt(muon99)", "pt(muon99) > 1", "not pt(muon99) > 1", "1 / 0")).is_nan()
  expect value_of("pt(muon99) > 1 or event == 7") == 1.0
  expect value_of("not (pt(muon99) > 1 and event == 8)") == 1.0
}

test "a particle's mass equals the number that's written for its kind, wherever it's present" {
  (kind, mass) = each(("muon", "0.10566"), ("electron", "0.000511"), ("photon", "0"), ("jet", "5"))
  place = each(1, 2)
  var graph = Graph.new()
  var has_mass = scan.new("mass({kind}{place}) == {mass}")
  var is_present = scan.new("{kind}s >= {place}")
  nodes = [
    parse_condition(edit has_mass, edit graph, Names {}),
    parse_condition(edit is_present, edit graph, Names {}),
  ]
  columns = graph.evaluate(List.filled_by(1000, number => events.generate(1, number)))
  for row, value in columns[nodes[0]].values() {
    expect if columns[nodes[1]].values()[row] == 1.0 { value == 1.0 } else { value.is_nan() }
  }
}

// Returns whether a condition, which may follow some picks, is true in each of 500 events.
fn holds_always(picks_and_condition: Str) -> Bool {
  var input = scan.new(picks_and_condition), graph = Graph.new()
  names = picks.parse(edit input, edit graph)
  node = parse_condition(edit input, edit graph, names)
  input.expect_end()
  batch = List.filled_by(500, number => events.generate(1, number))
  graph.evaluate(batch)[node].values().all(value => value == 1.0)
}

test "a sum has a term for each member, and with no members it's 0 and `any` is false" {
  expect holds_always("sum({each("jet: 2) == 2 * jets", "muon : event) == muons * event")}")
  expect holds_always("jets != 3 or sum(jet: pt(jet)) == pt(jet1) + pt(jet2) + pt(jet3)")
  expect holds_always("jets > 0 or sum(jet: 1 / 0) == 0 and not any(jet: 1 < 2)")
  expect holds_always("jets < 2 or any(jet: mass(jet + jet1) == mass(jet1 + jet2))")
  expect holds_always("not any(muon: mass(muon) != 0.10566)")
}

test "one true member settles `any`, and a sum that isn't finite is undefined" {
  expect holds_always("jets == 0 or any(jet: 1 / (pt(jet) - pt(jet1)) < 0 or jets == 1)")
  expect value_of("sum(muon: 1) + sum(electron: 1)") == 2.0
  expect value_of("sum(muon: 1e308) + sum(electron: 1e308)").is_nan()
}

test "a pair acts as the sum of its particles, to the last bit" {
  property = each(Property.all).name
  start = "pick z from pairs of muons; muons != 2 or"
  expect holds_always("{start} {property}(z1) == {property}(muon1 + muon2)")
  expect holds_always(
    "{start} jets == 0 or {property}(z1 + jet1) == {property}(muon1 + muon2 + jet1)"
  )
}

test "a single particle keeps its exact mass in a pick, even among pairs" {
  picks = "pick a from muons, pairs of muons by mass(a);"
  expect holds_always("{picks} muons == 0 or mass(a1) == 0.10566")
  expect holds_always("{picks} pick b from as if any(muon: mass(b) == 0.10566); bs == muons")
}

test "a particle or a pair that's in several sources is one member" {
  picks = "pick a from jets, muons by eta(a); pick b from pairs of jets, as, pairs of as, jets;"
  expect holds_always("{picks} as == jets + muons and bs == as + as * (as - 1) / 2")
}

test "a name stands for a member only inside its own sum or any, which can't be nested" {
  expect error_in("pt(jet)") == "4: jet doesn't stand for a member here"
  expect error_in("sum(jet: 1) + pt(jet)") == "18: jet doesn't stand for a member here"
  expect error_in("sum(jet: pt(muon))") == "13: muon doesn't stand for a member here"
  expect error_in("sum(jet: sum(muon: 1))") == "10: sum can't be inside another sum or any"
  expect error_in("sum({each("jets", "jet1", "")}: 1)").starts_with("5: expected muon, electron")
  expect error_in("sum(jet: jet)") == "10: expected a number, but this is a particle"
  expect error_in("any(jet: 1)") == "10: expected a condition, but this is a number"
}

test "an error says what is wrong, and in which column" {
  expect error_in("1 + ") == "5: expected a number, a name or ("
  expect error_in("pt(quark1)") == "4: unknown name quark1"
  expect error_in("pt(muon0)") == "4: unknown name muon0"
  expect error_in("negate(1)") == "1: unknown function negate"
  expect error_in("2 * muon1") == "5: expected a number, but this is a particle"
  expect error_in("mass(muon1 - muon2)") == "6: expected a number, but this is a particle"
  expect error_in("mass(muon1 + 2)") == "14: expected a particle, but this is a number"
  expect error_in("met and 1 < 2") == "1: expected a condition, but this is a number"
  expect error_in("1 + (1 < 2)") == "5: expected a number, but this is a condition"
  expect error_in(each("20GeV", "1.2.3", "1e999", ".")) == "1: expected a number"
}

test "deep nesting is refused" {
  expect value_of("(".repeat(255) + "1" + ")".repeat(255)) == 1.0
  expect value_of(each("(", "-", "not ", "abs(").repeat(1000)) fails TooDeep {}
}
