import ./helpers { query }

fn error_in(text: Str) -> Text {
  _ = query(text) catch e { return "{e.column}: {e.message}" }
  "no error"
}

test "a query has a range, and conditions in the order given" {
  parsed = query("eta(jet1) bins 50 from -2.5 to 2.5 where jets >= 1 ;  met\t<\r30 ")
  expect parsed.binning == Binning.new(50, -2.5, 2.5)
  expect parsed.conditions.map(condition => condition.text) == ["jets >= 1", "met < 30"]
  expect query("met bins 1 from 0 to 1").conditions.is_empty()
}

test "a bad query is refused with its reason" {
  expect error_in("met") == "4: expected bins"
  expect error_in("met > 1 bins 1 from 0 to 1") == "1: expected a number, but this is a condition"
  expect error_in("met bins many from 0 to 1") == "10: expected a whole number"
  expect error_in("met bins {each(0, 1001)} from 0 to 1") == "10: there can be 1 to 1000 bins"
  expect error_in("met bins 1 from 1 to {each(1, 0)}") == "22: the range has to end above its start"
  expect error_in("met bins 1 from -1e16 to 1").starts_with("17: an edge has to be within")
  expect error_in("met bins 1 from 0 to {each("inf", "nan")}") == "22: expected a number"
  expect error_in("met bins 1 from 0 to 1 where met")
    == "30: expected a condition, but this is a number"
  expect error_in("met bins 1 from 0 to 1 where met > 1;") == "38: expected a number, a name or ("
  expect error_in("met bins 1 from 0 to 1 when met > 1").starts_with("24: ")
  expect error_in("(".repeat(2000)) == "257: this is nested too deeply"
}

test "the name after `each` stands for a member in the quantity, and nowhere else" {
  range = "bins 1 from 0 to 1"
  expect error_in("each jet: sum(jet: 1) {range}") == "15: jet already stands for a member here"
  expect error_in("each jet: pt(jet) {range} where pt(jet) > 30")
    == "47: jet doesn't stand for a member here"
  expect error_in("each jet: pt(jet) {range} where any(jet: pt(jet) > 30)") == "no error"
  expect error_in("each jet pt(jet) {range}").starts_with("10: ")
}

test "steps on members are counted as README.md says" {
  expect query("each jet: pt(jet) bins 1 from 0 to 1").graph.size() == 7

  picks = "pick lepton from muons, electrons;"
    + " pick z from pairs of leptons if charge(z) == 0 by abs(mass(z) - 91.19);"
  expect query("{picks} mass(z1) bins 30 from 76 to 106 where leptons >= 3; zs >= 1").graph.size()
    == 26
}

test "a query may reach the limits on conditions and calculations, but not pass them" {
  start = "met bins 1000 from 0 to 1 where met > 0"
  expect error_in(start + "; met > 0".repeat(31)) == "no error"
  expect error_in(start + "; met > 0".repeat(32)).ends_with("a call may have 32 conditions")
  expect error_in("1" + "+1".repeat(499) + " bins 1 from 0 to 1") == "no error"
  expect error_in("1" + "+1".repeat(500) + " bins 1 from 0 to 1")
    .ends_with("a call may have 500 calculations, and this has 501")
}

const tokens: List<Text> = [
  "(",
  ")",
  ",",
  ";",
  "+",
  "-",
  "*",
  "/",
  "<",
  ">=",
  "and",
  "or",
  "not",
  "1",
  "1e",
  ".",
  "é",
  "met",
  "muon1",
  "jets",
  "mass(",
  "min(",
  "delta_r(",
  "pick a from",
  "pairs of",
  "if",
  "by",
  "a",
  "as",
  "a1",
  "jet",
  "each jet:",
  "sum(a:",
  "any(jet:",
  " bins 2 from 0 to 1 where ",
]

test "no jumble of tokens makes the parser panic" (picks: List<u8>, noise: Text) {
  text = picks.map(pick => tokens[Int(pick) % tokens.size]).join(" ")
  _ = error_in(text)
  _ = error_in(text + noise)
}
