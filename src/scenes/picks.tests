// Picks, `sum`, `any` and `each`, from a call to its result.
import server/scenarios
import ../main { with_quick_server, with_server }
import ./clients { counts_for, good_jets, send }

with scenarios

test "a sum is undefined if any term is, and `any` joins its answers as `or` does" {
  with_quick_server(() => {
    expect counts_for("sum(jet: delta_r(jet, muon1)) bins 1 from 0 to 100")
      == "selected=1000 undefined=195 bins=805 | 1000"

    start = "met bins 1 from 0 to 1 where not any"
    expect counts_for("{start}(jet: pt(jet) > 30)").ends_with("| 1000,826")
    expect counts_for("{start}(jet: delta_r(jet, muon1) < 1)").ends_with("| 1000,803")
  })
}

test "with `each`, `selected` counts members, and the table still counts events" {
  with_quick_server(() => {
    expect counts_for("each jet: pt(jet) bins 4 from 20 to 100 where jets >= 1")
      == "selected=377 overflow=68 bins=149,77,45,38 | 1000,233"
    expect counts_for("each jet: delta_r(jet, muon1) bins 2 from 0 to 4")
      == "selected=377 overflow=2 undefined=336 bins=12,27 | 1000"
    expect counts_for("each jet: 1 bins 1 from 0 to 2") == "selected=377 bins=377 | 1000"
  })
}

test "a pick has the members that meet its condition, which are counted and named as jets are" {
  with_quick_server(() => {
    expect counts_for("{good_jets} goods bins 4 from 0 to 4")
      == "selected=1000 bins=890,77,30,3 | 1000"
    expect counts_for("{good_jets} pt(good1) bins 3 from 30 to 120 where jets >= 1")
      == "selected=233 overflow=23 undefined=123 bins=58,17,12 | 1000,233"
  })
}

test "a pick may have several sources, and be judged against another" {
  sources = each("muons, electrons", "muons, electrons, muons")
  with_quick_server(() => {
    picks = "pick lepton from {sources};"
      + " pick clean from jets if not any(lepton: delta_r(lepton, clean) < 1);"
    expect counts_for("{picks} sum(clean: pt(clean)) bins 4 from 0 to 80 where leptons >= 1")
      == "selected=667 overflow=3 bins=601,46,12,5 | 1000,667"
    expect counts_for("pick a from muons, jets; each a: mass(a) bins 1 from 5 to 6")
      == "selected=963 underflow=586 bins=377 | 1000"
  })
}

test "a member is left out if its condition is undefined, and goes last if its `by` is" {
  with_quick_server(() => {
    expect counts_for("pick far from jets if delta_r(far, muon1) > 2; fars bins 3 from 0 to 3")
      == "selected=1000 bins=973,25,2 | 1000"
    expect counts_for(
      "pick a from jets by log(eta(a)); eta(a1) bins 2 from -5 to 5 where jets >= 2"
    ) == "selected=125 bins=34,91 | 1000,125"
  })
}

test "a pick of pairs finds the Z" {
  with_quick_server(() => {
    expect counts_for("pick z from pairs of muons; each z: mass(z) bins 3 from 76 to 106")
      == "selected=216 underflow=121 overflow=7 bins=5,79,4 | 1000"

    picks = "pick lepton from muons, electrons;"
      + " pick z from pairs of leptons if charge(z) == 0 by abs(mass(z) - 91.19);"
    expect counts_for("{picks} mass(z1) bins 3 from 76 to 106 where leptons >= 3; zs >= 1")
      == "selected=15 bins=0,14,1 | 1000,15,15"
  })
}

test "a call that breaks a rule for picks or members is refused, and its connection stays open" {
  with_server(() => {
    calls = [
      "pick jet from muons; met",
      "pick co from jets; met",
      "pick a from jets; pick a from muons; met",
      "pick a from jets if pt(a1) > 5; met",
      "pick a from pairs of muons; pick b from as; pick c from pairs of bs; met",
      "sum(jet: sum(muon: 1))",
      "each jet: sum(jet: 1)",
      "pt(jet)",
    ]
    nine = List.filled_by(9, i => "pick {"z".repeat(i + 1)} from jets; ").join("") + "met"
    range = "bins 1 from 0 to 1"
    for call in calls.map(start => "{start} {range}")
        + ["{nine} {range}", "each jet: pt(jet) {range} where pt(jet) > 30"] {
      expect send("ann", "histogram {call}\n").starts_with("error query: column ")
    }

    expect send("ann", "status\n").starts_with("status ")
  })
}
