import ./helpers { query }

fn error_in(picks: Str) -> Text {
  _ = query("{picks} met bins 1 from 0 to 1") catch e { return "{e.column}: {e.message}" }
  "no error"
}

test "a pick can't take a name that means something, or one whose plural does" {
  name = each("jet", "muons", "met", "event", "pi", "pt", "delta_r", "min", "any", "if", "or", "to")
  expect error_in("pick {name} from jets;") == "6: {name} already means something"

  stem = each("co", "ab", "mas", "bin", "pair")
  expect error_in("pick {stem} from jets;")
    == "6: the plural of {stem}, {stem}s, already means something"
}

test "nor one that clashes with an earlier pick's" {
  (first, second) = each(("a", "a"), ("a", "as"), ("as", "a"))
  expect error_in("pick {first} from jets; pick {second} from muons;").ends_with("means something")
}

test "a name is lowercase letters and _, and may start like another word" {
  expect error_in("pick {each("Good", "a1", "é", ";")} from jets;")
    == "6: expected a name of lowercase letters and _"

  name = each("_", "e", "s", "order", "notch", "picked", "jet_b", "jetss", "eachs", "add")
  expect error_in("pick {name} from jets if pt({name}) > 1; {name}s * pt({name}1) *") == "no error"
}

test "a pick can use only the earlier ones, and its own name only as the member being judged" {
  expect error_in("pick a from jets if pt(a1) > 5;") == "24: unknown name a1"
  expect error_in("pick a from jets by as;") == "21: unknown name as"
  expect error_in("pick a from jets if any(a: 1 < 2);") == "25: a already stands for a member here"
  expect error_in("pick a from jets if pt(jet) > 5;") == "24: jet doesn't stand for a member here"
  expect error_in("pick a from jets; pt(a) *") == "22: a doesn't stand for a member here"
  expect error_in("pick a from {each("as", "bs", "jet", "")}; pick b from jets;")
    .starts_with("13: expected muons, electrons")
}

test "a pick's parts come in order, and each is of the right sort" {
  expect error_in("pick a jets;") == "8: expected from"
  expect error_in("pick a from jets if pt(a);") == "21: expected a condition, but this is a number"
  expect error_in("pick a from jets by a;") == "21: expected a number, but this is a particle"
  expect error_in("pick a from jets by pt(a) if 1 < 2;").starts_with("27: expected")
  expect error_in("pick a from jets").starts_with("18: expected")
}

test "pairs can't be made of a pick that has any source of pairs, however far back" {
  expect error_in("pick a from jets, pairs of muons; pick b from as; pick c from pairs of bs;")
    == "72: bs is itself drawn from pairs"
  expect error_in("pick a from pairs of pairs of muons;").starts_with("22: expected muons")
  expect error_in("pick a from pairs muons;") == "19: expected of"
}

test "a call may have eight picks" {
  eight = List.filled_by(8, i => "pick {"z".repeat(i + 1)} from jets;").join(" ")
  expect error_in(eight) == "no error"
  expect error_in("{eight} pick b from jets;") == "{eight.size + 2}: a call may have 8 picks"
}
