import ./helpers { as_answer, expect_answers, query }
import ./model { Answer, Cut, Formula, Request }
import ./pick_model { Analysis }
import ./queries { Query }

type Cuts = List<Cut> where it.size <= 3
type Requests = List<(Formula, Cuts)> where it.size <= 4

test "each query gets the model's answer, whichever others share its plan" (
  seed: u8,
  drawn: Requests,
) {
  var plan = Plan.new(), expected = List<Answer>()
  for (quantity, cuts) in drawn {
    request = Request { quantity, cuts }
    parsed: Query? = query(request.written()) catch _ { none }

    // Now and then, a formula of several kilobytes is drawn, which is over a call's quota.
    expect parsed is not none or request.written().size > 2000
    plan.add(parsed else continue)
    expected.push(request.answer(seed, 40))
  }

  expect_answers(plan.count(seed, Stretch { from: 0, to: 40 }), expected)
}

test "a stretch of several pieces has each of its events counted once" {
  var plan = Plan.new()
  plan.add(query("event bins 1000 from 0 to 1000"))
  to = each(101, 356, 357, 1000)
  expect plan.count(1, Stretch { from: 100, to })[0].histogram.bins
    == List.filled_by(1000, number => i128(Int(100 <= number < to)))
}

test "so has one whose pieces have several batches" {
  var plan = Plan.new()
  plan.add(query("event bins 1000 from 0 to 9000"))
  expect plan.count(1, Stretch { from: 0, to: 9000 })[0].histogram.bins == List.filled(1000, 9)
}

test "a second query adds only the calculations that are new" {
  var plan = Plan.new()
  plan.add(query("mass(muon1 + muon2) bins 60 from 60 to 120 where pt(muon2) > 20"))
  size = plan.calculation_count()

  plan.add(query("pt(muon2) bins 5 from 0 to 50 where 20.0 < pt(muon2)"))
  expect plan.calculation_count() == size

  plan.add(query("mass(muon2 + muon1) / 20 bins 5 from 0 to 5"))
  expect plan.calculation_count() == size + 1
}

fn bins_for(text: Str) -> List<Int> {
  var plan = Plan.new()
  plan.add(query(text))
  as_answer(plan.count(1, Stretch { from: 0, to: 1000 })[0]).bins
}

test "inside a sum or an any, the member that's being entered meets each of the other's" {
  (quantity, written_out) = each(
    ("sum(muon: delta_r(jet, muon))", "delta_r(jet, muon1) + delta_r(jet, muon2)"),
    ("sum(muon: mass(muon + jet) / met)", "mass(muon1 + jet) / met + mass(jet + muon2) / met"),
    ("sum(muon: 1 / pt(jet)) * pt(jet) + eta(jet)", "2 / pt(jet) * pt(jet) + eta(jet)"),
    ("sum(muon: pt(muon)) / pt(jet)", "(pt(muon1) + pt(muon2)) / pt(jet)"),
  )

  rest = "bins 100 from 0 to 20 where muons == 2"
  bins = bins_for("each jet: {quantity} {rest}")
  expect bins == bins_for("each jet: {written_out} {rest}") and bins.sum() > 10
}

// Returns how many calculations the second call adds to those of the first.
fn added_by(first: Str, second: Str) -> Int {
  var plan = Plan.new()
  plan.add(query("{first} bins 1 from 0 to 1"))
  size = plan.calculation_count()
  plan.add(query("{second} bins 1 from 0 to 1"))
  plan.calculation_count() - size
}

test "picks are shared whatever they're called, and in whatever order they or their sources come" {
  first = "pick a from muons, electrons, photons; pick b from jets if pt(b) > 30 + met;"
    + " pick c from as, bs, pairs of as; mass(a1 + b1 + c2 + jet1)"
  second =
    "pick hard from jets if met + 30 < pt(hard); pick a from photons, muons, electrons, muons;"
      + " pick b from pairs of as, hards, as; mass(b2 + jet1 + hard1 + a1)"
  expect added_by(first, second) == 0
}

test "what's worked out for a list's members is shared by its picks, sums and entries" {
  expect added_by("each jet: pt(jet)", "sum(jet: pt(jet))") == 1
  expect added_by("pick a from jets if pt(a) > sum(jet: eta(jet)); as", "sum(jet: eta(jet))") == 0
  expect added_by("each jet: sum(muon: delta_r(jet, muon))", "each jet: eta(jet)") == 0
  expect added_by("each jet: sum(muon: delta_r(jet, muon))", "each muon: eta(muon)") == 0
}

// An event with the particles of `count` of the seed's, starting at this number.
fn piled_up(seed: Int, number: Int, count: Int) -> Event {
  particles = List.filled_by(count, i => events.generate(seed, number + i).particles).flatten()
  Event {
    ..events.generate(seed, number),
    particles: particles.sorted_by(p => -p.momentum.x.hypot(p.momentum.y)),
  }
}

fn tallies_for(texts: [Text], batch: [Event]) -> List<Tally> {
  var plan = Plan.new(), counts = List<Tally>()
  for text in texts {
    asked = query(text)
    plan.add(asked)
    counts.push(Tally.new(asked.binning, asked.conditions.size, proof_only(asked)))
  }

  plan.count_batch(edit counts, batch)
  counts
}

type Analyses = List<Analysis> where 1 <= it.size <= 3

test "calls with picks get the model's answers together, in empty events and busy ones" (
  seed: u8,
  drawn: Analyses,
) {
  batch = List.filled_by(8, i => piled_up(seed, 10 * i, count: i % 4))
  calls = drawn.flat_map(analysis => analysis.with_probes())
  expect_answers(
    tallies_for(calls.map(call => call.written()), batch),
    calls.map(call => call.answer(batch)),
  )
}

test "an event may have far more particles than any that the scan makes" {
  set_time_limit(120s)
  event = piled_up(1, 0, count: 55)
  n = event.particles.size
  expect n > 64

  picks = "pick a from muons, electrons, photons, jets; pick b from pairs of as, as, pairs of jets;"
  counts = tallies_for(
    [
      "{picks} each b: sum(a: pt(b) / pt(b)) bins 1 from {n} to {n + 1}",
      "{picks} pt(a{n}) + pt(b{n * (n + 1) / 2}) bins 1 from 0 to 1000",
    ],
    [event],
  )
  expect counts.map(tally => as_answer(tally).bins) == [[n * (n + 1) / 2], [1]]
}
