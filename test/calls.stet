// Calls of several sizes, for the scripts to make.
import random

pub const light_call = "histogram met bins 10 from 0 to 100"

pub const z_peak = "histogram mass(muon1 + muon2) bins 1000 from 76 to 106"
  + " where muons >= 2; charge(muon1 + muon2) == 0; pt(muon2) > 20"

// README.md's call with `each clean:`, with this number in its last condition.
pub fn clean_jets(cut: Int) -> Text {
  "histogram pick lepton from muons, electrons;"
    + " pick z from pairs of leptons if charge(z) == 0 and 76 < mass(z) < 106;"
    + " pick clean from jets if abs(eta(clean)) < 2.5"
    + " and not any(lepton: delta_r(lepton, clean) < 0.4);"
    + " each clean: pt(clean) bins 20 from 20 to 120 where zs >= 1; sum(clean: pt(clean)) > {cut}"
}

// This is at every limit for a call. An address's budget has room for four, with different numbers.
pub fn largest_call(number: Int) -> Text {
  quantity = sines(255, "met + {number + 1}") + " * met".repeat(235)
  conditions = List.filled(32, "met > 0").join("; ")
  "histogram {quantity} bins 1000 from -1 to 1 where {conditions}".pad_end(4096)
}

// Nearly all of its 500 calculations are done for every two of an event's particles and pairs.
pub fn widest_call(number: Int) -> Text {
  term = sines(253, "mass(b) + mass(c) + {number + 2}") + " / 9".repeat(215)
  "histogram pick a from muons, electrons, photons, jets; pick b from as, pairs of as;"
    + " pick c from bs; each c: sum(b: {term}) bins 1000 from -1 to 1"
}

// This needs about 7 MB, and 400 KB more for each sine.
pub fn large_call(sine_count: Int = 200) -> Text {
  "histogram pick p from muons, electrons, photons, jets; pick b from pairs of ps; pick c from bs;"
    + " each b: sum(c: {sines(sine_count, "mass(b) + mass(c)")}) bins 1 from 0 to 1"
}

// Its table is more than a stalled reader can take in.
pub fn long_table_call() -> Text { "{z_peak}; met > 0.{"0".repeat(3900)}" }

// It's nested as deeply as a formula may be, and is then cut short.
pub fn deep_bad_call() -> Text { "histogram {"sin(".repeat(255)}" }

// Each thing that takes room in a result may be small or large.
pub fn draw_call(edit rng: random.Rng) -> Text {
  condition = "met > 0.{"0".repeat(1 + rng.below(60))}"
  conditions = List.filled(1 + rng.below(32), condition).join("; ")
  "histogram {sines(rng.below(250), "met")} bins {1 + rng.below(1000)} from -1 to 1"
    + " where {conditions}"
}

fn sines(count: Int, operand: Str) -> Text { "{"sin(".repeat(count)}{operand}{")".repeat(count)}" }
