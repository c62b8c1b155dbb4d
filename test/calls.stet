// Calls of several sizes, for the scripts that fill memory.
import random

pub const z_peak = "histogram mass(muon1 + muon2) bins 1000 from 76 to 106"
  + " where muons >= 2; charge(muon1 + muon2) == 0; pt(muon2) > 20"

// This needs about 7 MB, and 400 KB more for each sine.
pub fn large_call(sine_count: Int = 200) -> Text {
  "histogram pick p from muons, electrons, photons, jets; pick b from pairs of ps; pick c from bs;"
    + " each b: sum(c: {sines(sine_count, "mass(b) + mass(c)")}) bins 1 from 0 to 1"
}

// Each thing that takes room in a result may be small or large.
pub fn draw_call(edit rng: random.Rng) -> Text {
  condition = "met > 0.{"0".repeat(1 + rng.below(60))}"
  conditions = List.filled(1 + rng.below(32), condition).join("; ")
  "histogram {sines(rng.below(250), "met")} bins {1 + rng.below(1000)} from -1 to 1"
    + " where {conditions}"
}

pub fn sines(count: Int, operand: Str) -> Text {
  "{"sin(".repeat(count)}{operand}{")".repeat(count)}"
}
