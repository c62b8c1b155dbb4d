// The mean in each picture and result.
import tasks
import server/scenarios
import ../main { with_quick_server, with_server }
import ./clients { ask, bins, field, final_for, final_line, mean, number }

with scenarios

test "a result has its mean just before its bins, and a watch gets the same line" {
  with_quick_server(() => {
    lines = ask("ann", "histogram event bins 4 from 0 to 1000\n")
    expect final_line(lines)
      == "final start=0 seen=1000 events=1000 selected=1000 underflow=0 overflow=0 undefined=0"
        + " mean=499.5 bins=250,250,250,250"
    expect final_line(ask("bob", "{lines[0].replace("ticket", "watch")}\n")) == final_line(lines)
  })
}

test "a mean is of the values themselves, for just the entries that are in the bins" {
  with_quick_server(() => {
    expect final_for("event bins 1 from 100 to 200")
      .ends_with(" underflow=100 overflow=800 undefined=0 mean=149.5 bins=100")
    expect final_for("event / 4 - 100 bins 2 from -100 to 0 where event < 10")
      .ends_with(" mean=-98.875 bins=10,0")

    z_peak = final_for(
      "mass(muon1 + muon2) bins 6 from 76 to 106"
        + " where muons >= 2; charge(muon1 + muon2) == 0; pt(muon2) > 20"
    )
    expect z_peak.contains(" selected=97 underflow=16 overflow=2 ")
    expect bins(z_peak) == [1, 4, 40, 31, 1, 2] and mean(z_peak).to_fixed(4) == "90.8683"
  })
}

test "with no entries in the bins, there's no mean" {
  (call, count) = each(
    ("met bins 2 from 0 to 100 where muons > 99", "selected=0"),
    ("met bins 2 from -2 to -1", "overflow=1000"),
    ("met bins 2 from 1e6 to 2e6", "underflow=1000"),
    ("pt(muon9) bins 2 from 0 to 100", "undefined=1000"),
  )

  with_quick_server(() => {
    line = final_for(call)
    expect line.contains(" {count} ") and line.ends_with(" mean=none bins=0,0")
  })
}

test "a small mean is right in the widest range" {
  with_quick_server(() => {
    expect final_for("mass(electron1) bins 1 from -1e15 to 1e15")
      .ends_with(" undefined=700 mean=0.000511 bins=300")
  })
}

test "with `each`, every entry counts once in the mean, and a pick may still be called `mean`" {
  with_quick_server(() => {
    jets = final_for("each jet: pt(jet) bins 4 from 20 to 100")
    expect jets.contains(" selected=377 underflow=0 overflow=68 ")
    expect bins(jets) == [149, 77, 45, 38] and mean(jets).to_fixed(4) == "47.0912"

    expect final_for("pick mean from jets; means bins 5 from 0 to 5")
      .ends_with(" mean=0.377 bins=767,108,109,13,3")
  })
}

test "a mean has the fewest digits that read back as it, in a form that a formula takes" {
  text = each(
    "0",
    "0.1",
    "0.30000000000000004",
    "-2.5e-7",
    "5e-324",
    "999999999999999.9",
    "-1000000000000000",
  )

  with_server(min_lap: "0s", event_count: "3", () => {
    expect field(final_for("{text} bins 1 from {text} to 1e15"), "mean") == text
  })
}

test "each picture has the mean of the entries that it has so far" {
  with_server(min_lap: "4s", seed: "1", () => {
    lines = ask("ann", "histogram event bins 1 from 0 to 1000\n")
    pictures = lines.filter(line => line.starts_with("partial "))
    expect pictures.size >= 8
    for line in pictures { expect mean(line) == F64(number(line, "seen") - 1) / 2.0 }

    // These events come late in the lap, so the first pictures have none of them.
    later = ask("ann", "histogram event bins 1 from 500 to 1000\n")
    expect later[1].ends_with(" mean=none bins=0")
    expect final_line(later).ends_with(" mean=749.5 bins=500")
  })
}

// Its values are of many sizes and both signs, so a rounded sum would depend on their order.
test "a mean has the same digits wherever its call boards, and whoever else is aboard" {
  call = "histogram sin(event) * exp(met / 2) bins 2 from -1e15 to 1e15\n"
  with_server(() => {
    alone = final_line(ask("ann", call))
    together = tasks.map_index(4, i => {
      _ = tasks.sleep(330ms * i)
      final_line(ask("client-{i}", call))
    })

    expect Set.of(together.map(line => field(line, "start"))).size == 4
    for line in together { expect field(line, "mean") == field(alone, "mean") }
  })
}
