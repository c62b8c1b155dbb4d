// Boarding the scan, riding it for one lap, and sharing it.
import tasks
import server/scenarios { checkpoint, wait, write_bytes_until }
import ../main { with_server }
import ./clients { ask, bins, each_event, final_line, good_jets, number, send, start_call }

with scenarios

// Makes a call, and returns how many events its pictures show after this long.
fn seen_after(time: Duration) -> Int {
  call = "histogram event bins 1 from 0 to 1\n"
  lines = write_bytes_until("ann", call, time, _ => false).bytes().utf8_lossy().lines()
  lines.filter(line => line.contains(" seen=")).map(line => number(line, "seen")).last() else 0
}

const clean_jets = "pick lepton from muons, electrons;"
  + " pick z from pairs of leptons if charge(z) == 0 and 76 < mass(z) < 106;"
  + " pick clean from jets if abs(eta(clean)) < 2.5"
  + " and not any(lepton: delta_r(lepton, clean) < 0.4);"
  + " each clean: pt(clean) bins 20 from 20 to 120 where zs >= 1; sum(clean: pt(clean)) > 50"

test "a call that joins midway sees every event once, and takes one lap" {
  with_server(() => {
    _ = send("ann", each_event)
    wait(700ms)
    since = checkpoint()
    line = final_line(ask("bob", each_event))
    expect 300 < number(line, "start") < 600
    expect bins(line) == List.filled(1000, 1)
    expect 2000 <= checkpoint().at - since.at < 2300
  })
}

test "calls that arrive at once, or just apart, each see every event once" {
  with_server(min_lap: "100ms", () => {
    replies = simulate(only: [], () => tasks.map_index(3, i => {
      _ = tasks.sleep(30ms * (i / 2))
      ask("client-{i}", each_event)
    }))

    for lines in replies { expect bins(final_line(lines)) == List.filled(1000, 1) }
  })
}

// Its laps are short, so that many more orders of the tasks can be tried.
test "calls race with one another, and with a forget, on a scan of two events" {
  with_server(min_lap: "400ms", event_count: "2", () => {
    ticket = start_call("ann")
    (first, forgotten, second) = simulate(
      only: [],
      () => tasks.all(
        () => ask("bob", "histogram event bins 2 from 0 to 2\n"),
        () => send("cat", "forget {ticket}\n"),
        () => ask("dan", "histogram event + 1 bins 3 from 0 to 3\n"),
      ),
    )

    expect forgotten == "ok\n"
    expect bins(final_line(first)) == [1, 1] and bins(final_line(second)) == [0, 1, 1]
  })
}

test "pictures stream back as the lap goes on, and each of them adds up" {
  quantity = each("pt(jet1)", "each jet: pt(jet)")
  with_server(() => {
    lines = ask("ann", "histogram {quantity} bins 3 from 30 to 60 where met < 30\n")
    pictures = lines.filter(line => line.starts_with("partial ")) + [final_line(lines)]
    expect pictures.size >= 8
    expect lines[1..pictures.size + 1] == pictures
    for index, line in pictures {
      outside = number(line, "underflow") + number(line, "overflow") + number(line, "undefined")
      expect bins(line).sum() + outside == number(line, "selected")
      expect index == 0 or number(line, "seen") > number(pictures[index - 1], "seen")
    }
  })
}

test "with nobody aboard, the scan rests where it is, and the next call boards there" {
  with_server(min_lap: "4s", seed: "1", () => {
    ticket = start_call("ann")
    wait(1s)
    expect send("bob", "forget {ticket}\n") == "ok\n"
    resting = send("bob", "status\n")
    expect number(resting, "aboard") == 0 and number(resting, "position") > 0

    wait(10s)
    expect send("bob", "status\n") == resting
    line = final_line(ask("bob", "histogram event bins 4 from 0 to 1000\n"))
    expect number(line, "start") == number(resting, "position")
    expect line.ends_with(" mean=499.5 bins=250,250,250,250")
  })
}

test "a lap of the most events can be made to take a year" {
  with_server(min_lap: "8760h", event_count: "1000000000000", () => {
    expect 0 < seen_after(8s) <= 254_000
  })
}

test "status shows the calls aboard, and the calculations that they share" {
  with_server(() => {
    expect send("cat", "status\n")
      == "status events=1000 position=0 aboard=0 calculations=0 unshared=0\n"

    _ = send("ann", "histogram met bins 1 from 0 to 1\n")
    _ = send("bob", "histogram log(met) bins 1 from 0 to 1\n")
    expect send("cat", "status\n").ends_with(" aboard=2 calculations=7 unshared=13\n")

    wait(3s)
    expect send("cat", "status\n").ends_with(" aboard=0 calculations=0 unshared=0\n")
  })
}

test "status counts a call's calculations, with those of a pick that nothing uses" {
  (call, count) = each(
    ("event bins 1 from 0 to 1", 1),
    ("pick a from jets; event bins 1 from 0 to 1", 5),
    (clean_jets, 86),
  )

  with_server(min_lap: "4s", seed: "1", () => {
    _ = send("ann", "histogram {call}\n")
    expect send("bob", "status\n").contains(" aboard=1 calculations={count} ")
  })
}

test "a pick is shared under another name, and its name belongs to its own call alone" {
  with_server(min_lap: "8s", seed: "1", () => {
    call = "histogram {good_jets} goods bins 4 from 0 to 4\n"
    _ = send("ann", call)
    wait(200ms)
    alone = send("cat", "status\n").trim()
    wait(2s)
    _ = send("bob", call.replace("good", "central"))
    wait(200ms)
    together = send("cat", "status\n").trim()
    expect number(together, "calculations") == number(alone, "calculations")
    expect number(together, "unshared") == 2 * number(alone, "unshared")

    other = "histogram pick good from muons, electrons if pt(good) > 10; goods bins 5 from 0 to 5\n"
    expect bins(final_line(ask("dan", other))) == [429, 304, 252, 2, 13]
    for name in ["ann", "bob"] { expect bins(final_line(ask(name, ""))) == [890, 77, 30, 3] }

    expect send("dan", "histogram goods\n") == "error query: column 11: unknown name goods\n"
  })
}
