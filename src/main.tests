// These tests run the real main on a simulated network and clock. Work takes no time there.
import net
import runtime
import tasks
import server/scenarios {
  checkpoint, close, host, run_command, send_sigterm, wait, write_bytes, write_bytes_until,
}
import ./helpers { heavy }
import ./model { Request }

with scenarios

// A call that gives each of the 1000 events a bin of its own.
const each_event = "histogram event bins 1000 from 0 to 1000\n"

fn with_server(min_lap: Str = "2s", event_count: Str = "1000", seed: Str = "7", scenario: fn()) {
  scenarios.run(
    main,
    settings: [
      "--listen",
      "0.0.0.0:8090",
      "--events",
      event_count,
      "--seed",
      seed,
      "--min-lap",
      min_lap,
    ],
    scenario,
  )
}

// Sends text on the named connection, which stays open, and returns what first arrives.
fn send(connection: Str, text: Str) -> Text {
  write_bytes(connection, text, 1s).bytes().utf8_lossy()
}

// Sends text, and returns the lines that arrive up to the end of a result or an error.
fn ask(connection: Str, text: Str) -> List<Text> {
  reply = write_bytes_until(connection, text, 60s, so_far => {
    so_far.bytes().ends_with("end\n") or so_far.bytes().contains("error ")
  })

  reply.bytes().utf8_lossy().lines().map(line => "{line}")
}

// Makes a call, and returns its ticket.
fn start_call(connection: Str) -> Text {
  send(connection, each_event).lines()[0].strip_prefix("ticket ") else panic("there's no ticket")
}

fn field(line: Str, name: Str) -> Text {
  line.words().filter_map(word => word.strip_prefix("{name}=")).first() else panic("no {name}")
}

fn number(line: Str, name: Str) -> Int { field(line, name).to_int() else panic("not a number") }

fn bins(line: Str) -> List<Int> {
  field(line, "bins").split(',').map(count => count.to_int() else panic("not a number"))
}

fn final_line(lines: [Text]) -> Text {
  lines.first_where(line => line.starts_with("final ")) else panic("there's no result")
}

test "a call gets a ticket, its histogram and then its table" {
  with_server(min_lap: "0s", () => {
    lines = ask(
      "ann",
      "histogram (event - 1) / (event - 5) bins 2 from 0 to 2 where event < 10;event != 3\n",
    )
    expect lines[0].starts_with("ticket ")
    expect lines[1..] == [
      "final start=0 seen=1000 events=1000 selected=9 underflow=2 overflow=4 undefined=1"
        + " mean=0.1 bins=2,0",
      "survived 1000 all events",
      "survived 10 event < 10",
      "survived 9 event != 3",
      "end",
    ]
  })
}

test "a value on an edge that's a decimal is in the bin that starts there" {
  with_server(min_lap: "0s", () => {
    tenths = ask("ann", "histogram (event - 25) / 10 bins 50 from -2.5 to 2.5\n")
    expect bins(final_line(tenths)) == List.filled(50, 1)

    three = ask("ann", "histogram 3 bins 44 from 0 to 4.4\n")
    expect bins(final_line(three)).find(1000) == 30

    negative = ask("ann", "histogram -1e-20 bins 2 from -1 to 1\n")
    expect bins(final_line(negative)) == [1000, 0]
  })
}

test "a single particle has exactly the mass of its kind" {
  with_server(min_lap: "0s", seed: "1", () => {
    expect final_line(ask("ann", "histogram mass(jet1) bins 2 from 4 to 6\n"))
      .ends_with(" selected=1000 underflow=0 overflow=0 undefined=767 mean=5 bins=0,233")

    start = "histogram met bins 1 from 0 to 1 where"
    expect ask("ann", "{start} photons >= 1; mass(photon1) == 0\n").last_items(4) == [
      "survived 1000 all events",
      "survived 123 photons >= 1",
      "survived 123 mass(photon1) == 0",
      "end",
    ]
    expect ask("ann", "{start} mass(muon1) == 0.10566\n").last_items(3)
      == ["survived 1000 all events", "survived 376 mass(muon1) == 0.10566", "end"]
  })
}

// Makes a call, and returns its counts and then its table's, as in "selected=3 … bins=1,2 | 9,3".
fn counts_for(call: Str) -> Text {
  lines = ask("ann", "histogram {call}\n")
  counts = final_line(lines).words().filter(word => not word.ends_with("=0") or word == "bins=0")
  table = lines.filter_map(line => line.strip_prefix("survived ")?.cut(' ').0)
  "{counts.filter(word => is_a_count(word)).join(" ")} | {table.join(",")}"
}

fn is_a_count(word: Str) -> Bool {
  word.cut('=').0 is "selected" | "underflow" | "overflow" | "undefined" | "bins"
}

test "a sum of no angles is in the bin that starts at 0" {
  with_server(min_lap: "0s", seed: "1", () => {
    expect counts_for("sum(jet: phi(jet)) bins 26 from -3.141592653589793 to 3.141592653589793")
      == "selected=1000 underflow=8 overflow=4"
        + " bins=9,5,7,8,10,8,4,6,15,8,6,10,8,772,7,11,10,16,8,9,6,12,11,6,11,5 | 1000"
  })
}

test "a sum is undefined if any term is, and `any` joins its answers as `or` does" {
  with_server(min_lap: "0s", seed: "1", () => {
    expect counts_for("sum(jet: delta_r(jet, muon1)) bins 1 from 0 to 100")
      == "selected=1000 undefined=195 bins=805 | 1000"

    start = "met bins 1 from 0 to 1 where not any"
    expect counts_for("{start}(jet: pt(jet) > 30)").ends_with("| 1000,826")
    expect counts_for("{start}(jet: delta_r(jet, muon1) < 1)").ends_with("| 1000,803")
  })
}

test "with `each`, `selected` counts members, and the table still counts events" {
  with_server(min_lap: "0s", seed: "1", () => {
    expect counts_for("each jet: pt(jet) bins 4 from 20 to 100 where jets >= 1")
      == "selected=377 overflow=68 bins=149,77,45,38 | 1000,233"
    expect counts_for("each jet: delta_r(jet, muon1) bins 2 from 0 to 4")
      == "selected=377 overflow=2 undefined=336 bins=12,27 | 1000"
    expect counts_for("each jet: 1 bins 1 from 0 to 2") == "selected=377 bins=377 | 1000"
  })
}

const good = "pick good from jets if pt(good) > 30 and abs(eta(good)) < 1;"

test "a pick has the members that meet its condition, which are counted and named as jets are" {
  with_server(min_lap: "0s", seed: "1", () => {
    expect counts_for("{good} goods bins 4 from 0 to 4") == "selected=1000 bins=890,77,30,3 | 1000"
    expect counts_for("{good} pt(good1) bins 3 from 30 to 120 where jets >= 1")
      == "selected=233 overflow=23 undefined=123 bins=58,17,12 | 1000,233"
  })
}

test "a pick may have several sources, and be judged against another" {
  sources = each("muons, electrons", "muons, electrons, muons")
  with_server(min_lap: "0s", seed: "1", () => {
    picks = "pick lepton from {sources};"
      + " pick clean from jets if not any(lepton: delta_r(lepton, clean) < 1);"
    expect counts_for("{picks} sum(clean: pt(clean)) bins 4 from 0 to 80 where leptons >= 1")
      == "selected=667 overflow=3 bins=601,46,12,5 | 1000,667"
    expect counts_for("pick a from muons, jets; each a: mass(a) bins 1 from 5 to 6")
      == "selected=963 underflow=586 bins=377 | 1000"
  })
}

test "a member is left out if its condition is undefined, and goes last if its `by` is" {
  with_server(min_lap: "0s", seed: "1", () => {
    expect counts_for("pick far from jets if delta_r(far, muon1) > 2; fars bins 3 from 0 to 3")
      == "selected=1000 bins=973,25,2 | 1000"
    expect counts_for(
      "pick a from jets by log(eta(a)); eta(a1) bins 2 from -5 to 5 where jets >= 2"
    ) == "selected=125 bins=34,91 | 1000,125"
  })
}

test "a pick of pairs finds the Z" {
  with_server(min_lap: "0s", seed: "1", () => {
    expect counts_for("pick z from pairs of muons; each z: mass(z) bins 3 from 76 to 106")
      == "selected=216 underflow=121 overflow=7 bins=5,79,4 | 1000"

    picks = "pick lepton from muons, electrons;"
      + " pick z from pairs of leptons if charge(z) == 0 by abs(mass(z) - 91.19);"
    expect counts_for("{picks} mass(z1) bins 3 from 76 to 106 where leptons >= 3; zs >= 1")
      == "selected=15 bins=0,14,1 | 1000,15,15"
  })
}

test "a call that breaks a rule for picks or members is refused, and its connection stays open" {
  with_server(() => {
    calls = [
      "pick jet from muons; met",
      "pick co from jets; met",
      "pick a from jets; pick a from muons; met",
      "pick a from jets if pt(a1) > 5; met",
      "pick a from pairs of muons; pick b from as; pick c from pairs of bs; met",
      "sum(jet: sum(muon: 1))",
      "each jet: sum(jet: 1)",
      "pt(jet)",
    ]
    nine = List.filled_by(9, i => "pick {"z".repeat(i + 1)} from jets; ").join("") + "met"
    range = "bins 1 from 0 to 1"
    for call in calls.map(start => "{start} {range}")
        + ["{nine} {range}", "each jet: pt(jet) {range} where pt(jet) > 30"] {
      expect send("ann", "histogram {call}\n").starts_with("error query: column ")
    }

    expect send("ann", "status\n").starts_with("status ")
  })
}

fn mean(line: Str) -> F64 { field(line, "mean").to_float() else panic("not a number") }

fn final_for(call: Str) -> Text { final_line(ask("ann", "histogram {call}\n")) }

test "a result has its mean just before its bins, and a watch gets the same line" {
  with_server(min_lap: "0s", seed: "1", () => {
    lines = ask("ann", "histogram event bins 4 from 0 to 1000\n")
    expect final_line(lines)
      == "final start=0 seen=1000 events=1000 selected=1000 underflow=0 overflow=0 undefined=0"
        + " mean=499.5 bins=250,250,250,250"
    expect final_line(ask("bob", "{lines[0].replace("ticket", "watch")}\n")) == final_line(lines)
  })
}

test "a mean is of the values themselves, for just the entries that are in the bins" {
  with_server(min_lap: "0s", seed: "1", () => {
    expect final_for("event bins 1 from 100 to 200")
      .ends_with(" underflow=100 overflow=800 undefined=0 mean=149.5 bins=100")
    expect final_for("event / 4 - 100 bins 2 from -100 to 0 where event < 10")
      .ends_with(" mean=-98.875 bins=10,0")

    z_peak = final_for(
      "mass(muon1 + muon2) bins 6 from 76 to 106"
        + " where muons >= 2; charge(muon1 + muon2) == 0; pt(muon2) > 20"
    )
    expect z_peak.contains(" selected=97 underflow=16 overflow=2 ")
    expect bins(z_peak) == [1, 4, 40, 31, 1, 2] and mean(z_peak).to_fixed(4) == "90.8683"
  })
}

test "with no entries in the bins, there's no mean" {
  (call, count) = each(
    ("met bins 2 from 0 to 100 where muons > 99", "selected=0"),
    ("met bins 2 from -2 to -1", "overflow=1000"),
    ("met bins 2 from 1e6 to 2e6", "underflow=1000"),
    ("pt(muon9) bins 2 from 0 to 100", "undefined=1000"),
  )

  with_server(min_lap: "0s", seed: "1", () => {
    line = final_for(call)
    expect line.contains(" {count} ") and line.ends_with(" mean=none bins=0,0")
  })
}

test "a small mean is right in the widest range" {
  with_server(min_lap: "0s", seed: "1", () => {
    expect final_for("mass(electron1) bins 1 from -1e15 to 1e15")
      .ends_with(" undefined=700 mean=0.000511 bins=300")
  })
}

test "with `each`, every entry counts once in the mean, and a pick may still be called `mean`" {
  with_server(min_lap: "0s", seed: "1", () => {
    jets = final_for("each jet: pt(jet) bins 4 from 20 to 100")
    expect jets.contains(" selected=377 underflow=0 overflow=68 ")
    expect bins(jets) == [149, 77, 45, 38] and mean(jets).to_fixed(4) == "47.0912"

    expect final_for("pick mean from jets; means bins 5 from 0 to 5")
      .ends_with(" mean=0.377 bins=767,108,109,13,3")
  })
}

test "a mean has the fewest digits that read back as it, in a form that a formula takes" {
  text = each(
    "0",
    "0.1",
    "0.30000000000000004",
    "-2.5e-7",
    "5e-324",
    "999999999999999.9",
    "-1000000000000000",
  )

  with_server(min_lap: "0s", event_count: "3", () => {
    expect field(final_for("{text} bins 1 from {text} to 1e15"), "mean") == text
  })
}

test "each picture has the mean of the entries that it has so far" {
  with_server(min_lap: "4s", seed: "1", () => {
    lines = ask("ann", "histogram event bins 1 from 0 to 1000\n")
    pictures = lines.filter(line => line.starts_with("partial "))
    expect pictures.size >= 8
    for line in pictures { expect mean(line) == F64(number(line, "seen") - 1) / 2.0 }

    // These events come late in the lap, so the first pictures have none of them.
    later = ask("ann", "histogram event bins 1 from 500 to 1000\n")
    expect later[1].ends_with(" mean=none bins=0")
    expect final_line(later).ends_with(" mean=749.5 bins=500")
  })
}

// Its values are of many sizes and both signs, so a rounded sum would depend on their order.
test "a mean has the same digits wherever its call boards, and whoever else is aboard" {
  call = "histogram sin(event) * exp(met / 2) bins 2 from -1e15 to 1e15\n"
  with_server(() => {
    alone = final_line(ask("ann", call))
    together = tasks.map_index(4, i => {
      _ = tasks.sleep(330ms * i)
      final_line(ask("client-{i}", call))
    })

    expect Set.of(together.map(line => field(line, "start"))).size == 4
    for line in together { expect field(line, "mean") == field(alone, "mean") }
  })
}

test "a call's answer is the model's, for the server's seed" {
  request = Request {
    quantity: :leaf(:pair_mass(:muon)),
    cuts: [:above(:leaf(:number(9)), :leaf(:met))],
  }

  with_server(() => {
    line = final_line(ask("ann", "histogram {request.written()}\n"))
    expected = request.answer(7, 1000)
    expect bins(line) == expected.bins and number(line, "selected") == expected.survivors[1]
    expect expected.has_mean(mean(line))
  })
}

test "a call that joins midway sees every event once, and takes one lap" {
  with_server(() => {
    _ = send("ann", each_event)
    wait(700ms)
    since = checkpoint()
    line = final_line(ask("bob", each_event))
    expect 300 < number(line, "start") < 600
    expect bins(line) == List.filled(1000, 1)
    expect 2000 <= checkpoint().at - since.at < 2300
  })
}

test "calls that arrive at once, or just apart, each see every event once" {
  with_server(min_lap: "100ms", () => {
    replies = simulate(only: [], () => tasks.map_index(3, i => {
      _ = tasks.sleep(30ms * (i / 2))
      ask("client-{i}", each_event)
    }))

    for lines in replies { expect bins(final_line(lines)) == List.filled(1000, 1) }
  })
}

// Its laps are short, so that many more orders of the tasks can be tried.
test "calls race with one another, and with a forget, on a scan of two events" {
  with_server(min_lap: "400ms", event_count: "2", () => {
    ticket = start_call("ann")
    (first, forgotten, second) = simulate(
      only: [],
      () => tasks.all(
        () => ask("bob", "histogram event bins 2 from 0 to 2\n"),
        () => send("cat", "forget {ticket}\n"),
        () => ask("dan", "histogram event + 1 bins 3 from 0 to 3\n"),
      ),
    )

    expect forgotten == "ok\n"
    expect bins(final_line(first)) == [1, 1] and bins(final_line(second)) == [0, 1, 1]
  })
}

test "pictures stream back as the lap goes on, and each of them adds up" {
  quantity = each("pt(jet1)", "each jet: pt(jet)")
  with_server(() => {
    lines = ask("ann", "histogram {quantity} bins 3 from 30 to 60 where met < 30\n")
    pictures = lines.filter(line => line.starts_with("partial ")) + [final_line(lines)]
    expect pictures.size >= 8
    expect lines[1..pictures.size + 1] == pictures
    for index, line in pictures {
      outside = number(line, "underflow") + number(line, "overflow") + number(line, "undefined")
      expect bins(line).sum() + outside == number(line, "selected")
      expect index == 0 or number(line, "seen") > number(pictures[index - 1], "seen")
    }
  })
}

test "a reader that stalls holds up nobody, misses pictures, and still gets its result" {
  with_server(min_lap: "30s", () => {
    _ = send("slow", each_event)
    since = checkpoint()
    prompt = ask("prompt", each_event)
    expect checkpoint().at - since.at < 31_000

    late = ask("slow", "")
    expect late.size < prompt.size / 2
    expect bins(final_line(late)) == List.filled(1000, 1)
    expect late.last_items(2) == ["survived 1000 all events", "end"]
  })
}

test "a reader that stalls for minutes still gets its result, which its ticket also fetches" {
  with_server(min_lap: "100s", () => {
    ticket = start_call("slow")
    wait(3m)
    expect ask("slow", "").last_items(2) == ["survived 1000 all events", "end"]

    expect bins(final_line(ask("again", "watch {ticket}\n"))) == List.filled(1000, 1)
  })
}

// Reads at this pace until the server closes the connection, and returns the lines.
fn read_slowly(client: net.Conn, bytes_a_minute: Int) -> List<Text> {
  var received = List<u8>()
  while Net.read(client, edit received, bytes_a_minute) is :ok(_) { _ = tasks.sleep(1m) }

  received.utf8_lossy().lines().map(line => "{line}")
}

// Forty results are more than a connection holds, and two hours is longer than a result is kept.
test "however late and slowly a client reads, it gets every result that it asked for" {
  (min_lap, call_count) = each(("0s", 40), ("20s", 1), ("100s", 2))
  (stall, bytes_a_minute) = each((0s, 20_000), (2h, 1_000_000))
  closes_its_side = each(false, true)
  with_server(min_lap, () => {
    client = host("slow").run_function(() => {
      opened = net.connect("server", 8090) catch e { panic("can't connect: {e}") }
      opened.add(each_event.repeat(call_count).bytes) catch e { panic("can't send: {e}") }
      if closes_its_side { Net.shutdown(opened) }
      opened
    })

    wait(min(stall, 2m))
    wait(stall, jumps: 5)
    _ = start_call("other")  // This clears out the expired results.

    lines = host("slow").run_function(() => read_slowly(client, bytes_a_minute))
    expect lines.filter(line => line.starts_with("final ")).map(line => bins(line))
      == List.filled(call_count, List.filled(1000, 1))
    expect lines.last() == "end"
  })
}

// Opens a connection, and leaves replies unread on it until it has about `room` bytes to spare.
fn clogged_connection(machine: Str, room: Int) -> net.Conn {
  client = connect_from(machine)
  error_count = ((64 << 10) - room) / "error query: column 11: unknown name x\n".size
  send_on(client, "histogram x\n".repeat(error_count))
  wait(1s)
  client
}

// The server is held up at the ticket, at the replies before a watch, or at the result itself.
test "however full its connection is when it calls or watches, a reader gets its result hours later" {
  room = each(0, 100, 3000)
  is_caller = each(false, true)
  with_server(min_lap: "10s", () => {
    client = clogged_connection("slow", room)
    send_on(client, if is_caller { each_event } else { "status\nwatch {start_call("ann")}\n" })
    wait(1m)
    wait(2h, jumps: 5)
    _ = start_call("other")  // This clears out the expired results.

    lines = host("slow").run_function(() => read_slowly(client, 1_000_000))
    expect bins(final_line(lines)) == List.filled(1000, 1)
  })
}

test "a result is kept for an hour after its lap ends, and then goes when a call is made" {
  with_server(() => {
    ticket = start_call("ann")
    _ = ask("ann", "")
    wait(59m, jumps: 5)
    _ = start_call("bob")
    expect ask("bob's other", "watch {ticket}\n").last() == "end"

    wait(2m, jumps: 5)
    _ = start_call("cat")
    expect ask("cat's other", "watch {ticket}\n") == ["error ticket: there's no such call"]
  })
}

test "a call outlives its connection, and can be watched from others, more than once" {
  with_server(() => {
    ticket = start_call("ann")
    close("ann")
    lines = ask("bob", "watch {ticket}\n")
    expect lines[0].starts_with("partial ")
    expect bins(final_line(lines)) == List.filled(1000, 1)
    expect ask("cat", "watch {ticket}\n") == lines.last_items(3)
  })
}

test "forgetting a call takes it off the scan, tells its watcher, and leaves the others alone" {
  with_server(() => {
    ticket = start_call("ann")
    _ = start_call("bob")
    expect send("cat", "forget {ticket}\n") == "ok\n"
    expect ask("ann", "").last() == "error ticket: there's no such call"
    expect send("cat", "status\n").contains(" aboard=1 ")
    expect send("cat", "{each("forget", "watch")} {ticket}\n")
      == "error ticket: there's no such call\n"
    expect bins(final_line(ask("bob", ""))) == List.filled(1000, 1)
  })
}

test "of two clients that forget a call at once, one succeeds, while a third boards" {
  with_server(min_lap: "400ms", () => {
    ticket = start_call("ann")
    (first, second, lines) = simulate(
      only: [],
      () => tasks.all(
        () => send("bob", "forget {ticket}\n"),
        () => send("cat", "forget {ticket}\n"),
        () => ask("dan", each_event),
      ),
    )

    expect [first, second].sorted() == ["error ticket: there's no such call\n", "ok\n"]
    expect bins(final_line(lines)) == List.filled(1000, 1)
  })
}

test "a lap may outlast the timeout for a silent client, who can then call again" {
  with_server(min_lap: "90s", () => {
    reply = write_bytes_until("ann", each_event, 2m, so_far => so_far.bytes().ends_with("end\n"))
    expect reply.bytes().ends_with("survived 1000 all events\nend\n")
    wait(10s)
    expect send("ann", "status\n").starts_with("status ")
  })
}

// Makes a call, and returns how many events its pictures show after this long.
fn seen_after(time: Duration) -> Int {
  call = "histogram event bins 1 from 0 to 1\n"
  lines = write_bytes_until("ann", call, time, _ => false).bytes().utf8_lossy().lines()
  lines.filter(line => line.contains(" seen=")).map(line => number(line, "seen")).last() else 0
}

test "a lap of the most events can be made to take a year" {
  with_server(min_lap: "8760h", event_count: "1000000000000", () => {
    expect 0 < seen_after(8s) <= 254_000
  })
}

test "requests that are sent together are answered in turn" {
  with_server(() => {
    reply = write_bytes_until(
      "ann",
      each_event + "status\n",
      10s,
      so_far => so_far.bytes().contains("status"),
    )
    expect reply.bytes().contains("\npartial ") and reply.bytes().contains("\nend\nstatus ")
  })
}

test "status shows the calls aboard, and the calculations that they share" {
  with_server(() => {
    expect send("cat", "status\n")
      == "status events=1000 position=0 aboard=0 calculations=0 unshared=0\n"

    _ = send("ann", "histogram met bins 1 from 0 to 1\n")
    _ = send("bob", "histogram log(met) bins 1 from 0 to 1\n")
    expect send("cat", "status\n").ends_with(" aboard=2 calculations=7 unshared=13\n")

    wait(3s)
    expect send("cat", "status\n").ends_with(" aboard=0 calculations=0 unshared=0\n")
  })
}

test "a pick is shared under another name, and its name belongs to its own call alone" {
  with_server(min_lap: "8s", seed: "1", () => {
    call = "histogram {good} goods bins 4 from 0 to 4\n"
    _ = send("ann", call)
    wait(200ms)
    alone = send("cat", "status\n").trim()
    wait(2s)
    _ = send("bob", call.replace("good", "central"))
    wait(200ms)
    together = send("cat", "status\n").trim()
    expect number(together, "calculations") == number(alone, "calculations")
    expect number(together, "unshared") == 2 * number(alone, "unshared")

    other = "histogram pick good from muons, electrons if pt(good) > 10; goods bins 5 from 0 to 5\n"
    expect bins(final_line(ask("dan", other))) == [429, 304, 252, 2, 13]
    for name in ["ann", "bob"] { expect bins(final_line(ask(name, ""))) == [890, 77, 30, 3] }

    expect send("dan", "histogram goods\n") == "error query: column 11: unknown name goods\n"
  })
}

// Opens a connection from the named machine, which has an address of its own.
fn connect_from(machine: Str) -> net.Conn {
  host(machine).run_function(() => {
    net.connect("server", 8090) catch e { panic("can't connect: {e}") }
  })
}

fn send_on(client: net.Conn, text: Str) {
  client.add(text.bytes) catch e { panic("can't send: {e}") }
}

// Sends a command, and returns the first line of the reply.
fn first_reply(client: net.Conn, command: Str) -> Text {
  send_on(client, "{command}\n")
  reply = client.next() catch e { panic("can't read: {e}") }
  "{(reply else panic("there's no reply")).utf8_lossy().lines()[0]}"
}

// Makes a call from the named machine, hangs up, and returns the first line of the reply.
fn call_from(machine: Str, query: Str = "jets bins 1 from 0 to 1") -> Text {
  first_reply(connect_from(machine), "histogram {query}")
}

test "one address can't lock out the others, however many connections it opens" {
  with_server(min_lap: "1h", () => {
    for _ in 0..128 { expect call_from("greedy").starts_with("ticket ") }

    expect call_from("greedy") == "error busy: too many calls are running"
    expect call_from("other").starts_with("ticket ")
  })
}

const over_budget = "error busy: your running calls need too many calculations"

test "each address has a budget of calculations, which a forgotten call gives back" {
  with_server(min_lap: "8s", () => {
    replies = List.filled_by(7, i => call_from("ann", heavy(i + 1)))
    expect replies.all(reply => reply.starts_with("ticket "))

    client = connect_from("ann")
    expect first_reply(client, "histogram {heavy(8)}") == over_budget
    expect call_from("ann", heavy(1)).starts_with("ticket ")
    expect call_from("bob", heavy(8)).starts_with("ticket ")
    expect first_reply(client, "histogram {heavy(8)}") == over_budget

    expect first_reply(client, replies[1].replace("ticket", "forget")) == "ok"
    expect first_reply(client, "histogram {heavy(8)}").starts_with("ticket ")
  })
}

test "what's calculated for members counts towards a call's limit and an address's budget" {
  (start, end) = each(("pick a from jets by", "; as"), ("each jet:", ""), ("sum(jet:", ")"))
  member = if start.starts_with("pick") { "a" } else { "jet" }
  with_server(min_lap: "8s", () => {
    calls = List.filled_by(5, i => {
      "{start} (mass({member}) + {i + 2}){" / 9".repeat(470)}{end}"
    })

    range = "bins 1 from 0 to 1"
    for call in calls[..4] {
      expect call_from("ann", "{call} {range}").starts_with("ticket ")
    }

    expect call_from("ann", "{calls[4]} {range}") == over_budget
    expect call_from("bob", "{calls[4]}{" + 1".repeat(30)} {range}").contains("500 calculations")
  })
}

test "calls that arrive at once can't go over the budget between them" {
  with_server(min_lap: "1h", event_count: "1", () => {
    for i in 1..=6 { expect call_from("ann", heavy(i)).starts_with("ticket ") }

    replies = simulate(only: [], () => tasks.map_index(3, i => call_from("ann", heavy(7 + i))))
    expect replies.count(reply => reply.starts_with("ticket ")) == 1
    expect replies.count(reply => reply == over_budget) == 2
  })
}

test "a scan of cuts is within the budget, since what its calls share counts once" {
  with_server(min_lap: "8s", () => {
    z_peak =
      "mass(muon1 + muon2) bins 6 from 76 to 106 where muons >= 2; charge(muon1 + muon2) == 0"
    for x in 20..=35 {
      for y in 10..=17 {
        expect call_from("ann", "{z_peak}; pt(muon1) > {x}; pt(muon2) > {y}").starts_with("ticket ")
      }
    }

    wait(200ms)
    status = send("cat", "status\n").trim()
    expect number(status, "aboard") == 128 and number(status, "unshared") > 5000
  })
}

test "when memory is short, a new call is refused, and one that's aboard still finishes" {
  with_server(() => {
    ticket = start_call("ann")
    runtime.simulate_memory_shortage(true)
    expect send("bob", each_event) == "error busy: memory is short\n"
    expect bins(final_line(ask("cat", "watch {ticket}\n"))) == List.filled(1000, 1)
    expect bins(final_line(ask("ann", ""))) == List.filled(1000, 1)
    expect ask("bob", "watch {ticket}\n").last() == "end"
    expect send("bob", "forget {ticket}\n") == "ok\n"

    runtime.simulate_memory_shortage(false)
    expect ask("bob", each_event).last() == "end"
  })
}

test "when memory is short, an expired result is still kept for its watcher" {
  with_server(() => {
    client = clogged_connection("slow", room: 0)
    send_on(client, each_event)
    wait(1m)
    wait(2h, jumps: 5)
    runtime.simulate_memory_shortage(true)
    expect send("bob", each_event) == "error busy: memory is short\n"
    expect host("slow").run_function(() => read_slowly(client, 1_000_000)).last() == "end"
  })
}

test "a bad query is explained, and the connection stays open" {
  with_server(() => {
    expect send("ann", "histogram pt(tau1)\n") == "error query: column 14: unknown name tau1\n"
    expect send("ann", "status\n").starts_with("status ")
  })
}

test "a line that isn't a command, or is too long, closes the connection" {
  with_server(() => {
    unknown = write_bytes("ann", "plot met\nstatus\n", 1s)
    expect unknown.bytes() == "error command: expected histogram, watch, forget or status\n"
    expect unknown.is_closed()

    long = write_bytes("bob", "x".repeat(4097) + "\n", 1s)
    expect long.bytes() == "error command: a line may have 4096 bytes\n"
    expect long.is_closed()
  })
}

test "a shutdown doesn't wait for an idle client" {
  with_server(() => {
    expect send("ann", "status\n").starts_with("status ")
    since = checkpoint()
    send_sigterm()
    expect since.exit_codes() == [0]
    elapsed_ms = checkpoint().at - since.at
    expect elapsed_ms < 1000
  })
}

test "a shutdown tells a caller that its lap won't finish" {
  with_server(min_lap: "1h", () => {
    _ = send("ann", each_event)
    since = checkpoint()
    send_sigterm()
    expect since.exit_codes() == [0]
    expect ask("ann", "").last() == "error stopping: the server is shutting down"
  })
}

test "a stalled reader delays a shutdown by seconds at most, whether or not its lap has ended" {
  with_server(min_lap: each("30s", "1h"), () => {
    _ = send("slow", each_event)
    wait(2m)
    since = checkpoint()
    send_sigterm()
    expect since.exit_codes() == [0]
    expect checkpoint().at - since.at < 5000
  })
}

test "a restart forgets a result, and the same call then gives the same answer" {
  call = "histogram mass(muon1 + muon2) bins 6 from 76 to 106"
    + " where muons >= 2; charge(muon1 + muon2) == 0; pt(muon2) > 20\n"
  with_server(min_lap: "0s", seed: "1", () => {
    lines = ask("ann", call)
    expect lines[1..] == [
      "final start=0 seen=1000 events=1000 selected=97 underflow=16 overflow=2 undefined=0"
        + " mean=90.86831532102664 bins=1,4,40,31,1,2",
      "survived 1000 all events",
      "survived 206 muons >= 2",
      "survived 204 charge(muon1 + muon2) == 0",
      "survived 97 pt(muon2) > 20",
      "end",
    ]

    scenarios.start([])
    expect ask("bob", "{lines[0].replace("ticket", "watch")}\n")
      == ["error ticket: there's no such call"]
    expect ask("bob", call)[1..] == lines[1..]
  })
}

test "with nobody aboard, the scan rests where it is, and the next call boards there" {
  with_server(min_lap: "4s", seed: "1", () => {
    ticket = start_call("ann")
    wait(1s)
    expect send("bob", "forget {ticket}\n") == "ok\n"
    resting = send("bob", "status\n")
    expect number(resting, "aboard") == 0 and number(resting, "position") > 0

    wait(10s)
    expect send("bob", "status\n") == resting
    line = final_line(ask("bob", "histogram event bins 4 from 0 to 1000\n"))
    expect number(line, "start") == number(resting, "position")
    expect line.ends_with(" mean=499.5 bins=250,250,250,250")
  })
}

const clean_jets = "pick lepton from muons, electrons;"
  + " pick z from pairs of leptons if charge(z) == 0 and 76 < mass(z) < 106;"
  + " pick clean from jets if abs(eta(clean)) < 2.5"
  + " and not any(lepton: delta_r(lepton, clean) < 0.4);"
  + " each clean: pt(clean) bins 20 from 20 to 120 where zs >= 1; sum(clean: pt(clean)) > 50"

test "status counts a call's calculations, with those of a pick that nothing uses" {
  (call, count) = each(
    ("event bins 1 from 0 to 1", 1),
    ("pick a from jets; event bins 1 from 0 to 1", 5),
    (clean_jets, 86),
  )

  with_server(min_lap: "4s", seed: "1", () => {
    _ = send("ann", "histogram {call}\n")
    expect send("bob", "status\n").contains(" aboard=1 calculations={count} ")
  })
}

test "a command has to be in lowercase and have just its own words, or the connection closes" {
  line = each("", "watch", "status now", "forget a b", "Status")
  with_server(min_lap: "0s", seed: "1", () => {
    reply = write_bytes("ann", "{line}\n", 1s)
    expect reply.bytes() == "error command: expected histogram, watch, forget or status\n"
    expect reply.is_closed()
  })
}

test "`histogram` alone is a bad query, and the connection stays open" {
  with_server(min_lap: "0s", seed: "1", () => {
    reply = write_bytes("ann", "histogram\n", 1s)
    expect reply.bytes() == "error query: column 10: expected a number, a name or (\n"
    expect not reply.is_closed() and send("ann", "status\n").starts_with("status ")
  })
}

test "a line may end in a carriage return and a line feed" {
  with_server(min_lap: "0s", seed: "1", () => {
    expect send("ann", "histogram met bins 1 from 0 to 1 where jets >= 1\r\n")
      .ends_with("\nsurvived 233 jets >= 1\nend\n")
    expect send("ann", "status\r\n").starts_with("status ")
  })
}

test "a silent client's connection is closed after a minute, with nothing more sent" {
  with_server(min_lap: "0s", seed: "1", () => {
    since = checkpoint()
    expect send("ann", "status\n").starts_with("status ")
    rest = write_bytes("ann", "", 2m)
    expect rest.is_closed() and rest.bytes().is_empty()
    expect 60_000 <= checkpoint().at - since.at < 61_000
  })
}

test "the program exits with 2 for a bad or missing option, and with 1 if its port is in use" {
  (arguments, exit_code) = each(
    ("--listen 0.0.0.0:8091 --events 0", 2),
    ("--listen 0.0.0.0:8091 --events 1000000000001", 2),
    ("--events 1000", 2),
    ("--listen 0.0.0.0:8090 --events 1000", 1),
  )

  with_server(min_lap: "0s", seed: "1", () => {
    expect run_command(arguments).exit_code == exit_code
  })
}
