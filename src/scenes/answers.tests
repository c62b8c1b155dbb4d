// What a call's result says.
import server/scenarios { start }
import ../main { with_quick_server, with_server }
import ../model { Request }
import ./clients { ask, bins, counts_for, final_line, mean, number }

with scenarios

test "a call gets a ticket, its histogram and then its table" {
  with_server(min_lap: "0s", () => {
    lines = ask(
      "ann",
      "histogram (event - 1) / (event - 5) bins 2 from 0 to 2 where event < 10;event != 3\n",
    )
    expect lines[0].starts_with("ticket ")
    expect lines[1..] == [
      "final start=0 seen=1000 events=1000 selected=9 underflow=2 overflow=4 undefined=1"
        + " mean=0.1 bins=2,0",
      "survived 1000 all events",
      "survived 10 event < 10",
      "survived 9 event != 3",
      "end",
    ]
  })
}

test "a value on an edge that's a decimal is in the bin that starts there" {
  with_server(min_lap: "0s", () => {
    tenths = ask("ann", "histogram (event - 25) / 10 bins 50 from -2.5 to 2.5\n")
    expect bins(final_line(tenths)) == List.filled(50, 1)

    three = ask("ann", "histogram 3 bins 44 from 0 to 4.4\n")
    expect bins(final_line(three)).find(1000) == 30

    negative = ask("ann", "histogram -1e-20 bins 2 from -1 to 1\n")
    expect bins(final_line(negative)) == [1000, 0]
  })
}

test "a sum of no angles is in the bin that starts at 0" {
  with_quick_server(() => {
    expect counts_for("sum(jet: phi(jet)) bins 26 from -3.141592653589793 to 3.141592653589793")
      == "selected=1000 underflow=8 overflow=4"
        + " bins=9,5,7,8,10,8,4,6,15,8,6,10,8,772,7,11,10,16,8,9,6,12,11,6,11,5 | 1000"
  })
}

test "a single particle has exactly the mass of its kind" {
  with_quick_server(() => {
    expect final_line(ask("ann", "histogram mass(jet1) bins 2 from 4 to 6\n"))
      .ends_with(" selected=1000 underflow=0 overflow=0 undefined=767 mean=5 bins=0,233")

    start = "histogram met bins 1 from 0 to 1 where"
    expect ask("ann", "{start} photons >= 1; mass(photon1) == 0\n").last_items(4) == [
      "survived 1000 all events",
      "survived 123 photons >= 1",
      "survived 123 mass(photon1) == 0",
      "end",
    ]
    expect ask("ann", "{start} mass(muon1) == 0.10566\n").last_items(3)
      == ["survived 1000 all events", "survived 376 mass(muon1) == 0.10566", "end"]
  })
}

test "a call's answer is the model's, for the server's seed" {
  request = Request {
    quantity: :leaf(:pair_mass(:muon)),
    cuts: [:above(:leaf(:number(9)), :leaf(:met))],
  }

  with_server(() => {
    line = final_line(ask("ann", "histogram {request.written()}\n"))
    expected = request.answer(7, 1000)
    expect bins(line) == expected.bins and number(line, "selected") == expected.survivors[1]
    expect expected.has_mean(mean(line))
  })
}

test "a restart forgets a result, and the same call then gives the same answer" {
  call = "histogram mass(muon1 + muon2) bins 6 from 76 to 106"
    + " where muons >= 2; charge(muon1 + muon2) == 0; pt(muon2) > 20\n"
  with_quick_server(() => {
    lines = ask("ann", call)
    expect lines[1..] == [
      "final start=0 seen=1000 events=1000 selected=97 underflow=16 overflow=2 undefined=0"
        + " mean=90.86831532102664 bins=1,4,40,31,1,2",
      "survived 1000 all events",
      "survived 206 muons >= 2",
      "survived 204 charge(muon1 + muon2) == 0",
      "survived 97 pt(muon2) > 20",
      "end",
    ]

    start([])
    expect ask("bob", "{lines[0].replace("ticket", "watch")}\n")
      == ["error ticket: there's no such call"]
    expect ask("bob", call)[1..] == lines[1..]
  })
}
