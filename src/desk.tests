import ./circuits { Circuit }
import ./helpers { query }

pub const small = Footprint { scan: 1000, result: 100 }

pub fn empty_desk() -> Desk { Desk { status: Status { events: 1 } } }

pub fn submit_one(
  edit desk: Desk,
  ticket: Str,
  source: u64,
  footprint: Footprint = small,
  room: Room = memory.unlimited,
  text: Str = "jets bins 1 from 0 to 1",
) {
  var tx = Tx.for_test()
  desk.submit(edit tx, ticket, source, Frozen.of(query(text)), footprint, room)
}

// Submits calls whose tickets are "SOURCE-0", "SOURCE-1" and so on.
pub fn submit_many(edit desk: Desk, source: u64, count: Int) {
  first = desk.calls.count((_, call) => call.source == source)
  for n in first..first + count { submit_one(edit desk, "{source}-{n}", source) }
}

// Takes these calls round a scan of one event.
pub fn finish(edit desk: Desk, tickets: [Text], now: MonotonicTime) {
  var circuit = Circuit.new(1, 1), tx = Tx.for_test()
  for ticket in tickets { circuit.board(ticket, desk.calls.at(ticket).query) }
  _ = circuit.advance(1)
  desk.publish(edit tx, circuit.riders, now)
}

pub fn finish_arrivals(edit desk: Desk, now: MonotonicTime) {
  tickets = desk.take_arrivals().map(arrival => arrival.ticket)
  finish(edit desk, tickets, now)
}

// Gives an address its 2048 results, which finish 128 at a time, a second apart.
pub fn fill(edit desk: Desk, source: u64, start: MonotonicTime) {
  for round in 0..16 {
    submit_many(edit desk, source, 128)
    finish_arrivals(edit desk, start + 1s * round)
  }
}

test "a call that's forgotten before it boards never does" {
  var desk = empty_desk(), tx = Tx.for_test()
  submit_many(edit desk, 1, 2)
  expect desk.forget(edit tx, "1-0")
  expect desk.take_arrivals().map(arrival => arrival.ticket) == ["1-1"]
}

test "a dropped result is kept for those who were watching it, until the last of them leaves" {
  var desk = empty_desk()
  now = Clock.monotonic()
  submit_many(edit desk, 1, 1)
  for _ in 0..2 { expect desk.start_watch("1-0") }

  finish_arrivals(edit desk, now)
  desk.drop_expired(now + 2h)
  expect not desk.start_watch("1-0")

  desk.end_watch("1-0")
  expect desk.watched_call("1-0")?.is_finished() == true
  desk.end_watch("1-0")
  expect desk.watched_call("1-0") is none
}
