import ./circuits { Circuit }
import ./helpers { heavy, query }
import ./memory

const small = Footprint { scan: 1000, result: 100 }

fn empty_desk() -> Desk { Desk { status: Status { events: 1 } } }

// Submits calls whose tickets are "SOURCE-0", "SOURCE-1" and so on.
fn Desk.submit_many(edit self, source: u64, count: Int) {
  var tx = Tx.for_test()
  jets = Frozen.of(query("jets bins 1 from 0 to 1"))
  first = @calls.count((_, call) => call.source == source)
  for n in first..first + count {
    @submit(edit tx, "{source}-{n}", source, jets, small, memory.unlimited)
  }
}

fn Desk.submit_one(edit self, ticket: Str, source: u64, text: Str) {
  var tx = Tx.for_test()
  @submit(edit tx, ticket, source, Frozen.of(query(text)), small, memory.unlimited)
}

// Takes the calls that have arrived round a scan of one event.
fn Desk.finish_arrivals(edit self, now: MonotonicTime) {
  var circuit = Circuit.new(1, 1), tx = Tx.for_test()
  for arrival in @take_arrivals() { circuit.board(arrival.ticket, arrival.query) }
  _ = circuit.advance(1)
  @publish(edit tx, circuit.riders, now)
}

test "256 calls may be running, half of them from one address" {
  var desk = empty_desk()
  desk.submit_many(1, 128)
  expect desk.submit_many(1, 1) fails :too_many_running
  desk.submit_many(2, 128)
  expect desk.submit_many(3, 1) fails :too_many_running

  desk.finish_arrivals(Clock.monotonic())
  desk.submit_many(1, 1)
}

test "a full desk refuses new calls, and drops no undelivered result until its hour is over" {
  set_time_limit(120s)
  var desk = empty_desk(), tx = Tx.for_test()
  now = Clock.monotonic()
  for source in [u64(1), 2] {
    for _ in 0..16 {
      desk.submit_many(source, 128)
      desk.finish_arrivals(now)
    }

    expect desk.submit_many(source, 1) fails :too_many_kept
  }

  desk.drop_expired(now + 1h)
  expect desk.submit_many(3, 1) fails :too_many_kept
  expect desk.calls.size() == 4096

  expect desk.forget(edit tx, "1-0")
  desk.submit_many(3, 1)

  // Only the call that's still running outlasts the hour.
  desk.drop_expired(now + 1h + 1ms)
  expect desk.calls.keys() == ["3-0"]
}

test "a call has the scan's memory until it finishes, and its result's until it's forgotten" {
  var desk = empty_desk(), tx = Tx.for_test()
  desk.submit_many(1, 3)
  expect memory.usage(desk.calls, 1).held == 3300
  expect desk.forget(edit tx, "1-0")
  expect memory.usage(desk.calls, 1).held == 2200
  desk.finish_arrivals(Clock.monotonic())
  expect memory.usage(desk.calls, 1).held == 200
}

test "a call that's forgotten before it boards never does" {
  var desk = empty_desk(), tx = Tx.for_test()
  desk.submit_many(1, 2)
  expect desk.forget(edit tx, "1-0")
  expect desk.take_arrivals().map(arrival => arrival.ticket) == ["1-1"]
}

test "an address's running calls may need 2000 calculations, and no more" {
  var desk = empty_desk()
  for i in 1..=7 { desk.submit_one("{i}", 1, heavy(i)) }

  // Those need 1765.
  expect desk.submit_one("2001", 1, heavy(8, sine_count: 234)) fails :over_budget
  desk.submit_one("2000", 1, heavy(8, sine_count: 233))
  expect desk.submit_one("one more", 1, "jets bins 1 from 0 to 1") fails :over_budget
  desk.submit_one("shared", 1, "1 + event bins 1 from 0 to 1")

  // It makes no difference that another address's call needs the same.
  desk.submit_one("other", 2, heavy(9))
  expect desk.submit_one("same", 1, heavy(9)) fails :over_budget

  desk.finish_arrivals(Clock.monotonic())
  desk.submit_one("later", 1, heavy(9))
}

test "a call that's over the budget and over the quota of running calls is told of the quota" {
  var desk = empty_desk()
  for i in 1..=7 { desk.submit_one("{i}", 1, heavy(i)) }

  desk.submit_many(1, 121)
  expect desk.submit_one("8", 1, heavy(8)) fails :too_many_running
}

test "a dropped result is kept for those who were watching it, until the last of them leaves" {
  var desk = empty_desk()
  now = Clock.monotonic()
  desk.submit_many(1, 1)
  for _ in 0..2 { expect desk.start_watch("1-0") }

  desk.finish_arrivals(now)
  desk.drop_expired(now + 2h)
  expect not desk.start_watch("1-0")

  desk.end_watch("1-0")
  expect desk.watched_call("1-0")?.is_finished() == true
  desk.end_watch("1-0")
  expect desk.watched_call("1-0") is none
}

// Gives an address its 2048 results, which finish 128 at a time, a second apart.
fn Desk.fill(edit self, source: u64, start: MonotonicTime) {
  for round in 0..16 {
    @submit_many(source, 128)
    @finish_arrivals(start + 1s * round)
  }
}

// Makes a call, and returns the tickets that went.
fn Desk.dropped_by(edit self, ticket: Str, source: u64) -> List<Text> {
  before = @calls.keys()
  @submit_one(ticket, source, "jets bins 1 from 0 to 1")
  before.filter(kept => not @calls.has(kept))
}

test "the oldest delivered result gives way: a full address's own, or else anyone's" {
  set_time_limit(120s)
  var desk = empty_desk()
  now = Clock.monotonic()
  desk.fill(1, now + 1m)
  desk.fill(2, now)

  // They're delivered in another order than they finished in.
  for ticket in ["1-900", "2-900", "1-300", "2-300", "1-600", "2-600"] {
    desk.mark_delivered(ticket)
  }

  expect desk.dropped_by("a", 1) == ["1-300"]
  expect desk.dropped_by("b", 3) == ["2-300"]
  expect desk.dropped_by("c", 1) == ["1-600"]
  expect desk.dropped_by("d", 1) == ["1-900"]
  expect desk.dropped_by("e", 1) fails :too_many_kept
  expect desk.dropped_by("f", 2) == ["2-600"]
  expect desk.dropped_by("g", 3) == ["2-900"]
  expect desk.dropped_by("h", 3) fails :too_many_kept
}

test "a call that's over the budget drops nothing, and is told first if there's no place for it" {
  set_time_limit(120s)
  var desk = empty_desk()
  desk.fill(1, Clock.monotonic())
  for i in 1..=7 {
    desk.mark_delivered("1-{i}")
    desk.submit_one("{i}", 1, heavy(i))
  }

  expect desk.submit_one("8", 1, heavy(8)) fails :too_many_kept
  desk.mark_delivered("1-8")
  expect desk.submit_one("8", 1, heavy(8)) fails :over_budget
  expect desk.dropped_by("light", 1) == ["1-8"]
}

test "a result that gives way acts as forgotten, except to those who were watching it" {
  set_time_limit(120s)
  var desk = empty_desk(), tx = Tx.for_test()
  desk.fill(1, Clock.monotonic())
  expect desk.start_watch("1-0")
  desk.mark_delivered("1-0")
  expect desk.dropped_by("new", 1) == ["1-0"]

  expect not desk.start_watch("1-0") and not desk.forget(edit tx, "1-0")
  expect desk.watched_call("1-0")?.is_finished() == true
}

type Formula = Int where 1 <= it <= 12
type SineCount = Int where 230 <= it <= 250

type Step =
  | call(is_other_address: Bool, Formula, SineCount)
  | burst(Formula)
  | forget_oldest
  | finish

type Steps = List<Step> where it.size <= 16
data Running { ticket: Text, source: u64, formula: Int, sine_count: Int }

// Each formula needs its number, a sum and its longest run of sines, and all of them need `event`.
fn needed_by(calls: [Running]) -> Int {
  var longest = Map<Int, Int>()
  for call in calls {
    longest[call.formula] = max(longest.get(call.formula) else 0, call.sine_count)
  }

  1 + longest.values().sum(sine_count => 2 + sine_count)
}

test "a call is refused just when its address would need over 2000 calculations" (steps: Steps) {
  var desk = empty_desk(), tx = Tx.for_test(), running = List<Running>()
  for index, step in steps {
    var calls = List<Running>()
    match step {
      :call(is_other_address, formula, sine_count) => calls.push(Running {
        ticket: "{index}",
        source: if is_other_address { 2 } else { 1 },
        formula,
        sine_count,
      })
      :burst(first) => for formula in first..first + 7 {
        calls.push(Running { ticket: "{index}-{formula}", source: 1, formula, sine_count: 250 })
      }
      :forget_oldest => if not running.is_empty() {
        expect desk.forget(edit tx, running.remove(0).ticket)
      }
      :finish => {
        desk.finish_arrivals(Clock.monotonic())
        running.clear()
      }
    }

    for call in calls {
      text = heavy(call.formula, call.sine_count)
      if needed_by(running.filter(other => other.source == call.source) + [call]) > 2000 {
        expect desk.submit_one(call.ticket, call.source, text) fails :over_budget
      } else {
        desk.submit_one(call.ticket, call.source, text)
        running.push(call)
      }
    }
  }
}

// Returns why the call was refused, if it was.
fn Desk.submit_sized(
  edit self,
  ticket: Str,
  source: u64,
  footprint: Footprint,
  room: Room,
) -> Refusal? {
  var tx = Tx.for_test()
  jets = Frozen.of(query("jets bins 1 from 0 to 1"))
  @submit(edit tx, ticket, source, jets, footprint, room) catch refusal { return refusal }
  none
}

fn Desk.finish_one(edit self, ticket: Str, now: MonotonicTime) {
  var circuit = Circuit.new(1, 1), tx = Tx.for_test()
  circuit.board(ticket, @calls.at(ticket).query)
  _ = circuit.advance(1)
  @publish(edit tx, circuit.riders, now)
}

test "the result that the limit of 2048 chooses counts towards the memory that's needed" {
  set_time_limit(120s)
  (missing, gone) = each((100, "1-127"), (101, "1-127 2-0"), (201, "1-127 2-0 2-1"))
  var desk = empty_desk()
  now = Clock.monotonic()
  desk.submit_many(2, 3)
  for n in 0..3 { desk.finish_one("2-{n}", now + 1s * n) }

  _ = desk.take_arrivals()
  desk.fill(1, now + 1m)

  // Of its first 128, which finished together, only one is delivered.
  for n in 127..2048 { desk.mark_delivered("1-{n}") }

  for n in 0..3 { desk.mark_delivered("2-{n}") }

  before = desk.calls.keys()
  room = Room { total: 2051 * small.result + small.while_running() - missing }
  expect desk.submit_sized("new", 1, small, room) is none
  expect before.filter(kept => not desk.calls.has(kept)).sorted().join(" ") == gone
}

test "a new call waits for a result that's being sent, but only if that would let it in" {
  var desk = empty_desk()
  room = Room { total: 2 * small.while_running() }
  desk.submit_many(1, 1)
  expect desk.start_watch("1-0") and not memory.awaits_delivery(desk.calls, 1, small, room)

  desk.finish_arrivals(Clock.monotonic())
  expect memory.awaits_delivery(desk.calls, 1, small, room)
    and not memory.awaits_delivery(desk.calls, 2, small, room)
  expect memory.awaits_delivery(desk.calls, 2, Footprint { scan: 2100, result: 100 }, room)
  expect not memory.awaits_delivery(desk.calls, 1, Footprint { scan: 2101, result: 100 }, room)

  desk.end_watch("1-0")
  expect not memory.awaits_delivery(desk.calls, 1, small, room)
}

type Address = u64 where 1 <= it <= 3
type Bytes = Int where 1 <= it <= 9

// The last three act on the call in this position, among those that they could act on.
type Action =
  | call(Address, scan: Bytes, result: Bytes)
  | call_and_read(Address, scan: Bytes, result: Bytes)
  | finish(u8)
  | read(u8)
  | forget(u8)

type Actions = List<Action> where it.size <= 60
data Held { ticket: Text, source: u64, scan: Int, result: Int }

// A plain model of memory. `finished` is in the order that they finished, and they need no scan.
data Ledger { running: List<Held> = [], finished: List<Held> = [], read: Set<Text> = Set() }

fn bytes_of(calls: [Held]) -> Int { calls.sum(call => call.scan + call.result) }

fn Ledger.unread(self) -> List<Held> {
  @running + @finished.filter(call => not @read.has(call.ticket))
}

fn Ledger.submit(edit self, call: Held, room: Room) -> Refusal? {
  own = @unread().filter(other => other.source == call.source) + [call]
  if own.size > 1 and 2 * bytes_of(own) > room.total { return :over_share }

  // Lost memory comes back if there are results, and all of them go.
  all_may_go = not @finished.is_empty() and @finished.all(kept => @read.has(kept.ticket))
  lost = if all_may_go { 0 } else { room.lost }
  if bytes_of(@unread() + [call]) + lost > room.total { return :memory_short }
  @running.push(call)
  while bytes_of(@running + @finished) + room.lost > room.total {
    oldest = @finished.find_where(kept => @read.has(kept.ticket)) else break
    _ = @finished.remove(oldest)
  }

  none
}

test "calls are let in, and results give way, as in a plain model of memory" (actions: Actions) {
  room = Room { total: each(17, 30, 61), lost: each(0, 7) }
  var desk = empty_desk(), ledger = Ledger {}, tx = Tx.for_test()
  for index, action in actions {
    var to_finish: Int? = none, to_read: Int? = none
    match action {
      :call(source, scan, result) | :call_and_read(source, scan, result) => {
        refusal = ledger.submit(Held { ticket: "{index}", source, scan, result }, room)
        expect desk.submit_sized("{index}", source, Footprint { scan, result }, room) == refusal
        if action is :call_and_read(_, _, _) and refusal is none {
          to_finish = ledger.running.size - 1
          to_read = ledger.finished.size
        }
      }
      :finish(position) => to_finish = Int(position)
      :read(position) => to_read = Int(position)
      :forget(position) => if not ledger.finished.is_empty() {
        gone = ledger.finished.remove(Int(position) % ledger.finished.size)
        expect desk.forget(edit tx, gone.ticket)
      }
    }

    if to_finish is some(position) and not ledger.running.is_empty() {
      call = ledger.running.remove(position % ledger.running.size)
      desk.finish_one(call.ticket, Clock.monotonic() + 1s * index)
      ledger.finished.push(Held { ..call, scan: 0 })
    }

    if to_read is some(position) and not ledger.finished.is_empty() {
      ticket = ledger.finished[position % ledger.finished.size].ticket
      desk.mark_delivered(ticket)
      ledger.read.add(ticket)
    }

    expect desk.calls.keys().sorted()
      == (ledger.running + ledger.finished).map(call => call.ticket).sorted()

    // However it came about, no address has over half, unless that's for a single call.
    for _, own in ledger.unread().group_by(call => call.source) {
      expect own.size == 1 or 2 * bytes_of(own) <= room.total
    }
  }
}
