import shared_state { Tx }
import ./admission { Refusal }
import ./desk { empty_desk, fill, finish, finish_arrivals, small, submit_many, submit_one }

test "a call has the scan's memory until it finishes, and its result's until it's forgotten" {
  var desk = empty_desk(), tx = Tx.for_test()
  submit_many(edit desk, 1, 3)
  expect usage(desk.calls, 1).held == 3300
  expect desk.forget(edit tx, "1-0")
  expect usage(desk.calls, 1).held == 2200
  finish_arrivals(edit desk, Clock.monotonic())
  expect usage(desk.calls, 1).held == 200
}

test "the result that the limit of 2048 chooses counts towards the memory that's needed" {
  set_time_limit(120s)
  (missing, gone) = each((100, "1-127"), (101, "1-127 2-0"), (201, "1-127 2-0 2-1"))
  var desk = empty_desk()
  now = Clock.monotonic()
  submit_many(edit desk, 2, 3)
  for n in 0..3 { finish(edit desk, ["2-{n}"], now + 1s * n) }

  _ = desk.take_arrivals()
  fill(edit desk, 1, now + 1m)

  // Of its first 128, which finished together, only one is delivered.
  for n in 127..2048 { desk.mark_delivered("1-{n}") }

  for n in 0..3 { desk.mark_delivered("2-{n}") }

  before = desk.calls.keys()
  room = Room { total: 2051 * small.result + small.while_running() - missing }
  submit_one(edit desk, "new", 1, room: room)
  expect before.filter(kept => not desk.calls.has(kept)).sorted().join(" ") == gone
}

test "a new call waits for a result that's being sent, but only if that would let it in" {
  var desk = empty_desk()
  room = Room { total: 2 * small.while_running() }
  submit_many(edit desk, 1, 1)
  expect desk.start_watch("1-0") and not awaits_delivery(desk.calls, 1, small, room)

  finish_arrivals(edit desk, Clock.monotonic())
  expect awaits_delivery(desk.calls, 1, small, room)
    and not awaits_delivery(desk.calls, 2, small, room)
  expect awaits_delivery(desk.calls, 2, Footprint { scan: 2100, result: 100 }, room)
  expect not awaits_delivery(desk.calls, 1, Footprint { scan: 2101, result: 100 }, room)

  desk.end_watch("1-0")
  expect not awaits_delivery(desk.calls, 1, small, room)
}

type Address = u64 where 1 <= it <= 3
type Bytes = Int where 1 <= it <= 9

// The last three act on the call in this position, among those that they could act on.
type Action =
  | call(Address, scan: Bytes, result: Bytes)
  | call_and_read(Address, scan: Bytes, result: Bytes)
  | finish(u8)
  | read(u8)
  | forget(u8)

type Actions = List<Action> where it.size <= 60
data Held { ticket: Text, source: u64, scan: Int, result: Int }

// A plain model of memory. `finished` is in the order that they finished, and they need no scan.
data Ledger { running: List<Held> = [], finished: List<Held> = [], read: Set<Text> = Set() }

fn bytes_of(calls: [Held]) -> Int { calls.sum(call => call.scan + call.result) }

fn Ledger.unread(self) -> List<Held> {
  @running + @finished.filter(call => not @read.has(call.ticket))
}

fn Ledger.submit(edit self, call: Held, room: Room) -> Refusal? {
  own = @unread().filter(other => other.source == call.source) + [call]
  if own.size > 1 and 2 * bytes_of(own) > room.total { return :over_share }

  // Lost memory comes back if there are results, and all of them go.
  all_may_go = not @finished.is_empty() and @finished.all(kept => @read.has(kept.ticket))
  lost = if all_may_go { 0 } else { room.lost }
  if bytes_of(@unread() + [call]) + lost > room.total { return :memory_short }
  @running.push(call)
  while bytes_of(@running + @finished) + room.lost > room.total {
    oldest = @finished.find_where(kept => @read.has(kept.ticket)) else break
    _ = @finished.remove(oldest)
  }

  none
}

test "calls are let in, and results give way, as in a plain model of memory" (actions: Actions) {
  room = Room { total: each(17, 30, 61), lost: each(0, 7) }
  var desk = empty_desk(), ledger = Ledger {}, tx = Tx.for_test()
  for index, action in actions {
    var to_finish: Int? = none, to_read: Int? = none
    match action {
      :call(source, scan, result) | :call_and_read(source, scan, result) => {
        refusal = ledger.submit(Held { ticket: "{index}", source, scan, result }, room)
        var refused: Refusal? = none
        submit_one(
          edit desk,
          "{index}",
          source,
          Footprint { scan, result },
          room,
        ) catch Refusal(reason) {
          refused = reason
        }

        expect refused == refusal
        if action is :call_and_read(_, _, _) and refusal is none {
          to_finish = ledger.running.size - 1
          to_read = ledger.finished.size
        }
      }
      :finish(position) => to_finish = Int(position)
      :read(position) => to_read = Int(position)
      :forget(position) => if not ledger.finished.is_empty() {
        gone = ledger.finished.remove(Int(position) % ledger.finished.size)
        expect desk.forget(edit tx, gone.ticket)
      }
    }

    if to_finish is some(position) and not ledger.running.is_empty() {
      call = ledger.running.remove(position % ledger.running.size)
      finish(edit desk, [call.ticket], Clock.monotonic() + 1s * index)
      ledger.finished.push(Held { ..call, scan: 0 })
    }

    if to_read is some(position) and not ledger.finished.is_empty() {
      ticket = ledger.finished[position % ledger.finished.size].ticket
      desk.mark_delivered(ticket)
      ledger.read.add(ticket)
    }

    expect desk.calls.keys().sorted()
      == (ledger.running + ledger.finished).map(call => call.ticket).sorted()

    // However it came about, no address has over half, unless that's for a single call.
    for _, own in ledger.unread().group_by(call => call.source) {
      expect own.size == 1 or 2 * bytes_of(own) <= room.total
    }
  }
}
