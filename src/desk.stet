// Where the connections and the scan meet. A connection leaves a call here under a ticket, and the
// scan keeps replacing that call's picture with a newer one. Nothing is queued for a reader, so the
// scan never waits for one.
must only panic explicitly

import shared_state { SharedState, Table, Tx, Visitor }
import tasks
import ./circuits { Lap, Rider }
import ./memory { Footprint, Room }
import ./plans { Plan }
import ./queries { Query }

// One address may use half of each of these.
const max_running = 256
const max_calls = 4096  // This counts the results that are being kept too.

// Everyone rides at the same speed, so this limits how much one address can slow the others.
const max_calculations_per_address = 2000

const keep_results_for = 1h

pub const call_arrived = tasks.Notify.new()
const any_call_ended = tasks.Notify.new()

pub fn call_ended(ticket: Str) -> tasks.Notify { any_call_ended.derive_from_text(ticket) }

pub shared port Shared = SharedState<Desk>

// `lap` is the latest picture, or none until the scan has counted something for this call.
// `source` stands for the caller's address.
// Watchers are counted here, because a table of them couldn't grow while memory is short.
pub data Call {
  source: u64,
  query: Frozen<Query>,
  footprint: Footprint,
  lap: Frozen<Lap>? = none,
  finished_at: MonotonicTime? = none,
  watchers: Size = 0,
  is_delivered: Bool = false,
}

pub fn Call.is_finished(self) -> Bool { @lap is some(lap) and lap.is_finished() }

// When it finished, if its result has been delivered and so may give way.
fn Call.delivered_finish(self) -> MonotonicTime? {
  if @is_delivered { @finished_at } else { none }
}

fn Call.memory(self) -> Size {
  if @is_finished() { @footprint.result } else { @footprint.while_running() }
}

fn Call.has_expired(self, now: MonotonicTime) -> Bool {
  @finished_at is some(time) and now - time > keep_results_for
}

pub table Refusal  | reason: Str {
  over_share       | "your calls and unread results need too much memory"
  memory_short     | "memory is short"
  too_many_running | "too many calls are running"
  too_many_kept    | "too many results are being kept, so forget those that you have"
  over_budget      | "your running calls need too many calculations"
}

// What the scan is doing. `unshared` is how many calculations its calls would need separately.
pub data Status {
  events: Int,
  position: Int = 0,
  aboard: Int = 0,
  calculations: Int = 0,
  unshared: Int = 0,
}

pub data Arrival { ticket: Text, query: Frozen<Query> }

// `arrivals` has the calls that have yet to board, which are at most `max_running`.
// `dropped` has the results that are gone, except for those who were already watching them. They
// count as those connections' memory.
pub type Desk {
  calls: Table<Text, Call> = Table(),
  dropped: Table<Text, Call> = Table(),
  arrivals: List<Arrival> = [],
  pub status: Status,
}

fn Desk.visit_tables(edit self, edit visitor: Visitor) {
  @calls.visit(edit visitor)
  @dropped.visit(edit visitor)
}

pub fn new(event_count: Int) -> SharedState<Desk> {
  shared_state.new(Desk { status: Status { events: event_count } }, Desk.visit_tables)
}

// Finds a call for someone who has started to watch it.
pub fn Desk.watched_call(self, ticket: Str) -> Call? {
  claim identical(
    result,
    if @calls.has(ticket) { @calls.get(ticket) } else { @dropped.get(ticket) },
  )

  @calls.get(ticket) else @dropped.get(ticket)
}

// Returns false if there's no such call.
pub fn Desk.start_watch(edit self, ticket: Str) -> Bool {
  claim result == (old @calls).has(ticket) and @keeps_all_but(ticket, old self)
  claim if (old @calls).get(ticket) is some(call) {
    identical(@calls.get(ticket), some(Call { ..call, watchers: call.watchers + 1 }))
  }

  edit call = @calls.get_to_edit(ticket) else return false
  call.watchers += 1
  true
}

pub fn Desk.end_watch(edit self, ticket: Str) {
  claim @keeps_all_but(ticket, old self) and @calls.has(ticket) == (old @calls).has(ticket)

  // The call is still there for its other watchers.
  claim if (old self).watched_call(ticket) is some(call)
      and (call.watchers > 1 or @calls.has(ticket)) {
    identical(@watched_call(ticket), some(Call { ..call, watchers: call.watchers - 1 }))
  }

  var call = @watched_call(ticket) else return  // It was forgotten.
  call.watchers = Size.of(call.watchers - 1) else panic("a watch ended twice")
  if @calls.has(ticket) { @calls.put(ticket, call) } else { @keep_for_watchers(ticket, call) }
}

// Records that a reader's machine has received the whole result.
pub fn Desk.mark_delivered(edit self, ticket: Str) {
  claim @keeps_all_but(ticket, old self) and @calls.has(ticket) == (old @calls).has(ticket)
  claim if (old @calls).get(ticket) is some(call) {
    identical(@calls.get(ticket), some(Call { ..call, is_delivered: true }))
  }

  if edit @calls.get_to_edit(ticket) is some(call) { call.is_delivered = true }
}

// Makes a ticket act as a forgotten one, for everyone who isn't already watching it.
fn Desk.drop_result(edit self, ticket: Str) {
  call = @calls.get(ticket) else return
  @keep_for_watchers(ticket, call)
  @calls.remove(ticket)
}

fn Desk.drop_results(edit self, tickets: [Text]) {
  claim identical(@arrivals, old @arrivals)
  claim every ticket: Text { @keeps_for_watchers(ticket, old self) }
  claim every ticket: Text {
    if tickets.has(ticket) { not @calls.has(ticket) } else { @keeps(ticket, old self) }
  }

  for done, gone in tickets {
    invariant every ticket: Text { @keeps_for_watchers(ticket, old self) }
    invariant every ticket: Text {
      if tickets[..done].has(ticket) { not @calls.has(ticket) } else { @keeps(ticket, old self) }
    }

    @drop_result(gone)
  }
}

fn Desk.keep_for_watchers(edit self, ticket: Str, call: Call) {
  if call.watchers > 0 { @dropped.put(ticket, call) } else { @dropped.remove(ticket) }
}

// Whoever was watching this ticket finds just the call that they did before.
spec fn Desk.keeps_for_watchers(self, ticket: Str, before: Desk) -> Bool {
  if before.watched_call(ticket) is some(call) and call.watchers > 0 {
    identical(@watched_call(ticket), some(call))
  }
}

// This call is just as it was.
spec fn Desk.keeps(self, ticket: Str, before: Desk) -> Bool {
  identical(@calls.get(ticket), before.calls.get(ticket))
    and identical(@dropped.get(ticket), before.dropped.get(ticket))
}

spec fn Desk.keeps_all_but(self, ticket: Str, before: Desk) -> Bool {
  every other: Text { other == ticket or @keeps(other, before) }
}

// When there's no place or no memory for a new call, delivered results give way, or it's refused.
pub fn Desk.submit(
  edit self,
  edit tx: Tx,
  ticket: Str,
  source: u64,
  query: Frozen<Query>,
  footprint: Footprint,
  room: Room,
) fails Refusal {
  // No call is touched that's running, or whose result hasn't been delivered.
  claim every other: Text {
    if other != ticket
        and (old @calls).get(other) is some(call)
        and not (call.is_delivered and call.finished_at is not none) {
      identical(@calls.get(other), some(call))
    }
  }

  // No watcher loses its result, even if that gives way.
  claim every other: Text { other == ticket or @keeps_for_watchers(other, old self) }

  // Only the results that give way are touched, and they go.
  claim if succeeds {
    spec gone = (old self).results_to_drop(source, (old self).shortfall(footprint, room))
    every other: Text {
      other == ticket
        or if gone.has(other) { not @calls.has(other) } else { @keeps(other, old self) }
    }
  }

  claim if succeeds {
    @calls.get(ticket) is some(call)
      and call.source == source
      and identical(call.query, query)
      and not call.is_delivered
      and call.lap is none
      and call.finished_at is none
      and identical(@arrivals, old @arrivals + [Arrival { ticket, query }])
  } else {
    identical(self, old self)
  }

  // Nothing else starts a call, so nothing else adds to what an address needs.
  claim if succeeds { (old self).calculations_with(source, query.value) <= 2000 }
  spec held = (old self).undelivered_memory(owner: source)
  claim if succeeds and held > 0 { 2 * (held + footprint.scan + footprint.result) <= room.total }

  if @memory_refusal(source, footprint, room) is some(refusal) { fail refusal }
  if not @has_room_to_run(source) { fail Refusal.too_many_running }
  giving_way = @results_to_drop(source, @shortfall(footprint, room))
  if @calculations_with(source, query.value) > max_calculations_per_address {
    fail Refusal.over_budget
  }

  @drop_results(giving_way)
  @calls.put(ticket, Call { source, query, footprint })
  @arrivals.push(Arrival { ticket, query })
  tx.wake_all(call_arrived)
}

fn Desk.has_room_to_run(self, source: u64) -> Bool {
  @calls.count((_, call) => not call.is_finished()) < max_running
    and @calls.count((_, call) => not call.is_finished() and call.source == source)
      < max_running / 2
}

// Returns the results that give way to a new call: any whose place it takes, and then the oldest,
// until this many bytes are freed.
fn Desk.results_to_drop(self, source: u64, bytes: Int) -> List<Text> fails Refusal {
  claim if succeeds {
    spec displaced = @result_to_drop(source)
    (every ticket in result { @finish_if_delivered(ticket, none) is not none })
      and (if displaced is some(ticket) { result.first() == ticket })
      and (every ticket in result { ticket == displaced or @is_older_than_rest(ticket, result) })
  }

  // Enough go, unless there are no more, and the last of them was needed.
  claim if succeeds and @memory_of(result) < bytes {
    every ticket: Text {
      result.has(ticket) or @finish_if_delivered(ticket, none) is none
    }
  }

  claim if succeeds and result.last() is some(last) and last != @result_to_drop(source) {
    @memory_of(result[..result.size - 1]) < bytes
  }

  var gone = List<Text>(), missing = bytes
  displaced = @result_to_drop(source)
  if displaced is some(ticket) {
    gone.push(ticket)
    missing = max(missing, 0) - @calls.at(ticket).footprint.result
  }

  if missing <= 0 { return gone }
  candidates = @delivered_by_age()
  for done, ticket in candidates {
    invariant 0 < missing and missing == bytes - @memory_of(gone)
    invariant every other: Text {
      gone.has(other) == (other == displaced or candidates[..done].has(other))
    }

    invariant if displaced is some(first) { gone.first() == first }
    invariant if gone.last() is some(last) and last != displaced {
      @memory_of(gone[..gone.size - 1]) < bytes
    }

    if ticket == displaced { continue }
    gone.push(ticket)
    missing -= @calls.at(ticket).footprint.result
    if missing <= 0 { break }
  }

  gone
}

fn Desk.delivered_by_age(self) -> List<Text> {
  claim every ticket: Text {
    result.has(ticket) == (@finish_if_delivered(ticket, none) is not none)
  }

  claim every i in 0..result.size {
    every j in i..result.size { @finished_no_later(result[i], result[j]) }
  }

  tickets = @calls.keys()
  prove every other: Text { tickets.has(other) or not @calls.has(other) }
  tickets
    .filter_map(ticket => (try @calls.get(ticket)?.delivered_finish(), ticket))
    .sorted_by(((time, _)) => time)
    .map(((_, ticket)) => ticket)
}

spec fn Desk.memory_of(self, results: [Text]) -> Int {
  results.sum(ticket => @calls.get(ticket)?.footprint.result else 0)
}

// If both are delivered results, the first is no newer.
spec fn Desk.finished_no_later(self, first: Str, second: Str) -> Bool {
  if @finish_if_delivered(first, none) is some(a)
      and @finish_if_delivered(second, none) is some(b) {
    a <= b
  }
}

spec fn Desk.is_older_than_rest(self, ticket: Str, gone: [Text]) -> Bool {
  every other: Text { gone.has(other) or @finished_no_later(ticket, other) }
}

// Returns the result whose place a new call from this address would take, or none if there's room.
fn Desk.result_to_drop(self, source: u64) -> Text? fails Refusal {
  spec owner = if @call_count(source) >= 2048 { some(source) } else { none }
  claim if owner is none and @calls.size() < 4096 {
    succeeds and result is none
  } else if succeeds {
    result is some(ticket) and @is_oldest_delivered(ticket, owner)
  } else {
    every ticket: Text { @finish_if_delivered(ticket, owner) is none }
  }

  has_its_share = @call_count(source) >= max_calls / 2
  if not has_its_share and @calls.size() < max_calls { return none }

  var oldest: (Text, MonotonicTime)? = none
  tickets = @calls.keys()
  prove every other: Text { tickets.has(other) or not @calls.has(other) }
  for done, ticket in tickets {
    invariant if oldest is some((found, time)) { @finish_if_delivered(found, owner) == time }
    invariant every other in tickets[..done] {
      if @finish_if_delivered(other, owner) is some(time) {
        oldest is some((_, earliest)) and earliest <= time
      }
    }

    call = @calls.at(ticket)
    if not call.is_delivered or (has_its_share and call.source != source) { continue }
    time = call.finished_at else continue
    if oldest is not some((_, earliest)) or time < earliest { oldest = (ticket, time) }
  }

  (oldest else fail Refusal.too_many_kept).0
}

fn Desk.call_count(self, source: u64) -> Int { @calls.count((_, call) => call.source == source) }

// When a delivered result finished. With an `owner`, only that address's results count.
spec fn Desk.finish_if_delivered(self, ticket: Str, owner: u64?) -> MonotonicTime? {
  call = try @calls.get(ticket)
  if call.is_delivered and (owner is none or owner == call.source) {
    call.finished_at
  } else {
    none
  }
}

spec fn Desk.is_oldest_delivered(self, ticket: Str, owner: u64?) -> Bool {
  @finish_if_delivered(ticket, owner) is some(time) and every other: Text {
    if @finish_if_delivered(other, owner) is some(other_time) { time <= other_time }
  }
}

// Returns how many calculations the scan would do for just this query and the address's running
// calls.
fn Desk.calculations_with(self, source: u64, query: Query) -> Size {
  var plan = Plan.new()
  plan.add(query)
  for ticket in @calls.keys_where((_, call) => call.source == source and not call.is_finished()) {
    plan.add(@calls.at(ticket).query.value)
  }

  plan.calculation_count()
}

// Returns how many bytes of results would have to go for a new call to fit.
fn Desk.shortfall(self, footprint: Footprint, room: Room) -> Int {
  @total(call => call.memory()) + footprint.while_running() - room.usable()
}

// Returns why there would be no memory for a new call, even if every delivered result gave way.
fn Desk.memory_refusal(
  self,
  source: u64,
  footprint: Footprint,
  room: Room,
  skip_sent: Bool = false,
) -> Refusal? {
  needed = footprint.while_running()
  held = @undelivered_memory(owner: source, skip_sent)

  // An address's only call may be of any size, so that a large one that fits alone is answered.
  if held > 0 and held + needed > room.total / 2 { return :over_share }
  total = @undelivered_memory(owner: none, skip_sent) + needed
  if total <= room.usable() or (total <= room.total and @can_free_every_page()) { return none }
  :memory_short
}

// Whether there are results and all of them may give way, which would bring back what's been lost.
fn Desk.can_free_every_page(self) -> Bool {
  @calls.any((_, call) => call.is_delivered)
    and not @calls.any((_, call) => call.is_finished() and not call.is_delivered)
}

// Whether all that keeps a new call out of memory is results that are on their way to readers.
pub fn Desk.awaits_delivery(self, source: u64, footprint: Footprint, room: Room) -> Bool {
  @memory_refusal(source, footprint, room) is not none
    and @memory_refusal(source, footprint, room, skip_sent: true) is none
}

// Returns the memory of the running calls and the undelivered results. With an `owner`, only that
// address's count. `skip_sent` leaves out the results that are being sent.
fn Desk.undelivered_memory(self, owner: u64?, skip_sent: Bool = false) -> Size {
  @total(call => {
    is_counted = call.delivered_finish() is none
      and (owner is none or owner == call.source)
      and not (skip_sent and call.is_finished() and call.watchers > 0)
    if is_counted { call.memory() } else { 0 }
  })
}

pub fn Desk.result_memory(self) -> Size { @total(call => call.footprint.result) }

fn Desk.total(self, bytes_of: fn(Call) -> Size) -> Size {
  var total: Size = 0
  @calls.each((_, call) => {
    total = Size.of(total + bytes_of(call)) else panic("more was promised than any machine has")
  })

  total
}

pub fn Desk.drop_expired(edit self, now: MonotonicTime) {
  // A call stays while it's running, and its result for an hour after that.
  claim every ticket: Text {
    if (old @calls).get(ticket) is some(call)
        and not (call.finished_at is some(time) and now - time > 1h) {
      identical(@calls.get(ticket), some(call))
    }
  }

  claim every ticket: Text { @keeps_for_watchers(ticket, old self) }

  for ticket in @calls.keys() {
    if @calls.get(ticket) is some(call) and call.has_expired(now) { @drop_result(ticket) }
  }
}

// Returns the tickets of those riders whose calls have been forgotten.
pub fn Desk.forgotten(self, riders: [Rider]) -> List<Text> {
  claim never panics
  claim every rider in riders { result.has(rider.ticket) == not @calls.has(rider.ticket) }

  riders.map(rider => rider.ticket).filter(ticket => not @calls.has(ticket))
}

// Cancels a call, or drops its result. Returns false if there's no such call.
pub fn Desk.forget(edit self, edit tx: Tx, ticket: Str) -> Bool {
  claim result == (old @calls).has(ticket) and not @calls.has(ticket)
  claim @keeps_all_but(ticket, old self)
  claim if result {
    identical(@arrivals, (old @arrivals).filter(arrival => arrival.ticket != ticket))
  }

  if not @calls.has(ticket) { return false }
  @calls.remove(ticket)
  @arrivals.retain(arrival => arrival.ticket != ticket)
  tx.wake_all(call_ended(ticket))
  true
}

pub fn Desk.has_arrivals(self) -> Bool { not @arrivals.is_empty() }

pub fn Desk.take_arrivals(edit self) -> List<Arrival> {
  claim never panics
  claim identical(result, old @arrivals) and @arrivals.is_empty() and identical(@calls, old @calls)

  replace(edit @arrivals, [])
}

// Replaces each rider's picture.
pub fn Desk.publish(edit self, edit tx: Tx, riders: [Rider], now: MonotonicTime) {
  claim never panics

  // A call gets the lap that rode under its ticket, and never another's. None is dropped.
  claim every ticket: Text {
    if (old @calls).has(ticket) and riders.any(rider => rider.ticket == ticket) {
      @calls.get(ticket)?.lap is some(lap)
        and any rider in riders { rider.ticket == ticket and identical(rider.lap, lap.value) }
    } else {
      identical(@calls.get(ticket), (old @calls).get(ticket))
    }
  }

  // Nothing else about a call changes, such as who is watching it or whether it's delivered.
  claim identical(@dropped, old @dropped) and every ticket: Text {
    if @calls.get(ticket) is some(call) {
      (old @calls).get(ticket) is some(before)
        and identical(call, Call { ..before, lap: call.lap, finished_at: call.finished_at })
    }
  }

  // Its hour doesn't start until its lap is finished.
  claim every ticket: Text {
    if @calls.get(ticket) is some(call)
        and (old @calls).get(ticket) is some(before)
        and call.finished_at != before.finished_at {
      call.finished_at == now
        and riders.any(rider => rider.ticket == ticket and rider.lap.is_finished())
    }
  }

  for rider in riders {
    edit call = @calls.get_to_edit(rider.ticket) else continue  // It was forgotten on the way.
    call.lap = Frozen.of(rider.lap)
    if rider.lap.is_finished() {
      call.finished_at = now
      tx.wake_all(call_ended(rider.ticket))
    }
  }
}
