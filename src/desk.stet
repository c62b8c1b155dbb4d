// Where the connections and the scan meet. A connection leaves a call here under a ticket, and the
// scan keeps replacing that call's picture with a newer one. Nothing is queued for a reader, so the
// scan never waits for one.
must only panic explicitly

import shared_state { SharedState, Table, Tx, Visitor }
import tasks
import ./admission { Refusal }
import ./calls { Call, Calls }
import ./circuits { Rider }
import ./memory { Footprint, Room }
import ./queries { Query }

pub const call_arrived = tasks.Notify.new()
const any_call_ended = tasks.Notify.new()

pub fn call_ended(ticket: Str) -> tasks.Notify { any_call_ended.derive_from_text(ticket) }

pub shared port Shared = SharedState<Desk>

// What the scan is doing. `unshared` is how many calculations its calls would need separately.
pub data Status {
  events: Int,
  position: Int = 0,
  aboard: Int = 0,
  calculations: Int = 0,
  unshared: Int = 0,
}

pub data Arrival { ticket: Text, query: Frozen<Query> }

// `arrivals` has the calls that have yet to board, which are at most `max_running`.
// `dropped` has the results that are gone, except for those who were already watching them. They
// count as those connections' memory.
pub type Desk {
  pub readonly calls: Calls = Table(),
  dropped: Calls = Table(),
  arrivals: List<Arrival> = [],
  pub status: Status,
}

fn Desk.visit_tables(edit self, edit visitor: Visitor) {
  @calls.visit(edit visitor)
  @dropped.visit(edit visitor)
}

pub fn new(event_count: Int) -> SharedState<Desk> {
  shared_state.new(Desk { status: Status { events: event_count } }, Desk.visit_tables)
}

// Finds a call for someone who has started to watch it.
pub fn Desk.watched_call(self, ticket: Str) -> Call? {
  claim identical(
    result,
    if @calls.has(ticket) { @calls.get(ticket) } else { @dropped.get(ticket) },
  )

  @calls.get(ticket) else @dropped.get(ticket)
}

// Returns false if there's no such call.
pub fn Desk.start_watch(edit self, ticket: Str) -> Bool {
  claim result == (old @calls).has(ticket) and @keeps_all_but(ticket, old self)
  claim if (old @calls).get(ticket) is some(call) {
    identical(@calls.get(ticket), some(Call { ..call, watchers: call.watchers + 1 }))
  }

  edit call = @calls.get_to_edit(ticket) else return false
  call.watchers += 1
  true
}

pub fn Desk.end_watch(edit self, ticket: Str) {
  claim @keeps_all_but(ticket, old self) and @calls.has(ticket) == (old @calls).has(ticket)

  // The call is still there for its other watchers.
  claim if (old self).watched_call(ticket) is some(call)
      and (call.watchers > 1 or @calls.has(ticket)) {
    identical(@watched_call(ticket), some(Call { ..call, watchers: call.watchers - 1 }))
  }

  var call = @watched_call(ticket) else return  // It was forgotten.
  call.watchers = Size.of(call.watchers - 1) else panic("a watch ended twice")
  if @calls.has(ticket) { @calls.put(ticket, call) } else { @keep_for_watchers(ticket, call) }
}

// Records that a reader's machine has received the whole result.
pub fn Desk.mark_delivered(edit self, ticket: Str) {
  claim @keeps_all_but(ticket, old self) and @calls.has(ticket) == (old @calls).has(ticket)
  claim if (old @calls).get(ticket) is some(call) {
    identical(@calls.get(ticket), some(Call { ..call, is_delivered: true }))
  }

  if edit @calls.get_to_edit(ticket) is some(call) { call.is_delivered = true }
}

// Makes a ticket act as a forgotten one, for everyone who isn't already watching it.
fn Desk.drop_result(edit self, ticket: Str) {
  call = @calls.get(ticket) else return
  @keep_for_watchers(ticket, call)
  @calls.remove(ticket)
}

fn Desk.drop_results(edit self, tickets: [Text]) {
  claim identical(@arrivals, old @arrivals)
  claim every ticket: Text { @keeps_for_watchers(ticket, old self) }
  claim every ticket: Text {
    if tickets.has(ticket) { not @calls.has(ticket) } else { @keeps(ticket, old self) }
  }

  for done, gone in tickets {
    invariant every ticket: Text { @keeps_for_watchers(ticket, old self) }
    invariant every ticket: Text {
      if tickets[..done].has(ticket) { not @calls.has(ticket) } else { @keeps(ticket, old self) }
    }

    @drop_result(gone)
  }
}

fn Desk.keep_for_watchers(edit self, ticket: Str, call: Call) {
  if call.watchers > 0 { @dropped.put(ticket, call) } else { @dropped.remove(ticket) }
}

// Whoever was watching this ticket finds just the call that they did before.
spec fn Desk.keeps_for_watchers(self, ticket: Str, before: Desk) -> Bool {
  if before.watched_call(ticket) is some(call) and call.watchers > 0 {
    identical(@watched_call(ticket), some(call))
  }
}

// This call is just as it was.
spec fn Desk.keeps(self, ticket: Str, before: Desk) -> Bool {
  identical(@calls.get(ticket), before.calls.get(ticket))
    and identical(@dropped.get(ticket), before.dropped.get(ticket))
}

spec fn Desk.keeps_all_but(self, ticket: Str, before: Desk) -> Bool {
  every other: Text { other == ticket or @keeps(other, before) }
}

// When there's no place or no memory for a new call, delivered results give way, or it's refused.
pub fn Desk.submit(
  edit self,
  edit tx: Tx,
  ticket: Str,
  source: u64,
  query: Frozen<Query>,
  footprint: Footprint,
  room: Room,
) fails Refusal {
  // No call is touched that's running, or whose result hasn't been delivered.
  claim every other: Text {
    if other != ticket
        and (old @calls).get(other) is some(call)
        and not (call.is_delivered and call.finished_at is not none) {
      identical(@calls.get(other), some(call))
    }
  }

  // No watcher loses its result, even if that gives way.
  claim every other: Text { other == ticket or @keeps_for_watchers(other, old self) }

  // Only the results that give way are touched, and they go.
  spec usage = memory.usage(old @calls, source)
  claim if succeeds {
    spec gone = admission.results_giving_way(old @calls, source, usage.shortfall(footprint, room))
    every other: Text {
      other == ticket
        or if gone.has(other) { not @calls.has(other) } else { @keeps(other, old self) }
    }
  }

  claim if succeeds {
    @calls.get(ticket) is some(call)
      and call.source == source
      and identical(call.query, query)
      and not call.is_delivered
      and call.lap is none
      and call.finished_at is none
      and identical(@arrivals, old @arrivals + [Arrival { ticket, query }])
  } else {
    identical(self, old self)
  }

  // Nothing else starts a call, so nothing else adds to what an address needs.
  claim if succeeds {
    admission.calculations_with(old @calls, source, query.value) <= 2000
  }

  claim if succeeds and usage.own > 0 {
    2 * (usage.own + footprint.scan + footprint.result) <= room.total
  }

  giving_way = admission.decide(@calls, source, query.value, footprint, room)
  @drop_results(giving_way)
  @calls.put(ticket, Call { source, query, footprint })
  @arrivals.push(Arrival { ticket, query })
  tx.wake_all(call_arrived)
}

pub fn Desk.drop_expired(edit self, now: MonotonicTime) {
  // A call stays while it's running, and its result for an hour after that.
  claim every ticket: Text {
    if (old @calls).get(ticket) is some(call)
        and not (call.finished_at is some(time) and now - time > 1h) {
      identical(@calls.get(ticket), some(call))
    }
  }

  claim every ticket: Text { @keeps_for_watchers(ticket, old self) }

  // This runs for every new call, and listing the tickets takes far longer than looking.
  if not @calls.any((_, call) => call.has_expired(now)) { return }
  for ticket in @calls.keys() {
    if @calls.get(ticket) is some(call) and call.has_expired(now) { @drop_result(ticket) }
  }
}

// Returns the tickets of those riders whose calls have been forgotten.
pub fn Desk.forgotten(self, riders: [Rider]) -> List<Text> {
  claim never panics
  claim every rider in riders { result.has(rider.ticket) == not @calls.has(rider.ticket) }

  riders.map(rider => rider.ticket).filter(ticket => not @calls.has(ticket))
}

// Cancels a call, or drops its result. Returns false if there's no such call.
pub fn Desk.forget(edit self, edit tx: Tx, ticket: Str) -> Bool {
  claim result == (old @calls).has(ticket) and not @calls.has(ticket)
  claim @keeps_all_but(ticket, old self)
  claim if result {
    identical(@arrivals, (old @arrivals).filter(arrival => arrival.ticket != ticket))
  }

  if not @calls.has(ticket) { return false }
  @calls.remove(ticket)
  @arrivals.retain(arrival => arrival.ticket != ticket)
  tx.wake_all(call_ended(ticket))
  true
}

pub fn Desk.has_arrivals(self) -> Bool { not @arrivals.is_empty() }

pub fn Desk.take_arrivals(edit self) -> List<Arrival> {
  claim never panics
  claim identical(result, old @arrivals) and @arrivals.is_empty() and identical(@calls, old @calls)

  replace(edit @arrivals, [])
}

// Replaces each rider's picture.
pub fn Desk.publish(edit self, edit tx: Tx, riders: [Rider], now: MonotonicTime) {
  claim never panics

  // A call gets the lap that rode under its ticket, and never another's. None is dropped.
  claim every ticket: Text {
    if (old @calls).has(ticket) and riders.any(rider => rider.ticket == ticket) {
      @calls.get(ticket)?.lap is some(lap)
        and any rider in riders { rider.ticket == ticket and identical(rider.lap, lap.value) }
    } else {
      identical(@calls.get(ticket), (old @calls).get(ticket))
    }
  }

  // Nothing else about a call changes, such as who is watching it or whether it's delivered.
  claim identical(@dropped, old @dropped) and every ticket: Text {
    if @calls.get(ticket) is some(call) {
      (old @calls).get(ticket) is some(before)
        and identical(call, Call { ..before, lap: call.lap, finished_at: call.finished_at })
    }
  }

  // Its hour doesn't start until its lap is finished.
  claim every ticket: Text {
    if @calls.get(ticket) is some(call)
        and (old @calls).get(ticket) is some(before)
        and call.finished_at != before.finished_at {
      call.finished_at == now
        and riders.any(rider => rider.ticket == ticket and rider.lap.is_finished())
    }
  }

  for rider in riders {
    edit call = @calls.get_to_edit(rider.ticket) else continue  // It was forgotten on the way.
    call.lap = Frozen.of(rider.lap)
    if rider.lap.is_finished() {
      call.finished_at = now
      tx.wake_all(call_ended(rider.ticket))
    }
  }
}
