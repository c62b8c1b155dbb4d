// Where the connections and the scan meet. A connection leaves a call here under a ticket, and the
// scan keeps replacing that call's picture with a newer one. Nothing is queued for a reader, so the
// scan never waits for one.
import shared_state { KeyQueue, SharedState, Table, Tx, Visitor }
import tasks
import ./circuits { Lap, Rider }
import ./queries { Query }

pub const call_arrived = tasks.Notify.new()
const any_call_ended = tasks.Notify.new()

pub fn call_ended(ticket: Str) -> tasks.Notify { any_call_ended.derive_from_text(ticket) }

pub shared port Shared = SharedState<Desk>

// `lap` is the latest picture, or none until the scan has counted something for this call.
pub data Call { query: Frozen<Query>, lap: Frozen<Lap>? = none }

pub fn Call.is_finished(self) -> Bool { @lap is some(lap) and lap.is_finished() }

// What the scan is doing. `unshared` is how many calculations its calls would need separately.
pub data Status {
  events: Int,
  position: Int = 0,
  aboard: Int = 0,
  calculations: Int = 0,
  unshared: Int = 0,
}

// `arrivals` has the tickets of the calls that have yet to board.
pub type Desk {
  calls: Table<Text, Call> = Table(),
  arrivals: KeyQueue<Text> = KeyQueue(),
  pub status: Status,
}

fn Desk.visit_tables(edit self, edit visitor: Visitor) {
  @calls.visit(edit visitor)
  @arrivals.visit(edit visitor)
}

pub fn new(event_count: Int) -> SharedState<Desk> {
  shared_state.new(Desk { status: Status { events: event_count } }, Desk.visit_tables)
}

pub fn Desk.call(self, ticket: Str) -> Call? { @calls.get(ticket) }

pub fn Desk.submit(edit self, edit tx: Tx, ticket: Str, query: Frozen<Query>) {
  @calls.put(ticket, Call { query })
  @arrivals.push_back(ticket)
  tx.wake_all(call_arrived)
}

pub fn Desk.has_call(self, ticket: Str) -> Bool { @calls.has(ticket) }

// Cancels a call, or drops its result. Returns false if there's no such call.
pub fn Desk.forget(edit self, edit tx: Tx, ticket: Str) -> Bool {
  if not @calls.has(ticket) { return false }
  @calls.remove(ticket)
  @arrivals.remove(ticket)
  tx.wake_all(call_ended(ticket))
  true
}

pub fn Desk.has_arrivals(self) -> Bool { not @arrivals.is_empty() }

pub fn Desk.take_arrivals(edit self) -> List<(Text, Frozen<Query>)> {
  var arrivals = List<(Text, Frozen<Query>)>()
  while @arrivals.pop_front() is some(ticket) { arrivals.push((ticket, @calls.at(ticket).query)) }
  arrivals
}

// Replaces each rider's picture.
pub fn Desk.publish(edit self, edit tx: Tx, riders: [Rider]) {
  for rider in riders {
    edit call = @calls.get_to_edit(rider.ticket) else continue  // It was forgotten on the way.
    call.lap = Frozen.of(rider.lap)
    if rider.lap.is_finished() { tx.wake_all(call_ended(rider.ticket)) }
  }
}
