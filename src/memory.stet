// The memory rule: what each call counts for, how much there is, and whether a new call fits.
//
// Calls are counted by estimates, since the scan takes its memory later, and running out then would
// end the server. Nor does anything measure whose memory is whose.
must only panic explicitly

import runtime
import ./calls { Call, Calls }
import ./loads
import ./plans { batch_size, piece_count }
import ./queries { Query }

// Not far above this share of the limit, the runtime starts to refuse changes, even the scan's.
const usable_percent = 70
const server_bytes = 1 << 20

// The most that a connection holds while it waits: its stack, both buffers and one result.
pub const connection_bytes = 256 << 10

const word_bytes = 8         // A row of a column has one or more of these.
const column_overhead = 256  // This allows for what a column takes besides its rows.
const bin_bytes = 16         // A bin's count is an i128.

// This allows for all of a tally but its bins. The largest parts are 552 bytes for its mean's exact
// sum, and a count for each row of its table.
const tally_overhead = 1600

// `scan` is needed only while the call is running, and `result` for as long as it's kept.
pub data Footprint { scan: Size, result: Size }

pub fn Footprint.while_running(self) -> Size { as_size(@scan + @result) }

pub fn footprint(query: Query, core_count: Int) -> Footprint {
  require core_count >= 1

  Footprint { scan: scan_bytes(query, core_count), result: result_bytes(query) }
}

// Returns about the most memory that counting a query takes, if it shares nothing. Each core has a
// column for each calculation, and one of them may meet the busiest event. Each piece has a tally,
// which is copied back from its core.
fn scan_bytes(query: Query, core_count: Int) -> Size {
  require core_count >= 1

  load = loads.of(query.graph)
  batch_bytes = word_bytes * batch_size * load.usual + column_overhead * query.graph.size()
  tally_bytes = bin_bytes * query.binning.count + tally_overhead
  min(core_count, piece_count) * batch_bytes
    + word_bytes * load.busiest
    + 2 * piece_count * tally_bytes
}

// A result has its query, its counts and a row on the desk. Each term allows for the room that's
// left over when a list doubles, or when the allocator rounds up.
fn result_bytes(query: Query) -> Size {
  var bytes: Size = 2048 + 20 * query.binning.count + 112 * query.graph.size()
  for condition in query.conditions { bytes = as_size(bytes + 96 + 2 * condition.text.size) }

  bytes
}

// `total` is what there is for all the footprints. `lost` is how much of that is in use though
// nothing counts it, as when a result that stays holds a page that it shared with some that went.
pub data Room { total: Size, lost: Size = 0 }

fn Room.usable(self) -> Int { @total - @lost }

pub const unlimited = Room { total: 1 << 56 }

// Memory is set aside for the most connections that there may be, since they can all arrive after a
// call has been let in. `on_desk` is from `bytes_on_desk`.
pub fn measure_room(max_connections: Int, on_desk: Size) -> Room {
  limit = runtime.read(:memory_limit) else return unlimited
  in_use = runtime.read(:memory_long_lived) else panic("memory is limited, but not measured")
  for_connections = i128(max_connections) * connection_bytes

  // Half of the connections' memory is slack, so that ordinarily none counts as lost.
  Room {
    total: as_size(max(limit / 100 * usable_percent - for_connections - server_bytes, 0)),
    lost: as_size(max(in_use - on_desk - server_bytes - for_connections / 2, 0)),
  }
}

// Returns what the desk's rows count for. A running call counts for a result too, since it already
// has its query there, and its latest picture.
pub fn bytes_on_desk(calls: Calls) -> Size {
  var bytes: Size = 0
  calls.each((_, call) => { bytes = as_size(bytes + call.footprint.result) })

  bytes
}

// What the calls on the desk count for, when one address makes a new call.
pub data Usage {
  held: Size = 0,       // everyone's running calls and undelivered results
  own: Size = 0,        // the part of `held` that's this address's
  delivered: Size = 0,  // the results that may give way
  has_undelivered_result: Bool = false,
}

pub fn usage(calls: Calls, source: u64) -> Usage {
  var counted = Usage {}
  calls.each((_, call) => counted.add(call, source))

  counted
}

fn Usage.add(edit self, call: Call, source: u64) {
  if call.may_give_way() {
    @delivered = as_size(@delivered + call.footprint.result)
    return
  }

  bytes = if call.is_finished() { call.footprint.result } else { call.footprint.while_running() }
  @held = as_size(@held + bytes)
  if call.source == source { @own = as_size(@own + bytes) }
  if call.is_finished() { @has_undelivered_result = true }
}

// An address's only call may be of any size, so that a large one that fits alone is answered.
pub fn Usage.exceeds_share(self, footprint: Footprint, room: Room) -> Bool {
  @own > 0 and @own + footprint.while_running() > room.total / 2
}

// Returns whether a new call wouldn't fit even if every delivered result gave way.
pub fn Usage.exceeds_room(self, footprint: Footprint, room: Room) -> Bool {
  @held + footprint.while_running() > @room_without_delivered(room)
}

// What's lost is taken to be on the results' pages, so it comes back if there are results and all
// of them go. One that stays may hold any of those pages.
fn Usage.room_without_delivered(self, room: Room) -> Int {
  if @delivered > 0 and not @has_undelivered_result { room.total } else { room.usable() }
}

// Returns how many bytes of delivered results have to go for a new call. This never counts on
// what's lost, which comes back only with the last result. So for a call that needs some of that,
// it asks for more than there is, and they all go.
pub fn Usage.shortfall(self, footprint: Footprint, room: Room) -> Int {
  @held + @delivered + footprint.while_running() - room.usable()
}

fn Usage.fits(self, footprint: Footprint, room: Room) -> Bool {
  not @exceeds_share(footprint, room) and not @exceeds_room(footprint, room)
}

// Returns whether all that keeps a new call out of memory is what's counted for results that are on
// their way to readers.
pub fn awaits_delivery(calls: Calls, source: u64, footprint: Footprint, room: Room) -> Bool {
  var counted = usage(calls, source)
  if counted.fits(footprint, room) { return false }
  calls.each((_, call) => if call.is_being_sent() {
    counted.held = as_size(counted.held - call.footprint.result)
    if call.source == source { counted.own = as_size(counted.own - call.footprint.result) }
  })

  counted.fits(footprint, room)
}

fn as_size(bytes: i128) -> Size {
  Size.of(bytes) else panic("an amount of memory is negative, or more than any machine has")
}
