// How much memory there is for calls and results, and how much of it each one takes. They're
// counted by estimates, since the scan takes its memory later, and nothing measures whose memory is
// whose.
import runtime
import ./plans
import ./queries { Query }

// Not far above this share of the limit, the runtime starts to refuse changes, even the scan's.
const usable_percent = 70
const server_bytes = 1 << 20

// `scan` is needed only while the call is running, and `result` for as long as it's kept.
pub data Footprint { scan: Size, result: Size }

pub fn Footprint.while_running(self) -> Size {
  Size.of(@scan + @result) else panic("no call needs this much")
}

// `total` is what there is for all the footprints. `lost` is how much of that is in use though
// nothing counts it, as when a result that stays holds a page that it shared with some that went.
pub data Room { total: Size, lost: Size = 0 }

pub fn Room.usable(self) -> Int { @total - @lost }

pub const unlimited = Room { total: 1 << 56 }

// `for_results` is what the results that are here now count for.
pub fn room(for_connections: Int, for_results: Size) -> Room {
  limit = runtime.read(:memory_limit) else return unlimited
  in_use = runtime.read(:memory_long_lived) else panic("memory is limited, but not measured")

  // Half of the connections' memory is slack, so that ordinarily none counts as lost.
  Room {
    total: max(limit / 100 * usable_percent - for_connections - server_bytes, 0),
    lost: max(in_use - for_results - server_bytes - for_connections / 2, 0),
  }
}

pub fn footprint(query: Query, core_count: Int) -> Footprint {
  Footprint { scan: plans.memory_for(query, core_count), result: result_bytes(query) }
}

// A result has its query, its counts and a row on the desk. Each term allows for the room that's
// left over when a list doubles, or when the allocator rounds up.
fn result_bytes(query: Query) -> Size {
  table_bytes = query.conditions.sum(condition => 96 + 2 * condition.text.size)
  2048 + 20 * query.binning.count + 112 * query.graph.size() + table_bytes
}
