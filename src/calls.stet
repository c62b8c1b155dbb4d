// A call as the desk keeps it, from when it's let in until its result goes.
must only panic explicitly

import shared_state { Table }
import ./circuits { Lap }
import ./memory { Footprint }
import ./queries { Query }

const keep_results_for = 1h

// Each call is under its ticket.
pub type Calls = Table<Text, Call>

// `lap` is the latest picture, or none until the scan has counted something for this call.
// `source` stands for the caller's address.
// Watchers are counted here, because a table of them couldn't grow while memory is short.
pub data Call {
  source: u64,
  query: Frozen<Query>,
  footprint: Footprint,
  lap: Frozen<Lap>? = none,
  finished_at: MonotonicTime? = none,
  watchers: Size = 0,
  is_delivered: Bool = false,
}

pub fn Call.is_finished(self) -> Bool { @lap is some(lap) and lap.is_finished() }

// Only a result that has been delivered may go before its hour is over.
pub fn Call.may_give_way(self) -> Bool { @is_delivered and @finished_at is not none }

pub fn Call.is_being_sent(self) -> Bool { @watchers > 0 and @is_finished() and not @may_give_way() }

pub fn Call.has_expired(self, now: MonotonicTime) -> Bool {
  @finished_at is some(time) and now - time > keep_results_for
}
