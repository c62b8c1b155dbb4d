// Decides whether a new call is let in, and which results give way to it. It changes nothing.
must only panic explicitly

import ./calls { Calls }
import ./memory { Footprint, Room }
import ./plans { Plan }
import ./queries { Query }

// One address may use half of each of these.
const max_running = 256
const max_calls = 4096  // This counts the results that are being kept too.

// Everyone rides at the same speed, so this limits how much one address can slow the others.
const max_calculations_per_address = 2000

pub table Refusal  | reason: Str {
  over_share       | "your calls and unread results need too much memory"
  memory_short     | "memory is short"
  too_many_running | "too many calls are running"
  too_many_kept    | "too many results are being kept, so forget those that you have"
  over_budget      | "your running calls need too many calculations"
}

// Returns the results that have to give way for a new call to be let in. If it's over several
// limits, it's told of the one that's checked first here.
pub fn decide(
  calls: Calls,
  source: u64,
  query: Query,
  footprint: Footprint,
  room: Room,
) -> List<Text> fails Refusal {
  usage = memory.usage(calls, source)
  if usage.exceeds_share(footprint, room) { fail Refusal.over_share }
  if usage.exceeds_room(footprint, room) { fail Refusal.memory_short }
  if not has_room_to_run(calls, source) { fail Refusal.too_many_running }
  giving_way = results_giving_way(calls, source, usage.shortfall(footprint, room))
  if calculations_with(calls, source, query) > max_calculations_per_address {
    fail Refusal.over_budget
  }

  giving_way
}

fn has_room_to_run(calls: Calls, source: u64) -> Bool {
  calls.count((_, call) => not call.is_finished()) < max_running
    and calls.count((_, call) => not call.is_finished() and call.source == source) < max_running / 2
}

// Returns the results that give way to a new call: any whose place it takes, and then the oldest,
// until this many bytes are freed.
pub fn results_giving_way(calls: Calls, source: u64, bytes: Int) -> List<Text> fails Refusal {
  claim if succeeds {
    spec displaced = displaced_result(calls, source)
    (every ticket in result { finish_if_delivered(calls, ticket, none) is not none })
      and (if displaced is some(ticket) { result.first() == ticket })
      and (every ticket in result {
        ticket == displaced or is_older_than_rest(calls, ticket, result)
      })
  }

  // Enough go, unless there are no more, and the last of them was needed.
  claim if succeeds and memory_of(calls, result) < bytes {
    every ticket: Text {
      result.has(ticket) or finish_if_delivered(calls, ticket, none) is none
    }
  }

  claim if succeeds and result.last() is some(last) and last != displaced_result(calls, source) {
    memory_of(calls, result[..result.size - 1]) < bytes
  }

  var gone = List<Text>(), missing = bytes
  displaced = displaced_result(calls, source)
  if displaced is some(ticket) {
    gone.push(ticket)
    missing = max(missing, 0) - calls.at(ticket).footprint.result
  }

  if missing <= 0 { return gone }
  candidates = delivered_by_age(calls, owner: none)
  for done, ticket in candidates {
    invariant 0 < missing and missing == bytes - memory_of(calls, gone)
    invariant every other: Text {
      gone.has(other) == (other == displaced or candidates[..done].has(other))
    }

    invariant if displaced is some(first) { gone.first() == first }
    invariant if gone.last() is some(last) and last != displaced {
      memory_of(calls, gone[..gone.size - 1]) < bytes
    }

    if ticket == displaced { continue }
    gone.push(ticket)
    missing -= calls.at(ticket).footprint.result
    if missing <= 0 { break }
  }

  gone
}

// Returns the result whose place a new call from this address would take, or none if there's room.
fn displaced_result(calls: Calls, source: u64) -> Text? fails Refusal {
  spec whose = if call_count(calls, source) >= 2048 { some(source) } else { none }
  claim if whose is none and calls.size() < 4096 {
    succeeds and result is none
  } else if succeeds {
    result is some(ticket) and is_oldest_delivered(calls, ticket, whose)
  } else {
    every ticket: Text { finish_if_delivered(calls, ticket, whose) is none }
  }

  owner = if call_count(calls, source) >= max_calls / 2 { some(source) } else { none }
  if owner is none and calls.size() < max_calls { return none }
  delivered_by_age(calls, owner).first() else fail Refusal.too_many_kept
}

fn call_count(calls: Calls, source: u64) -> Int { calls.count((_, call) => call.source == source) }

// Returns the delivered results, oldest first. With an `owner`, only that address's count.
fn delivered_by_age(calls: Calls, owner: u64?) -> List<Text> {
  claim every ticket: Text {
    result.has(ticket) == (finish_if_delivered(calls, ticket, owner) is not none)
  }

  claim every i in 0..result.size {
    every j in i..result.size { finished_no_later(calls, result[i], result[j]) }
  }

  tickets = calls.keys()
  prove every other: Text { tickets.has(other) or not calls.has(other) }
  var results = tickets.filter_map(ticket => {
    call = try calls.get(ticket)
    if not call.may_give_way() or (owner is not none and owner != call.source) { return none }
    (try call.finished_at, ticket)
  })

  results.sort_by(((time, _)) => time)
  results.map(((_, ticket)) => ticket)
}

// Returns how many calculations the scan would do for just this query and the address's running
// calls.
pub fn calculations_with(calls: Calls, source: u64, query: Query) -> Size {
  var plan = Plan.new()
  plan.add(query)
  for ticket in calls.keys_where((_, call) => call.source == source and not call.is_finished()) {
    plan.add(calls.at(ticket).query.value)
  }

  plan.calculation_count()
}

// When a delivered result finished. With an `owner`, only that address's results count.
spec fn finish_if_delivered(calls: Calls, ticket: Str, owner: u64?) -> MonotonicTime? {
  call = try calls.get(ticket)
  if call.is_delivered and (owner is none or owner == call.source) {
    call.finished_at
  } else {
    none
  }
}

spec fn is_oldest_delivered(calls: Calls, ticket: Str, owner: u64?) -> Bool {
  finish_if_delivered(calls, ticket, owner) is some(time) and every other: Text {
    if finish_if_delivered(calls, other, owner) is some(other_time) { time <= other_time }
  }
}

spec fn memory_of(calls: Calls, results: [Text]) -> Int {
  results.sum(ticket => calls.get(ticket)?.footprint.result else 0)
}

// If both are delivered results, the first is no newer.
spec fn finished_no_later(calls: Calls, first: Str, second: Str) -> Bool {
  if finish_if_delivered(calls, first, none) is some(a)
      and finish_if_delivered(calls, second, none) is some(b) {
    a <= b
  }
}

spec fn is_older_than_rest(calls: Calls, ticket: Str, gone: [Text]) -> Bool {
  every other: Text { gone.has(other) or finished_no_later(calls, ticket, other) }
}
