// The circling scan. A call boards wherever the scan is, and gets off after exactly one lap.
must only panic explicitly

import ./binnings { Place }
import ./events { Event, EventCount, Stretch, are_consecutive }
import ./plans { Plan }
import ./queries { Query }
import ./tallies { Tally }

// What a call has counted so far, on its way from event `start` round to the one before it.
pub type Lap {
  pub readonly query: Frozen<Query>,
  pub readonly event_count: EventCount,
  pub readonly start: Int,
  pub readonly tally: Tally,
  pub readonly seed: ProofOnly<Int>,
}
  claim identical(@tally.query, @query.value)
  claim 0 <= @start < @event_count and @tally.seen() <= @event_count
  claim every i, event in @tally.events {
    event.number == wrapped(@start + i, @event_count) and event.is_from(@seed)
  }

// A finished lap has its query's counts for the whole set, and its mean is of that set's values.
// They depend on nothing else, such as where it boarded or who else was aboard.
pub proof fn answers_for_the_whole_set(lap: Lap, set: [Event], place: Place) {
  require lap.is_finished(), are_consecutive(set, lap.seed, 0, lap.event_count)

  claim every n, count in lap.tally.survivors { count == lap.query.survivors(n, set) }
  claim lap.tally.histogram.at(place) == lap.query.entries(place, set)
  claim lap.tally.selected == lap.query.entered(set).size
  claim is_permutation(lap.tally.average.values, lap.query.binned(set))

  prove identical(lap.tally.events, set[lap.start..] + set[..lap.start])
  prove identical(set, set[..lap.start] + set[lap.start..])

  enters_in_any_order(lap.query, set[..lap.start], set[lap.start..], place)
}

proof fn enters_in_any_order(query: Query, first: [Event], second: [Event], place: Place) {
  claim query.entries(place, second + first) == query.entries(place, first + second)
  claim query.entered(second + first).size == query.entered(first + second).size
  claim is_permutation(query.binned(second + first), query.binned(first + second))
}

// A finished lap has counted every event exactly once, and nothing else.
pub proof fn counts_each_event_once(lap: Lap, number: Int) {
  require lap.is_finished()

  spec numbers = lap.tally.events.map(event => event.number)
  claim numbers.count_of(number) == Int(0 <= number < lap.event_count)

  spec to_the_end = range_list(lap.start, lap.event_count)
  spec from_the_top = range_list(0, lap.start)
  prove numbers == to_the_end + from_the_top
  count_in_range(lap.start, lap.event_count, number)
  count_in_range(0, lap.start, number)
}

proof fn count_in_range(from: Int, to: Int, number: Int) {
  decreases to - from

  claim range_list(from, to).count_of(number) == Int(from <= number < to)

  if from < to { count_in_range(from, to - 1, number) }
}

spec fn wrapped(number: Int, event_count: Int) -> Int {
  if number < event_count { number } else { number - event_count }
}

pub fn Lap.remaining(self) -> Int { @event_count - @tally.seen() }

pub fn Lap.is_finished(self) -> Bool { @remaining() == 0 }

spec fn Lap.next_event(self) -> Int { wrapped(@start + @tally.seen(), @event_count) }

fn Lap.record(edit self, stretch: Stretch, tally: Tally) {
  proved require stretch.from == @next_event() and stretch.to <= @event_count
  proved require stretch.size() <= @remaining()
  proved require are_consecutive(tally.events, @seed, stretch.from, stretch.to)
  proved require identical(tally.query, @tally.query)

  claim never panics
  claim @start == old @start and @event_count == old @event_count
  claim @seed == old @seed and identical(@query, old @query)
  claim @remaining() == (old self).remaining() - stretch.size()

  @tally.add(tally)
}

pub data Rider { ticket: Text, lap: Lap }

// `position` is the next event to be scanned, and `plan` has the riders' queries, in their order.
pub type Circuit {
  seed: Int,
  pub readonly event_count: EventCount,
  pub readonly position: Int = 0,
  pub readonly riders: List<Rider> = [],
  pub readonly plan: Plan = Plan.new(),
}
  claim 0 <= @position < @event_count and @plan.query_count() == @riders.size
  claim every rider in @riders {
    rider.lap.event_count == @event_count and rider.lap.next_event() == @position
  }

  // Each rider's counts are for its own query, and for this scan's events.
  claim every i, rider in @riders {
    identical(@plan.queries()[i], rider.lap.query.value) and rider.lap.seed == @seed
  }

pub fn Circuit.new(seed: Int, event_count: EventCount) -> Circuit { Circuit { seed, event_count } }

pub fn Circuit.board(edit self, ticket: Str, query: Frozen<Query>) {
  claim never panics
  claim @riders.size == old @riders.size + 1
  claim identical(@riders[..@riders.size - 1], old @riders)
  claim @riders.last() is some(rider)
    and rider.ticket == ticket
    and identical(rider.lap.query, query)
    and rider.lap.remaining() == @event_count

  tally = Tally.new(query.binning, query.conditions.size, proof_only(query.value))
  lap = Lap { query, event_count: @event_count, start: @position, tally, seed: proof_only(@seed) }
  @riders.push(Rider { ticket, lap })
  @plan.add(query.value)
}

// Drops the riders who have finished or were canceled, and the calculations that only they needed.
pub fn Circuit.let_off(edit self, canceled: [Text]) {
  claim never panics
  claim identical(
    @riders,
    (old @riders).filter(rider => not (rider.lap.is_finished() or canceled.has(rider.ticket))),
  )
  claim every rider in @riders { not rider.lap.is_finished() }

  @riders.retain(rider => not rider.lap.is_finished() and not canceled.has(rider.ticket))
  if @riders.size == @plan.query_count() { return }
  var plan = Plan.new()
  for done, rider in @riders {
    invariant plan.query_count() == done
    invariant every i in 0..done { identical(plan.queries()[i], @riders[i].lap.query.value) }

    plan.add(rider.lap.query.value)
  }

  @plan = plan
}

// Scans up to `limit` more events for all the riders, and returns how many. It stops early at the
// last event, and where a rider's lap ends.
pub fn Circuit.advance(edit self, limit: EventCount) -> Int {
  require @riders.all(rider => not rider.lap.is_finished())

  // Nobody is passed over: every rider gets nearer to the end of its lap.
  claim 1 <= result <= limit and @riders.size == old @riders.size
  claim every i, rider in @riders {
    rider.ticket == (old @riders)[i].ticket
      and identical(rider.lap.query, (old @riders)[i].lap.query)
      and rider.lap.remaining() == (old @riders)[i].lap.remaining() - result
  }

  var size: Int = min(limit, @event_count - @position)
  for rider in @riders {
    invariant 1 <= size <= min(limit, @event_count - @position)

    size = min(size, rider.lap.remaining())
  }

  stretch = Stretch { from: @position, to: @position + size }
  for index, tally in @plan.count(@seed, stretch) { @riders[index].lap.record(stretch, tally) }

  @position = if stretch.to == @event_count { 0 } else { stretch.to }
  size
}
