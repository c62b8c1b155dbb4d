// The one task that drives the scan. It deals only with the desk, and never with a connection.
// A panic in this task would end the server, so every module that it runs has its guards proved.
must only panic explicitly

import clock { Timer }
import cores
import shared_state
import tasks
import ./circuits { Circuit }
import ./desk { Desk, Shared, Status, call_arrived }
import ./events { EventCount }
import ./formulas { Calculation }
import ./plans { Plan }

// Calls board and pictures change between stretches, so a stretch has to be short. It has at most
// this many events, and fewer if they'd need over this many calculations.
const max_stretch_events = 65_536
const max_stretch_calculations = 200_000_000
const min_stretches_per_lap = 100

// Runs until it's canceled, and goes slowly enough that a lap takes at least `min_lap`.
pub fn run(seed: Int, event_count: EventCount, min_lap: Duration) {
  claim never uses network

  // So a reader can't stall it. It waits only for a first call, for its own counting, and to keep
  // its pace. Nobody can wait while they have the desk, so using that holds up no task.
  claim never uses tasks except [
    wait_for_call,
    cores.map,
    pause,
    shared_state.read,
    shared_state.change,
    Shared,
  ]
  claim never uses Timer except [pause]
  claim before pause(time) { time <= max(min_lap, 0s) }

  // Nobody gets off until their latest counts have been given to the desk.
  claim before Circuit.let_off(leaving, _) {
    last Desk.publish(_, _, riders, _) returned _ and identical(riders, leaving.riders)
  }

  // All of its calculating is done where that's proved to be shared.
  claim never uses Calculation.column except [Plan.count_piece]

  var circuit = Circuit.new(seed, event_count)
  while not circuit.riders.is_empty() or wait_for_call(circuit) {
    for arrival in shared_state.change(Shared, (state, _) => state.take_arrivals()) {
      circuit.board(arrival.ticket, arrival.query)
    }

    started = Clock.monotonic()
    size = circuit.advance(stretch_limit(event_count, circuit.plan.work_per_event()))
    elapsed = max(Clock.monotonic() - started, 0s)
    if not pause(share_of(min_lap, size, event_count) - elapsed) { return }
    shared_state.change(
      Shared,
      (state, tx) => state.publish(edit tx, circuit.riders, Clock.monotonic()),
    )
    circuit.let_off(shared_state.read(Shared, state => state.forgotten(circuit.riders)))
    shared_state.change(Shared, (state, _) => state.status = status_of(circuit))
  }
}

// Returns false if the task is canceled first.
fn wait_for_call(circuit: Circuit) -> Bool {
  proved require circuit.riders.is_empty()

  call_arrived.wait_until(forever, () => shared_state.read(Shared, state => state.has_arrivals()))
}

// Returns false if the task is canceled first.
fn pause(time: Duration) -> Bool {
  claim never uses tasks except [tasks.sleep]

  tasks.sleep(time) is :woke
}

// Returns how long a stretch of this size has to take.
fn share_of(min_lap: Duration, size: Int, event_count: EventCount) -> Duration {
  proved require 1 <= size <= event_count

  // So the stretches of a lap can't add up to less than `min_lap`.
  claim result.micros() * event_count >= min_lap.micros() * size

  // `min_lap * size` would be clamped at about 36,000 years.
  micros = min_lap.micros().mul_div(size, event_count, :ceiling) else never
  micros * 1us
}

fn stretch_limit(event_count: EventCount, work_per_event: Size) -> EventCount {
  affordable = max_stretch_calculations.ceil_div(work_per_event + 1)
  min(min(affordable, max_stretch_events), event_count.ceil_div(min_stretches_per_lap))
}

fn status_of(circuit: Circuit) -> Status {
  Status {
    events: circuit.event_count,
    position: circuit.position,
    aboard: circuit.riders.size,
    calculations: circuit.plan.calculation_count(),
    unshared: circuit.riders.sum(rider => rider.lap.query.graph.size()),
  }
}
