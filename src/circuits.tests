import runtime
import ./helpers { expect_answers, query }
import ./model { Request }

type Few = Int where 1 <= it <= 12
type Choice = Int where 0 <= it <= 2
type Step = board(Choice) | advance(Few) | cancel_oldest
type Steps = List<Step> where it.size <= 30

const requests: List<Request> = [
  Request { quantity: :leaf(:event), cuts: [] },
  Request { quantity: :leaf(:met), cuts: [:above(:leaf(:count(:muon)), :leaf(:number(0)))] },
  Request {
    quantity: :leaf(:pt(:muon, 1)),
    cuts: [:at_most(:leaf(:met), :leaf(:number(30))), :above(:leaf(:event), :leaf(:number(2)))],
  },
]

// Scans some events, and returns the riders who finished.
fn Circuit.step(edit self, limit: EventCount) -> List<Rider> {
  _ = @advance(limit)
  finished = @riders.filter(rider => rider.lap.is_finished())
  @let_off([])
  finished
}

test "wherever a call boards, it gets the model's answer" (event_count: Few, steps: Steps) {
  var circuit = Circuit.new(5, event_count), finished = List<Rider>(), asked = Map<Text, Choice>()
  for index, step in steps {
    match step {
      :board(choice) => {
        asked["{index}"] = choice
        circuit.board("{index}", Frozen.of(query(requests[choice].written())))
      }
      :advance(limit) => finished += circuit.step(limit)
      :cancel_oldest => if circuit.riders.first()?.ticket is some(oldest) {
        asked.swap_remove(oldest)
        circuit.let_off([oldest])
      }
    }
  }

  while not circuit.riders.is_empty() { finished += circuit.step(5) }

  expect finished.map(rider => rider.ticket).sorted() == asked.keys().sorted()
  expect_answers(
    finished.map(rider => rider.lap.tally),
    finished.map(rider => requests[asked[rider.ticket]].answer(5, event_count)),
  )
}

test "a call that boards midway wraps round, and stops just before where it boarded" {
  var circuit = Circuit.new(1, 10)
  _ = circuit.advance(7)
  circuit.board("ann", Frozen.of(query("event bins 10 from 0 to 10")))

  expect circuit.advance(5) == 3
  expect circuit.advance(5) == 5
  expect circuit.riders[0].lap.tally.histogram.bins == [1, 1, 1, 1, 1, 0, 0, 1, 1, 1]
  expect circuit.advance(5) == 2
  expect circuit.riders[0].lap.tally.histogram.bins == List.filled(10, 1)
  expect circuit.riders[0].lap.is_finished() and circuit.position == 7
}

test "a call's calculations leave with it, unless another call needs them" {
  var circuit = Circuit.new(1, 10)
  circuit.board("ann", Frozen.of(query("mass(jet1 + jet2) bins 1 from 0 to 1 where jets > 1")))
  circuit.board("bob", Frozen.of(query("jets bins 1 from 0 to 1")))
  circuit.let_off(["ann"])
  expect circuit.plan.calculation_count() == 1
}

// Returns the work that a lap takes, in the test runner's steps.
fn work_for(texts: [Text]) -> Int {
  var circuit = Circuit.new(1, 1000)
  for index, text in texts { circuit.board("{index}", Frozen.of(query(text))) }

  before = steps_so_far()
  expect circuit.advance(1000) == 1000
  steps_so_far() - before
}

fn steps_so_far() -> Int {
  runtime.read(:test_steps) else panic("steps aren't being counted")
}

test "ten calls that share a long formula take little more work than one, and ten that don't do" {
  long = " * met".repeat(400)
  shared = List.filled_by(10, i => "met{long} + {i} bins 1 from 0 to 1")
  separate = List.filled_by(10, i => "(met + {i}){long} bins 1 from 0 to 1")
  one = work_for(shared[..1])
  expect work_for(shared) < 2 * one
  expect work_for(separate) > 5 * one
}
