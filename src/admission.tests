import shared_state { Tx }
import ./desk { Desk, empty_desk, fill, finish_arrivals, submit_many, submit_one }
import ./helpers { heavy }

test "256 calls may be running, half of them from one address" {
  var desk = empty_desk()
  submit_many(edit desk, 1, 128)
  expect submit_many(edit desk, 1, 1) fails :too_many_running
  submit_many(edit desk, 2, 128)
  expect submit_many(edit desk, 3, 1) fails :too_many_running

  finish_arrivals(edit desk, Clock.monotonic())
  submit_many(edit desk, 1, 1)
}

test "a full desk refuses new calls, and drops no undelivered result until its hour is over" {
  set_time_limit(120s)
  var desk = empty_desk(), tx = Tx.for_test()
  now = Clock.monotonic()
  for source in [u64(1), 2] {
    for _ in 0..16 {
      submit_many(edit desk, source, 128)
      finish_arrivals(edit desk, now)
    }

    expect submit_many(edit desk, source, 1) fails :too_many_kept
  }

  desk.drop_expired(now + 1h)
  expect submit_many(edit desk, 3, 1) fails :too_many_kept
  expect desk.calls.size() == 4096

  expect desk.forget(edit tx, "1-0")
  submit_many(edit desk, 3, 1)

  // Only the call that's still running outlasts the hour.
  desk.drop_expired(now + 1h + 1ms)
  expect desk.calls.keys() == ["3-0"]
}

test "an address's running calls may need 2000 calculations, and no more" {
  var desk = empty_desk()
  for i in 1..=7 { submit_one(edit desk, "{i}", 1, text: heavy(i)) }

  // Those need 1765.
  expect submit_one(edit desk, "2001", 1, text: heavy(8, sine_count: 234)) fails :over_budget
  submit_one(edit desk, "2000", 1, text: heavy(8, sine_count: 233))
  expect submit_one(edit desk, "one more", 1) fails :over_budget
  submit_one(edit desk, "shared", 1, text: "1 + event bins 1 from 0 to 1")

  // It makes no difference that another address's call needs the same.
  submit_one(edit desk, "other", 2, text: heavy(9))
  expect submit_one(edit desk, "same", 1, text: heavy(9)) fails :over_budget

  finish_arrivals(edit desk, Clock.monotonic())
  submit_one(edit desk, "later", 1, text: heavy(9))
}

test "a call that's over the budget and over the quota of running calls is told of the quota" {
  var desk = empty_desk()
  for i in 1..=7 { submit_one(edit desk, "{i}", 1, text: heavy(i)) }

  submit_many(edit desk, 1, 121)
  expect submit_one(edit desk, "8", 1, text: heavy(8)) fails :too_many_running
}

// Makes a call, and returns the tickets that went.
fn dropped_by(edit desk: Desk, ticket: Str, source: u64) -> List<Text> {
  before = desk.calls.keys()
  submit_one(edit desk, ticket, source)
  before.filter(kept => not desk.calls.has(kept))
}

test "the oldest delivered result gives way: a full address's own, or else anyone's" {
  set_time_limit(120s)
  var desk = empty_desk()
  now = Clock.monotonic()
  fill(edit desk, 1, now + 1m)
  fill(edit desk, 2, now)

  // They're delivered in another order than they finished in.
  for ticket in ["1-900", "2-900", "1-300", "2-300", "1-600", "2-600"] {
    desk.mark_delivered(ticket)
  }

  expect dropped_by(edit desk, "a", 1) == ["1-300"]
  expect dropped_by(edit desk, "b", 3) == ["2-300"]
  expect dropped_by(edit desk, "c", 1) == ["1-600"]
  expect dropped_by(edit desk, "d", 1) == ["1-900"]
  expect dropped_by(edit desk, "e", 1) fails :too_many_kept
  expect dropped_by(edit desk, "f", 2) == ["2-600"]
  expect dropped_by(edit desk, "g", 3) == ["2-900"]
  expect dropped_by(edit desk, "h", 3) fails :too_many_kept
}

test "a call that's over the budget drops nothing, and is told first if there's no place for it" {
  set_time_limit(120s)
  var desk = empty_desk()
  fill(edit desk, 1, Clock.monotonic())
  for i in 1..=7 {
    desk.mark_delivered("1-{i}")
    submit_one(edit desk, "{i}", 1, text: heavy(i))
  }

  expect submit_one(edit desk, "8", 1, text: heavy(8)) fails :too_many_kept
  desk.mark_delivered("1-8")
  expect submit_one(edit desk, "8", 1, text: heavy(8)) fails :over_budget
  expect dropped_by(edit desk, "light", 1) == ["1-8"]
}

test "a result that gives way acts as forgotten, except to those who were watching it" {
  set_time_limit(120s)
  var desk = empty_desk(), tx = Tx.for_test()
  fill(edit desk, 1, Clock.monotonic())
  expect desk.start_watch("1-0")
  desk.mark_delivered("1-0")
  expect dropped_by(edit desk, "new", 1) == ["1-0"]

  expect not desk.start_watch("1-0") and not desk.forget(edit tx, "1-0")
  expect desk.watched_call("1-0")?.is_finished() == true
}

type Formula = Int where 1 <= it <= 12
type SineCount = Int where 230 <= it <= 250

type Step =
  | call(is_other_address: Bool, Formula, SineCount)
  | burst(Formula)
  | forget_oldest
  | finish

type Steps = List<Step> where it.size <= 16
data Running { ticket: Text, source: u64, formula: Int, sine_count: Int }

// Each formula needs its number, a sum and its longest run of sines, and all of them need `event`.
fn needed_by(calls: [Running]) -> Int {
  var longest = Map<Int, Int>()
  for call in calls {
    longest[call.formula] = max(longest.get(call.formula) else 0, call.sine_count)
  }

  1 + longest.values().sum(sine_count => 2 + sine_count)
}

test "a call is refused just when its address would need over 2000 calculations" (steps: Steps) {
  var desk = empty_desk(), tx = Tx.for_test(), running = List<Running>()
  for index, step in steps {
    var calls = List<Running>()
    match step {
      :call(is_other_address, formula, sine_count) => calls.push(Running {
        ticket: "{index}",
        source: if is_other_address { 2 } else { 1 },
        formula,
        sine_count,
      })
      :burst(first) => for formula in first..first + 7 {
        calls.push(Running { ticket: "{index}-{formula}", source: 1, formula, sine_count: 250 })
      }
      :forget_oldest => if not running.is_empty() {
        expect desk.forget(edit tx, running.remove(0).ticket)
      }
      :finish => {
        finish_arrivals(edit desk, Clock.monotonic())
        running.clear()
      }
    }

    for call in calls {
      text = heavy(call.formula, call.sine_count)
      if needed_by(running.filter(other => other.source == call.source) + [call]) > 2000 {
        expect submit_one(edit desk, call.ticket, call.source, text: text) fails :over_budget
      } else {
        submit_one(edit desk, call.ticket, call.source, text: text)
        running.push(call)
      }
    }
  }
}
