import scan
import ./model { Answer }
import ./queries { Query }
import ./tallies { Histogram, Tally }

pub fn query(text: Str) -> Query {
  var input = scan.new(text)
  queries.parse(edit input)
}

pub fn as_answer(tally: Tally) -> Answer {
  Histogram { bins, underflow, overflow, undefined } = tally.histogram
  Answer {
    survivors: tally.survivors,
    bins: bins.map(count => Int(count)),
    underflow: Int(underflow),
    overflow: Int(overflow),
    undefined: Int(undefined),
  }
}

// Each tally has exactly its answer's counts, and a mean that's close enough.
pub fn expect_answers(tallies: [Tally], answers: [Answer]) {
  expect tallies.map(tally => as_answer(tally))
    == answers.map(answer => Answer { ..answer, binned: [] })
  for index, tally in tallies { expect answers[index].has_mean(tally.mean()) }
}

// Returns a query of `sine_count` + 3 calculations, of which only `event` is shared with another i.
pub fn heavy(i: Int, sine_count: Int = 250) -> Text {
  "{"sin(".repeat(sine_count)}event + {i}{")".repeat(sine_count)} bins 2 from -1 to 1"
}
