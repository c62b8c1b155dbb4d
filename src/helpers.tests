import scan
import ./model { Answer }
import ./queries { Query }
import ./tallies { Histogram, Tally }

pub fn query(text: Str) -> Query {
  var input = scan.new(text)
  queries.parse(edit input)
}

pub fn as_answer(tally: Tally) -> Answer {
  Histogram { bins, underflow, overflow, undefined } = tally.histogram
  Answer { survivors: tally.survivors, bins, underflow, overflow, undefined }
}
