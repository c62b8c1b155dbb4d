// The lines that the server sends.
import ./circuits { Lap }
import ./desk { Status }
import ./tallies { Histogram }

pub fn partial_result(lap: Lap) -> Text { "partial {picture(lap)}\n" }

// Returns the whole histogram, and then the table of how many events survived each condition.
pub fn final_result(lap: Lap) -> Text {
  proved require lap.is_finished()

  var text = "final {picture(lap)}\nsurvived {lap.tally.seen()} all events\n"
  for index, condition in lap.query.conditions {
    text.add("survived {lap.tally.survivors[index + 1]} {condition.text}\n")
  }

  text + "end\n"
}

fn picture(lap: Lap) -> Text {
  Histogram { bins, underflow, overflow, undefined } = lap.tally.histogram
  mean = if lap.tally.mean() is some(value) { "{value}" } else { "none" }
  "start={lap.start} seen={lap.tally.seen()} events={lap.event_count} "
    + "selected={lap.tally.selected} underflow={underflow} overflow={overflow} "
    + "undefined={undefined} mean={mean} bins={bins.map(count => "{count}").join(",")}"
}

pub fn status(now: Status) -> Text {
  "status events={now.events} position={now.position} aboard={now.aboard} "
    + "calculations={now.calculations} unshared={now.unshared}\n"
}
