// What a call asks for: its picks, and then
// `each NAME: QUANTITY bins COUNT from LOW to HIGH where CONDITION; CONDITION`.
import scan { Scanner }
import ./binnings { Binning, Place, max_bins, max_edge }
import ./events { Event }
import ./expressions { Names, expect_keyword, next_offset, word_bytes }
import ./formulas { Graph, Node, Shape }
import ./physics
import ./picks

pub const max_conditions = 32
pub const max_calculations = 500

pub data Condition { text: Text, node: Node }

// The nodes are those of the query's own graph. `each` is the list whose members are entered, if
// any, and otherwise the events are.
pub data Query {
  graph: Graph,
  each: Node?,
  quantity: Node,
  binning: Binning,
  conditions: List<Condition>,
}
  where graph.size() <= max_calculations
    and graph.shapes.get(quantity) == shape_for(each)
    and conditions.all(condition => graph.shapes.get(condition.node) == :per_event)

// The shape of a query's quantity.
pub fn shape_for(each: Node?) -> Shape {
  if each is some(list) { :per_member(list) } else { :per_event }
}

// What a query asks about one event. These look only at the query, and never at another call's.

// What an event enters in the histogram if it's selected: its own value, or one for each member.
pub spec fn Query.values(self, event: Event) -> [F64] {
  list = @each else return [@graph.value(@quantity, event)]
  @graph.values_over(@quantity, list, event, none)
}

// An event doesn't meet a condition that is undefined for it.
pub spec fn Query.meets_first(self, count: Int, event: Event) -> Bool {
  every index, condition in @conditions {
    index >= count or @graph.value(condition.node, event) == 1.0
  }
}

pub spec fn Query.selects(self, event: Event) -> Bool { @meets_first(@conditions.size, event) }

pub spec fn Query.survivors(self, n: Int, events: [Event]) -> Int {
  events.count(event => @meets_first(n, event))
}

// The values that these events enter in the histogram.
pub spec fn Query.entered(self, events: [Event]) -> [F64] {
  events.flat_map(event => if @selects(event) { @values(event) } else { [] })
}

pub spec fn Query.entries(self, place: Place, events: [Event]) -> Int {
  @entered(events).count(value => @binning.place(value) == place)
}

// The values that go in the bins, which are those that the mean is of.
pub spec fn Query.binned(self, events: [Event]) -> [F64] {
  @entered(events).filter(value => @binning.place(value) is :bin(_))
}

// Parses the rest of the input.
pub fn parse(edit input: Scanner) -> Query fails scan.ParseError {
  read_query(edit input) catch TooDeep(_) { fail input.error("this is nested too deeply") }
}

fn read_query(edit input: Scanner) -> Query {
  var graph = Graph.new()
  names = picks.parse(edit input, edit graph)
  subject = if input.eat_keyword("each", word_bytes) {
    some(expressions.parse_binding(edit input, edit graph, names))
  } else {
    none
  }

  each = subject?.list
  formula = expressions.parse_quantity(edit input, edit graph, Names { ..names, subject })
  quantity = physics.widen(edit graph, formula, shape_for(each))
  binning = read_binning(edit input)
  conditions = read_conditions(edit input, edit graph, names)
  input.expect_end()
  if graph.size() > max_calculations {
    fail input.error("a call may have {max_calculations} calculations, and this has {graph.size()}")
  }

  // allow(slow-guard): it runs once for each call, on at most 32 conditions.
  Query { graph, each, quantity, binning, conditions }
}

fn read_binning(edit input: Scanner) -> Binning {
  expect_keyword(edit input, "bins")
  count_start = next_offset(edit input)
  count = input.eat_while(word_bytes).to_int()
    else fail input.error_at(count_start, "expected a whole number")
  if not (1 <= count <= max_bins) {
    fail input.error_at(count_start, "there can be 1 to {max_bins} bins")
  }

  expect_keyword(edit input, "from")
  low = read_edge(edit input)
  expect_keyword(edit input, "to")
  high_start = next_offset(edit input)
  high = read_edge(edit input)
  if not (low < high) {
    fail input.error_at(high_start, "the range has to end above its start")
  }

  Binning.new(count, low, high)
}

fn read_edge(edit input: Scanner) -> F64 {
  start = next_offset(edit input)
  is_negative = input.eat("-")
  size = expressions.parse_literal(edit input)
  if size > max_edge {
    fail input.error_at(start, "an edge has to be within {max_edge} of 0")
  }

  if is_negative { -size } else { size }
}

fn read_conditions(edit input: Scanner, edit graph: Graph, names: Names) -> List<Condition> {
  var conditions = List<Condition>()
  if not input.eat_keyword("where", word_bytes) { return conditions }
  loop {
    start = next_offset(edit input)
    if conditions.size == max_conditions {
      fail input.error("a call may have {max_conditions} conditions")
    }

    node = expressions.parse_condition(edit input, edit graph, names)

    // The text is sent back in the table, where a tab or a carriage return would spoil its row.
    conditions.push(Condition { text: input.text_since(start).words().list().join(" "), node })
    if not input.eat_token(";") { return conditions }
  }
}
