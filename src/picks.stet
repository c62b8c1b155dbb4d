// Parses a call's picks: `pick NAME from SOURCE, SOURCE if CONDITION by QUANTITY;`.
import scan { Scanner }
import ./expressions { Binding, Names, Pick, expect_keyword, next_offset, word_bytes }
import ./formulas { Graph, Node }
import ./physics

const max_picks = 8

// These mean something in a call, as do the names that a formula can use.
const keywords = "histogram pick from pairs of if by each bins to where and or not"

// Adds the picks' lists to the graph, and returns their names.
pub fn parse(edit input: Scanner, edit graph: Graph) -> Names {
  var names = Names {}
  loop {
    start = next_offset(edit input)
    if not input.eat_keyword("pick", word_bytes) { return names }
    if names.picks.size == max_picks {
      fail input.error_at(start, "a call may have {max_picks} picks")
    }

    names.picks.push(read_pick(edit input, edit graph, names))
  }
}

fn read_pick(edit input: Scanner, edit graph: Graph, earlier: Names) -> Pick {
  name = read_new_name(edit input, graph, earlier)
  expect_keyword(edit input, "from")
  source = read_sources(edit input, edit graph, earlier)
  names = Names { ..earlier, subject: Binding { name, list: source } }

  // A constant 1 lets every member in, and leaves them all tied.
  condition = if input.eat_keyword("if", word_bytes) {
    expressions.parse_condition(edit input, edit graph, names)
  } else {
    physics.constant(edit graph, 1.0)
  }

  key = if input.eat_keyword("by", word_bytes) {
    expressions.parse_quantity(edit input, edit graph, names)
  } else {
    physics.constant(edit graph, 1.0)
  }

  input.expect_token(";")
  conditions = physics.widen(edit graph, condition, :per_member(source))
  keys = physics.widen(edit graph, key, :per_member(source))
  list = graph.add(:list(:pick(source, conditions, keys)))
  Pick { name, list, fingerprint: graph.fingerprints()[list] }
}

fn read_new_name(edit input: Scanner, graph: Graph, names: Names) -> Text {
  start = next_offset(edit input)
  name = input.eat_while(word_bytes)
  if name.is_empty() or not name.bytes.all(byte => byte is 'a'..='z' | '_') {
    fail input.error_at(start, "expected a name of lowercase letters and _")
  }

  if is_taken(name, graph, names) { fail input.error_at(start, "{name} already means something") }
  if is_taken("{name}s", graph, names) {
    fail input.error_at(start, "the plural of {name}, {name}s, already means something")
  }

  name
}

fn is_taken(word: Str, graph: Graph, names: Names) -> Bool {
  keywords.words().has(word) or expressions.has_meaning(word, graph, names)
}

// Returns one list of all the sources' members. They're joined in a standard order, so that it
// doesn't matter how they were written.
fn read_sources(edit input: Scanner, edit graph: Graph, names: Names) -> Node {
  var sources: List<Node> = [read_source(edit input, edit graph, names)]
  while input.eat_token(",") {
    sources.push_unique(read_source(edit input, edit graph, names))
  }

  fingerprints = graph.fingerprints()
  sources.sort_by(source => fingerprints[source])
  var list = sources[0]
  for source in sources[1..] { list = graph.add(:list(:union(list, source))) }

  list
}

fn read_source(edit input: Scanner, edit graph: Graph, names: Names) -> Node {
  if not input.eat_keyword("pairs", word_bytes) {
    return read_plural(edit input, edit graph, names)
  }

  expect_keyword(edit input, "of")
  start = next_offset(edit input)
  list = read_plural(edit input, edit graph, names)
  if graph.has_pairs(list) {
    fail input.error_at(start, "{input.text_since(start)} is itself drawn from pairs")
  }

  graph.add(:list(:pairs(list)))
}

fn read_plural(edit input: Scanner, edit graph: Graph, names: Names) -> Node {
  start = next_offset(edit input)
  if input.eat_while(word_bytes).strip_suffix("s") is some(name)
      and names.list(edit graph, name) is some(list) {
    return list
  }

  fail input.error_at(start, "expected muons, electrons, photons, jets or an earlier pick's plural")
}
