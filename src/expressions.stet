// Parses a formula, such as `abs(mass(muon1 + muon2) - 91) < 10`, straight into a graph.
import math
import scan { Scanner }
import ./events { Kind }
import ./formulas { Binary, Graph, Node, Reduction, Slot, Unary }
import ./physics { Group, Property, Separation, combine, widen }

const max_nesting = 256
const digits = ascii_set("0123456789")
const number_bytes = ascii_set("0123456789.")
pub const word_bytes = ascii_set_where(c => c is 'a'..='z' | 'A'..='Z' | '0'..='9' | '_')

pub data Pick { name: Text, list: Node, fingerprint: Size }

// A name that stands for each member of a list in turn.
pub data Binding { name: Text, list: Node }

// What a formula may name, besides the built-in names. `subject` is the member that a pick is
// judging or `each` is entering, and `inner` is the one that a `sum` or an `any` is at.
pub data Names { picks: List<Pick> = [], subject: Binding? = none, inner: Binding? = none }

// Returns the list for a name such as `jet`, or a pick's.
pub fn Names.list(self, edit graph: Graph, name: Str) -> Node? {
  if Kind.from_name(name) is some(kind) { return graph.add(:list(:kind(kind))) }
  @picks.first_where(pick => pick.name == name)?.list
}

fn Names.has_list(self, name: Str) -> Bool {
  Kind.from_name(name) is not none or @picks.any(pick => pick.name == name)
}

// Returns whether a formula could use this word as a name.
pub fn has_meaning(word: Str, graph: Graph, names: Names) -> Bool {
  var scratch = copy graph
  names.has_list(word)
    or named_value(edit scratch, names, word) is not none
    or named_function(word) is not none
    or named_reduction(word) is not none
}

// Parses a formula that gives a number.
pub fn parse_quantity(edit input: Scanner, edit graph: Graph, names: Names) -> Node {
  parse_either(edit input, edit graph, names).number(input)
}

// Parses a formula that is true or false.
pub fn parse_condition(edit input: Scanner, edit graph: Graph, names: Names) -> Node {
  parse_either(edit input, edit graph, names).truth(input)
}

// Parses a number that has no sign, such as 91.2 or 1e-3.
pub fn parse_literal(edit input: Scanner) -> F64 {
  start = next_offset(edit input)
  input.skip_while(number_bytes)
  if input.eat("e") or input.eat("E") {
    _ = input.eat("-") or input.eat("+")
    input.skip_while(digits)
  }

  input.skip_while(word_bytes)  // So that 20GeV is refused as a whole.
  if input.text_since(start).to_float() is some(value) and value.is_finite() { return value }
  fail input.error_at(start, "expected a number")
}

// Skips spaces, and returns where the next token starts.
pub fn next_offset(edit input: Scanner) -> Size {
  _ = input.skip_to_token()
  input.offset()
}

pub fn expect_keyword(edit input: Scanner, keyword: Str) {
  if not input.eat_keyword(keyword, word_bytes) { fail input.error("expected {keyword}") }
}

// A part of a formula, and where it starts in the text.
data Expression { start: Size, value: Value }
type Value = number(Node) | truth(Node) | particles(Group)

fn Expression.number(self, input: Scanner) -> Node {
  :number(node) = @value else fail @mismatch(input, "a number")
  node
}

fn Expression.truth(self, input: Scanner) -> Node {
  :truth(node) = @value else fail @mismatch(input, "a condition")
  node
}

fn Expression.particles(self, input: Scanner) -> Group {
  :particles(group) = @value else fail @mismatch(input, "a particle")
  group
}

fn Expression.mismatch(self, input: Scanner, expected: Str) -> scan.ParseError {
  found = match @value {
    :number(_) => "a number"
    :truth(_) => "a condition"
    :particles(_) => "a particle"
  }

  input.error_at(@start, "expected {expected}, but this is {found}")
}

// Each of these functions parses operators that bind more tightly than the last one's.

fn parse_either(edit input: Scanner, edit graph: Graph, names: Names) -> Expression {
  var so_far = parse_both(edit input, edit graph, names)
  while input.eat_keyword("or", word_bytes) {
    left = so_far.truth(input)
    right = parse_both(edit input, edit graph, names).truth(input)
    so_far.value = :truth(combine(edit graph, :either, left, right))
  }

  so_far
}

fn parse_both(edit input: Scanner, edit graph: Graph, names: Names) -> Expression {
  var so_far = parse_not(edit input, edit graph, names)
  while input.eat_keyword("and", word_bytes) {
    left = so_far.truth(input)
    right = parse_not(edit input, edit graph, names).truth(input)
    so_far.value = :truth(combine(edit graph, :both, left, right))
  }

  so_far
}

fn parse_not(edit input: Scanner, edit graph: Graph, names: Names) -> Expression {
  max_depth max_nesting

  start = next_offset(edit input)
  if not input.eat_keyword("not", word_bytes) {
    return parse_comparison(edit input, edit graph, names)
  }

  operand = parse_not(edit input, edit graph, names).truth(input)
  Expression { start, value: :truth(graph.add(:unary(:invert, operand))) }
}

// A longer symbol has to come before one that it starts with.
table Comparison | symbol: Str {
  at_most        | "<="
  less           | "<"
  at_least       | ">="
  greater        | ">"
  equal          | "=="
  unequal        | "!="
}

fn eat_comparison(edit input: Scanner) -> Comparison? {
  for comparison in Comparison.all {
    if input.eat_token(comparison.symbol) { return comparison }
  }

  none
}

fn Comparison.of(self, edit graph: Graph, left: Node, right: Node) -> Node {
  match self {
    :at_most => combine(edit graph, :at_most, left, right)
    :less => combine(edit graph, :less, left, right)
    :at_least => combine(edit graph, :at_most, right, left)
    :greater => combine(edit graph, :less, right, left)
    :equal => combine(edit graph, :equal, left, right)
    :unequal => graph.add(:unary(:invert, combine(edit graph, :equal, left, right)))
  }
}

// Comparisons chain, so `a < b < c` means `a < b and b < c`.
fn parse_comparison(edit input: Scanner, edit graph: Graph, names: Names) -> Expression {
  first = parse_sum(edit input, edit graph, names)
  var previous = first, chain: Node? = none
  while eat_comparison(edit input) is some(comparison) {
    left = previous.number(input)
    previous = parse_sum(edit input, edit graph, names)
    link = comparison.of(edit graph, left, previous.number(input))
    chain = if chain is some(earlier) { combine(edit graph, :both, earlier, link) } else { link }
  }

  Expression { start: first.start, value: :truth(chain else return first) }
}

fn parse_sum(edit input: Scanner, edit graph: Graph, names: Names) -> Expression {
  var so_far = parse_product(edit input, edit graph, names)
  loop {
    op: Binary = if input.eat_token("+") {
      :add
    } else if input.eat_token("-") {
      :subtract
    } else {
      return so_far
    }

    right = parse_product(edit input, edit graph, names)
    so_far.value = match so_far.value {
      :particles(group) if op is :add => :particles(group + right.particles(input))
      else => :number(combine(edit graph, op, so_far.number(input), right.number(input)))
    }
  }
}

fn parse_product(edit input: Scanner, edit graph: Graph, names: Names) -> Expression {
  var so_far = parse_signed(edit input, edit graph, names)
  loop {
    op: Binary = if input.eat_token("*") {
      :multiply
    } else if input.eat_token("/") {
      :divide
    } else {
      return so_far
    }

    right = parse_signed(edit input, edit graph, names)
    so_far.value = :number(combine(edit graph, op, so_far.number(input), right.number(input)))
  }
}

fn parse_signed(edit input: Scanner, edit graph: Graph, names: Names) -> Expression {
  max_depth max_nesting

  start = next_offset(edit input)
  if not input.eat("-") {
    return Expression { start, value: parse_atom(edit input, edit graph, names) }
  }

  operand = parse_signed(edit input, edit graph, names).number(input)
  Expression { start, value: :number(graph.add(:unary(:negate, operand))) }
}

fn parse_atom(edit input: Scanner, edit graph: Graph, names: Names) -> Value {
  start = input.offset()
  if input.eat("(") {
    enclosed = parse_either(edit input, edit graph, names)
    input.expect_token(")")
    return enclosed.value
  }

  if input.peek_byte() is some('0'..='9' | '.') {
    return :number(physics.constant(edit graph, parse_literal(edit input)))
  }

  name = input.eat_while(word_bytes)
  if name.is_empty() { fail input.error("expected a number, a name or (") }
  if not input.eat_token("(") {
    return named_value(edit graph, names, name)
      else fail input.error_at(start, why_unknown(names, name))
  }

  if named_reduction(name) is some(reduction) {
    if names.inner is not none {
      fail input.error_at(start, "{name} can't be inside another sum or any")
    }

    return parse_reduction(edit input, edit graph, names, reduction)
  }

  function = named_function(name) else fail input.error_at(start, "unknown function {name}")
  :number(parse_arguments(edit input, edit graph, names, function))
}

// Parses from after the opening parenthesis of a `sum` or an `any` to after its closing one.
fn parse_reduction(
  edit input: Scanner,
  edit graph: Graph,
  names: Names,
  reduction: Reduction,
) -> Value {
  inner = parse_binding(edit input, edit graph, names)
  body = parse_either(edit input, edit graph, Names { ..names, inner })
  node = if reduction is :any { body.truth(input) } else { body.number(input) }
  input.expect_token(")")
  total = graph.add(match graph.shapes[node] {
    :per_couple(couples) => :reduce(reduction, couples, node)
    else => :reduce(reduction, inner.list, widen(edit graph, node, :per_member(inner.list)))
  })

  if reduction is :any { :truth(total) } else { :number(total) }
}

// Parses a name such as `jet`, and the colon after it.
pub fn parse_binding(edit input: Scanner, edit graph: Graph, names: Names) -> Binding {
  start = next_offset(edit input)
  name = input.eat_while(word_bytes)
  if names.subject is some(subject) and subject.name == name {
    fail input.error_at(start, "{name} already stands for a member here")
  }

  list = names.list(edit graph, name)
    else fail input.error_at(start, "expected muon, electron, photon, jet or a pick's name")
  input.expect_token(":")
  Binding { name, list }
}

fn why_unknown(names: Names, name: Str) -> Text {
  if names.has_list(name) {
    "{name} doesn't stand for a member here"
  } else {
    "unknown name {name}"
  }
}

fn named_value(edit graph: Graph, names: Names, name: Str) -> Value? {
  if (names.inner else names.subject) is some(innermost) and innermost.name == name {
    return :particles([:member(innermost.list)])
  }

  if names.subject is some(subject) and subject.name == name and names.inner is some(inner) {
    return :particles([:outer(subject.list, inner.list)])
  }

  match name {
    "event" => return :number(graph.add(:input(:number)))
    "met" => return :number(physics.missing_pt(edit graph))
    "pi" => return :number(physics.constant(edit graph, math.pi))
    else => {}
  }

  for kind in Kind.all {
    form = form_of(name, kind.name) else continue
    return match form {
      :plural => :number(graph.add(:input(:count(kind))))
      :ranked(rank) => :particles([:slot(Slot { kind, rank })])
    }
  }

  for pick in names.picks {
    form = form_of(name, pick.name) else continue
    return match form {
      :plural => :number(physics.member_count(edit graph, pick.list))
      :ranked(rank) => :particles([:ranked(pick.list, pick.fingerprint, rank)])
    }
  }

  none
}

// What can be made of a name such as `jet`: `jets`, or `jet2`, whose rank is 1.
type Form = plural | ranked(Int)

fn form_of(word: Str, name: Str) -> Form? {
  suffix = try word.strip_prefix(name)
  if suffix == "s" { return :plural }
  place = try suffix.to_int()
  if place >= 1 { :ranked(place - 1) } else { none }
}

fn named_reduction(name: Str) -> Reduction? {
  match name {
    "sum" => :sum
    "any" => :any
    else => none
  }
}

type Function = unary(Unary) | binary(Binary) | property(Property) | separation(Separation)

fn named_function(name: Str) -> Function? {
  if Property.from_name(name) is some(property) { return :property(property) }
  if Separation.from_name(name) is some(separation) { return :separation(separation) }
  match name {
    "abs" | "sqrt" | "log" | "exp" | "sin" | "cos" => :unary(try Unary.from_name(name))
    "min" | "max" => :binary(try Binary.from_name(name))
    else => none
  }
}

// Parses from after a function's opening parenthesis to after its closing one.
fn parse_arguments(
  edit input: Scanner,
  edit graph: Graph,
  names: Names,
  function: Function,
) -> Node {
  first = parse_either(edit input, edit graph, names)
  node = match function {
    :unary(op) => graph.add(:unary(op, first.number(input)))
    :property(property) => property.of(edit graph, first.particles(input))
    :binary(op) => {
      input.expect_token(",")
      second = parse_either(edit input, edit graph, names)
      combine(edit graph, op, first.number(input), second.number(input))
    }
    :separation(separation) => {
      input.expect_token(",")
      second = parse_either(edit input, edit graph, names)
      separation.between(edit graph, first.particles(input), second.particles(input))
    }
  }

  input.expect_token(")")
  node
}
