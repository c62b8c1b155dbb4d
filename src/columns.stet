// What a calculation gives for a batch of events. An event may have any number of members, so they
// are kept end to end, and a calculation on them is still one loop over one list of numbers.
must only panic explicitly

import ./members { Member }

// A list has a group of members for each event. Couples have a group for each member of an outer
// list, with the rows of an inner list that are in the same event. Numbers have a row for each
// event, or for each row of a list or of couples.
pub type Column = numbers(List<F64>) | list(Groups<Member>) | couples(Groups<Size>)

pub fn Column.values(self) -> [F64] {
  proved require self is :numbers(_)

  :numbers(values) = self else panic("the graph checked its operands")
  values
}

pub fn Column.members(self) -> read Groups<Member> {
  proved require self is :list(_)

  :list(groups) = self else panic("the graph checked its operands")
  groups
}

pub fn Column.inner_rows(self) -> read Groups<Size> {
  proved require self is :couples(_)

  :couples(groups) = self else panic("the graph checked its operands")
  groups
}

pub fn Column.grouping(self) -> read Grouping {
  proved require self is not :numbers(_)

  if self is :list(_) { @members().grouping } else { @inner_rows().grouping }
}

// The rows in `from..to`.
pub data Span { from: Size, to: Size } where from <= to

// Rows in groups. `spans` has each group's rows, and `owners` has each row's group.
pub type Grouping { pub readonly spans: List<Span> = [], pub readonly owners: List<Size> = [] }
  claim every span in @spans { span.to <= @owners.size }
  claim every group, span in @spans {
    every row in span.from..span.to { @owners[row] == group }
  }

  claim every row, group in @owners {
    group < @spans.size and @spans[group].from <= row < @spans[group].to
  }

fn Grouping.add_group(edit self, size: Size) {
  claim @spans == old @spans + [Span { from: old @owners.size, to: @owners.size }]
  claim @owners.size == old @owners.size + size

  from = @owners.size
  @owners.grow_by(size, @spans.size)
  @spans.push(Span { from, to: @owners.size })
}

pub type Groups<T> {
  pub readonly grouping: Grouping = Grouping {},
  pub readonly items: List<T> = [],
}
  claim @items.size == @grouping.owners.size

pub fn Groups.new<T>() -> Groups<T> { Groups {} }

pub fn Groups.size(self) -> Size { @grouping.spans.size }

pub fn Groups.at(self, group: Size) -> [T] {
  require group < @size()

  span = @grouping.spans[group]
  @items[span.from..span.to]
}

// Adds a group.
pub fn Groups.push<T: Copy>(edit self, items: [T]) {
  claim @size() == (old self).size() + 1 and identical(@at(@size() - 1), items)
  claim every group in 0..(old self).size() { identical(@at(group), (old self).at(group)) }

  from items

  @grouping.add_group(items.size)
  @items.extend(items)
}

// Couples each member of `outer` with each one of `inner` that's in the same event.
pub fn couple(outer: Groups<Member>, inner: Groups<Member>) -> Groups<Size> {
  require outer.size() == inner.size()

  claim are_couples(result, outer, inner)

  rows: List<Size> = List.filled_by(inner.items.size, row => row)
  var couples = Groups<Size>()
  for event in outer.grouping.owners {
    span = inner.grouping.spans[event]
    couples.push(rows[span.from..span.to])
  }

  couples
}

// Each row of `outer` has a group, with the rows of `inner` that are in the same event.
pub spec fn are_couples(
  couples: Groups<Size>,
  outer: Groups<Member>,
  inner: Groups<Member>,
) -> Bool {
  outer.size() == inner.size()
    and couples.size() == outer.items.size
    and every group in 0..couples.size() {
      span = inner.grouping.spans[outer.grouping.owners[group]]
      couples.at(group).size == span.to - span.from
        and every i, row in couples.at(group) { row == span.from + i }
    }
}
