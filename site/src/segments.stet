// The regions, channels and categories that can be clicked, and how each one's revenue changed.
import ./bridge { Bridge }
import ./catalog { Category, Channel, Region }
import ./ledger { is_counted, revenue_in }
import ./orders { Cents, Filter, OrderLine, Question }
import ./periods { Period }

part proofs/segments

pub table Dimension | label: Str {
  regions           | "Regions"
  channels          | "Channels"
  categories        | "Categories"
}

pub type Segment = region(Region) | channel(Channel) | category(Category)

pub fn Segment.label(self) -> Str {
  match self {
    :region(region) => region.label
    :channel(channel) => channel.label
    :category(category) => category.label
  }
}

pub fn Dimension.segments(self) -> List<Segment> {
  match self {
    :regions => Region.all.map(it => Segment.region(it))
    :channels => Channel.all.map(it => Segment.channel(it))
    :categories => Category.all.map(it => Segment.category(it))
  }
}

// Where a line's segment comes in `segments()`.
fn Dimension.place_of(self, line: OrderLine) -> Int {
  match self {
    :regions => Int(line.region)
    :channels => Int(line.channel)
    :categories => Int(line.product.category)
  }
}

pub fn is_chosen(filter: Filter, segment: Segment) -> Bool {
  match segment {
    :region(region) => filter.regions.has(region)
    :channel(channel) => filter.channels.has(channel)
    :category(category) => filter.categories.has(category)
  }
}

pub fn toggled(take filter: Filter, segment: Segment) -> Filter {
  claim every other: Segment {
    (is_chosen(result, other) != is_chosen(old filter, other)) == (other == segment)
  }

  match segment {
    :region(region) => toggle(edit filter.regions, region)
    :channel(channel) => toggle(edit filter.channels, channel)
    :category(category) => toggle(edit filter.categories, category)
  }

  filter
}

fn toggle<T: Equal + Copy + Owned>(edit chosen: List<T>, item: T) {
  from item

  if chosen.has(item) { chosen.retain(other => other != item) } else { chosen.push(item) }
}

pub fn cleared(filter: Filter, dimension: Dimension) -> Filter {
  claim every segment: Segment {
    is_chosen(result, segment)
      == (is_chosen(filter, segment) and not dimension.segments().has(segment))
  }

  match dimension {
    :regions => Filter { ..filter, regions: [] }
    :channels => Filter { ..filter, channels: [] }
    :categories => Filter { ..filter, categories: [] }
  }
}

// The change in each of a dimension's segments, under the other two dimensions' filters. Its own is
// left off, so that the segments that aren't chosen can still be compared.
pub fn changes(lines: [OrderLine], question: Question, dimension: Dimension) -> List<Cents> {
  claim are_changes(result, lines, question, dimension)

  filter = cleared(question.filter, dimension)
  var amounts = List.filled(dimension.segments().size, 0)
  for at, line in lines {
    invariant are_changes(amounts, lines[..at], question, dimension)

    if not filter.admits(line) { continue }
    edit amount = amounts[dimension.place_of(line)]
    if question.base.has(line.day) { amount -= line.revenue }
    if question.comparison.has(line.day) { amount += line.revenue }
  }

  amounts
}

// Each amount is the change in the order lines' revenue, with its segment as its list's one choice.
spec fn are_changes(
  amounts: [Cents],
  lines: [OrderLine],
  question: Question,
  dimension: Dimension,
) -> Bool {
  names = dimension.segments()
  amounts.size == names.size and every at in 0..names.size {
    amounts[at] == change_under(only(names[at], question.filter), lines, question)
  }
}

spec fn only(segment: Segment, filter: Filter) -> Filter {
  match segment {
    :region(region) => Filter { ..filter, regions: [region] }
    :channel(channel) => Filter { ..filter, channels: [channel] }
    :category(category) => Filter { ..filter, categories: [category] }
  }
}

spec fn change_under(filter: Filter, lines: [OrderLine], question: Question) -> Int {
  revenue_in(lines, question.comparison, filter) - revenue_in(lines, question.base, filter)
}

// Whatever is chosen in the other lists, clearing a name's list and clicking it gives a waterfall
// with the change that was beside it.
pub proof fn a_click_shows_its_change(
  lines: [OrderLine],
  question: Question,
  dimension: Dimension,
  at: Int,
) {
  require 0 <= at < dimension.segments().size

  spec filter = toggled(cleared(question.filter, dimension), dimension.segments()[at])
  claim if Bridge(lines, Question { ..question, filter }) returns bridge {
    changes(lines, question, dimension)[at] == bridge.change()
  }

  alone = only(dimension.segments()[at], question.filter)
  prove filter == alone
}

// The names that a filter lets through. A list with no choices lets them all through.
spec fn included(filter: Filter, dimension: Dimension) -> [Segment] {
  names = dimension.segments()
  names.filter(name => is_chosen(filter, name) or not names.any(it => is_chosen(filter, it)))
}

// However many of a list's names are chosen, their changes add up to the waterfall's.
pub proof fn chosen_changes_add_up(lines: [OrderLine], question: Question, dimension: Dimension) {
  claim if Bridge(lines, question) returns bridge {
    names = included(question.filter, dimension)
    names.sum(it => change_under(only(it, question.filter), lines, question)) == bridge.change()
  }

  revenue_splits(lines, question.base, question.filter, dimension)
  revenue_splits(lines, question.comparison, question.filter, dimension)
}

// Says what a filter covers, as in "South, West · All channels · Tea".
pub fn scope(filter: Filter) -> Text {
  parts = Dimension.all.map(dimension => {
    chosen = dimension.segments().filter(it => is_chosen(filter, it))
    if chosen.is_empty() { "All {dimension.name}" } else { chosen.map(it => it.label()).join(", ") }
  })

  parts.join(" · ")
}
