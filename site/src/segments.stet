// The regions, channels and categories that can be clicked, and how each one's revenue changed.
import ./bridge { Bridge }
import ./catalog { Catalog }
import ./ledger { is_counted, revenue_in }
import ./orders { Book, Cents, Filter, OrderLine, Question }
import ./periods { Period }

part proofs/segments

pub table Dimension | label: Str {
  regions           | "Regions"
  channels          | "Channels"
  categories        | "Categories"
}

pub fn Dimension.names(self, catalog: Catalog) -> [Text] {
  match self {
    :regions => catalog.regions
    :channels => catalog.channels
    :categories => catalog.categories
  }
}

// `place` is where it comes among its dimension's names.
pub data Segment { dimension: Dimension, place: Size }

pub fn Segment.label(self, catalog: Catalog) -> Text { @dimension.names(catalog)[@place] }

pub fn Dimension.segments(self, catalog: Catalog) -> List<Segment> {
  List.filled_by(@names(catalog).size, place => Segment { dimension: self, place })
}

fn Dimension.place_of(self, line: OrderLine) -> Size {
  match self {
    :regions => line.region
    :channels => line.channel
    :categories => line.category
  }
}

pub fn is_chosen(filter: Filter, segment: Segment) -> Bool {
  match segment.dimension {
    :regions => filter.regions.has(segment.place)
    :channels => filter.channels.has(segment.place)
    :categories => filter.categories.has(segment.place)
  }
}

pub fn toggled(take filter: Filter, segment: Segment) -> Filter {
  claim every other: Segment {
    (is_chosen(result, other) != is_chosen(old filter, other)) == (other == segment)
  }

  match segment.dimension {
    :regions => toggle(edit filter.regions, segment.place)
    :channels => toggle(edit filter.channels, segment.place)
    :categories => toggle(edit filter.categories, segment.place)
  }

  filter
}

fn toggle<T: Equal + Copy + Owned>(edit chosen: List<T>, item: T) {
  from item

  if chosen.has(item) { chosen.retain(other => other != item) } else { chosen.push(item) }
}

pub fn cleared(filter: Filter, dimension: Dimension) -> Filter {
  claim every segment: Segment {
    is_chosen(result, segment) == (is_chosen(filter, segment) and segment.dimension != dimension)
  }

  match dimension {
    :regions => Filter { ..filter, regions: [] }
    :channels => Filter { ..filter, channels: [] }
    :categories => Filter { ..filter, categories: [] }
  }
}

// The change in each of a dimension's segments, under the other two dimensions' filters. Its own is
// left off, so that the segments that aren't chosen can still be compared.
pub fn changes(book: Book, question: Question, dimension: Dimension) -> List<Cents> {
  claim result.size == dimension.names(book.catalog).size
  claim are_changes(result, book.lines, question, dimension)

  filter = cleared(question.filter, dimension)
  var amounts = List.filled(dimension.names(book.catalog).size, 0)
  for line in book.lines {
    if not filter.admits(line) { continue }
    edit amount = amounts[dimension.place_of(line)]
    if question.base.has(line.day) { amount -= line.revenue }
    if question.comparison.has(line.day) { amount += line.revenue }
  }

  amounts
}

// Each amount is the change in the order lines' revenue, with its segment as its list's one choice.
spec fn are_changes(
  amounts: [Cents],
  lines: [OrderLine],
  question: Question,
  dimension: Dimension,
) -> Bool {
  every place in 0..amounts.size {
    amounts[place]
      == change_under(only(Segment { dimension, place }, question.filter), lines, question)
  }
}

spec fn only(segment: Segment, filter: Filter) -> Filter {
  match segment.dimension {
    :regions => Filter { ..filter, regions: [segment.place] }
    :channels => Filter { ..filter, channels: [segment.place] }
    :categories => Filter { ..filter, categories: [segment.place] }
  }
}

spec fn change_under(filter: Filter, lines: [OrderLine], question: Question) -> Int {
  revenue_in(lines, question.comparison, filter) - revenue_in(lines, question.base, filter)
}

// Whatever is chosen in the other lists, clearing a name's list and clicking it gives a waterfall
// with the change that was beside it.
pub proof fn a_click_shows_its_change(book: Book, question: Question, segment: Segment) {
  require segment.place < segment.dimension.names(book.catalog).size

  spec filter = toggled(cleared(question.filter, segment.dimension), segment)
  claim if Bridge(book, Question { ..question, filter }) returns bridge {
    changes(book, question, segment.dimension)[segment.place] == bridge.change()
  }

  alone = only(segment, question.filter)
  prove filter == alone
}

// The names that a filter lets through. A list with no choices lets them all through.
spec fn included(filter: Filter, dimension: Dimension, catalog: Catalog) -> [Segment] {
  dimension.segments(catalog)
    .filter(it => is_chosen(filter, it) or has_no_choices(filter, dimension))
}

spec fn has_no_choices(filter: Filter, dimension: Dimension) -> Bool {
  match dimension {
    :regions => filter.regions.is_empty()
    :channels => filter.channels.is_empty()
    :categories => filter.categories.is_empty()
  }
}

// However many of a list's names are chosen, their changes add up to the waterfall's.
pub proof fn chosen_changes_add_up(book: Book, question: Question, dimension: Dimension) {
  claim if Bridge(book, question) returns bridge {
    names = included(question.filter, dimension, book.catalog)
    names.sum(it => change_under(only(it, question.filter), book.lines, question))
      == bridge.change()
  }

  revenue_splits(book.lines, book.catalog, question.base, question.filter, dimension)
  revenue_splits(book.lines, book.catalog, question.comparison, question.filter, dimension)
}

// Says what a filter covers, as in "South, West · All channels · Tea".
pub fn scope(filter: Filter, catalog: Catalog) -> Text {
  parts = Dimension.all.map(dimension => {
    chosen = dimension.segments(catalog).filter(it => is_chosen(filter, it))
    if chosen.is_empty() {
      "All {dimension.name}"
    } else {
      chosen.map(it => it.label(catalog)).join(", ")
    }
  })

  parts.join(" · ")
}
