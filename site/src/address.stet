// The page keeps its choices in its address, so a link shows the same answer and Back undoes.
import time { Date }
import ./kestrel
import ./orders { Book, Filter, Question }
import ./periods { Period, date_of }
import ./segments { Dimension, Segment, is_chosen, toggled }
import ./steps { Step }
import ./verdict { listed }

// Each part's name is that of its parameter in the address.
pub table Part | label: Str {
  base         | "base period"
  comparison   | "comparison period"
  only         | "filter"
  step         | "step"
}

pub fn of(book: Book, question: Question, step: Step) -> Href {
  (base, comparison) = (period_text(question.base), period_text(question.comparison))
  "?base={base}&comparison={comparison}&only={filter_text(question.filter, book)}&step={step.name}"
}

fn period_text(period: Period) -> Text { "{date_of(period.first)}_{date_of(period.last)}" }

pub fn read_period(text: Str, timeline: Period) -> Period? {
  (from, some(to)) = text.cut('_') else return none
  first = try timeline.day_of(try Date.parse(from))
  last = try timeline.day_of(try Date.parse(to))
  if first <= last { Period { first, last } } else { none }
}

fn all_segments(book: Book) -> List<Segment> {
  Dimension.all.flat_map(it => it.segments(book.catalog))
}

fn name_of(segment: Segment) -> Str {
  match segment.dimension {
    :regions => kestrel.Region.all[segment.place].name
    :channels => kestrel.Channel.all[segment.place].name
    :categories => kestrel.Category.all[segment.place].name
  }
}

fn filter_text(filter: Filter, book: Book) -> Text {
  all_segments(book).filter(it => is_chosen(filter, it)).map(it => name_of(it)).join("_")
}

// Names that aren't known are left out.
pub fn read_filter(text: Str, book: Book) -> Filter {
  names = text.split('_').list()
  var filter = Filter {}
  for segment in all_segments(book) {
    if names.has(name_of(segment)) { filter = toggled(filter, segment) }
  }

  filter
}

pub fn Part.is_damaged(self, text: Str, book: Book) -> Bool {
  if text.is_empty() { return false }
  match self {
    :base | :comparison => read_period(text, book.timeline) is none
    :only => text.split('_').list().any(name => all_segments(book).all(it => name_of(it) != name))
    :step => Step.from_name(text) is none
  }
}

pub fn notice(damaged: [Part]) -> Text {
  "Part of this link couldn't be read: {listed(damaged.map(it => "the {it.label}"))}."
}
