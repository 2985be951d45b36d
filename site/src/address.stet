// The page keeps its choices in its address, so a link shows the same answer and Back undoes.
import time { Date }
import ./orders { Book, Filter, Origin, Question }
import ./origin { link_key, link_name, link_start }
import ./periods { Period, date_of }
import ./rounding { Rounding }
import ./segments { Dimension, Segment, is_chosen, toggled }
import ./steps { Step }
import ./wording { listed }

// Each part's name is that of its parameter in the address.
pub table Part | label: Str {
  base         | "base period"
  comparison   | "comparison period"
  only         | "filter"
  step         | "step"
  rounding     | "rounding"
}

pub fn of(book: Book, question: Question, step: Step, rounding: Rounding) -> Href {
  start = link_start(book, period_text(question.base))
  (comparison, only) = (period_text(question.comparison), filter_text(question.filter, book))
  "{start}&comparison={comparison}&only={only}&rounding={rounding.name}&step={step.name}"
}

// The orders that an address is about, if they're open.
pub fn book_for(named: Origin, sample: Book, opened: Book?) -> Book? {
  require sample.origin == :sample

  // Figures never appear under another file's name, or the sample's under hers.
  claim if result is some(book) { book.origin == named and (book == sample or opened == book) }
  claim (result is not none)
    == (named == :sample or (opened is some(hers) and hers.origin == named))

  if named == :sample { return sample }
  if opened is some(book) and book.origin == named { book } else { none }
}

fn period_text(period: Period) -> Text { "{date_of(period.first)}_{date_of(period.last)}" }

pub fn read_period(text: Str, timeline: Period) -> Period? {
  (from, some(to)) = text.cut('_') else return none
  first = try timeline.day_of(try Date.parse(from))
  last = try timeline.day_of(try Date.parse(to))
  if first <= last { Period { first, last } } else { none }
}

fn all_segments(book: Book) -> List<Segment> {
  Dimension.all.flat_map(it => it.segments(book.catalog))
}

fn keys_in(text: Str, book: Book) -> Set<Text> {
  Set.of(text.split('_').list().map(it => link_key(book, it)))
}

fn named_in(text: Str, book: Book) -> List<Segment> {
  keys = keys_in(text, book)
  all_segments(book).filter(it => keys.has(link_key(book, link_name(book, it))))
}

fn filter_text(filter: Filter, book: Book) -> Text {
  all_segments(book).filter(it => is_chosen(filter, it)).map(it => link_name(book, it)).join("_")
}

// Names that aren't known are left out.
pub fn read_filter(text: Str, book: Book) -> Filter {
  var filter = Filter {}
  for segment in named_in(text, book) { filter = toggled(filter, segment) }
  filter
}

pub fn Part.is_damaged(self, text: Str, book: Book) -> Bool {
  if text.is_empty() { return false }
  match self {
    :base | :comparison => read_period(text, book.timeline) is none
    :only => named_in(text, book).size < keys_in(text, book).size
    :step => Step.from_name(text) is none
    :rounding => Rounding.from_name(text) is none
  }
}

pub fn notice(damaged: [Part]) -> Text {
  "Part of this link couldn't be read: {listed(damaged.map(it => "the {it.label}"))}."
}
