// The page keeps its choices in its address, so a link shows the same answer and Back undoes.
import time { Date }
import unicode
import ./kestrel
import ./orders { Book, Filter, Question }
import ./periods { Period, date_of }
import ./rounding { Rounding }
import ./segments { Dimension, Segment, is_chosen, toggled }
import ./steps { Step }
import ./verdict { listed }

// Each part's name is that of its parameter in the address.
pub table Part | label: Str {
  base         | "base period"
  comparison   | "comparison period"
  only         | "filter"
  step         | "step"
  rounding     | "rounding"
}

pub fn of(book: Book, question: Question, step: Step, rounding: Rounding) -> Href {
  (base, comparison) = (period_text(question.base), period_text(question.comparison))
  only = filter_text(question.filter, book)
  if book.file is some(file) {
    "?file={file}&base={base}&comparison={comparison}&only={only}&rounding={rounding.name}&step={step.name}"
  } else {
    "?base={base}&comparison={comparison}&only={only}&rounding={rounding.name}&step={step.name}"
  }
}

// The orders that an address is about, if they're open. One that names no file is about the sample.
pub fn book_for(file: Text?, sample: Book, opened: Book?) -> Book? {
  require sample.file is none

  // Figures never appear under another file's name, or the sample's under hers.
  claim if result is some(book) { book.file == file and (book == sample or opened == book) }
  claim (result is not none) == (file is none or (opened is some(hers) and hers.file == file))

  if file is none { return sample }
  if opened is some(book) and book.file == file { book } else { none }
}

fn period_text(period: Period) -> Text { "{date_of(period.first)}_{date_of(period.last)}" }

pub fn read_period(text: Str, timeline: Period) -> Period? {
  (from, some(to)) = text.cut('_') else return none
  first = try timeline.day_of(try Date.parse(from))
  last = try timeline.day_of(try Date.parse(to))
  if first <= last { Period { first, last } } else { none }
}

fn all_segments(book: Book) -> List<Segment> {
  Dimension.all.flat_map(it => it.segments(book.catalog))
}

// A file's name goes after that of its list, since two lists may have the same one. It's written
// without underscores, which come between names.
fn name_of(segment: Segment, book: Book) -> Text {
  if book.file is none { return name_in_sample(segment) }
  escaped = segment.label(book.catalog).replace("~", "~0").replace("_", "~1")
  "{segment.dimension.name}.{escaped}"
}

// Capitals don't count in a file's names, which may be spelled another way when it's next opened.
fn key_of(name: Str, book: Book) -> Text {
  if book.file is none { name } else { unicode.name_key(name) }
}

fn keys_in(text: Str, book: Book) -> Set<Text> {
  Set.of(text.split('_').list().map(it => key_of(it, book)))
}

fn named_in(text: Str, book: Book) -> List<Segment> {
  keys = keys_in(text, book)
  all_segments(book).filter(it => keys.has(key_of(name_of(it, book), book)))
}

fn name_in_sample(segment: Segment) -> Str {
  match segment.dimension {
    :regions => kestrel.Region.all[segment.place].name
    :channels => kestrel.Channel.all[segment.place].name
    :categories => kestrel.Category.all[segment.place].name
  }
}

fn filter_text(filter: Filter, book: Book) -> Text {
  all_segments(book).filter(it => is_chosen(filter, it)).map(it => name_of(it, book)).join("_")
}

// Names that aren't known are left out.
pub fn read_filter(text: Str, book: Book) -> Filter {
  var filter = Filter {}
  for segment in named_in(text, book) { filter = toggled(filter, segment) }
  filter
}

pub fn Part.is_damaged(self, text: Str, book: Book) -> Bool {
  if text.is_empty() { return false }
  match self {
    :base | :comparison => read_period(text, book.timeline) is none
    :only => named_in(text, book).size < keys_in(text, book).size
    :step => Step.from_name(text) is none
    :rounding => Rounding.from_name(text) is none
  }
}

pub fn notice(damaged: [Part]) -> Text {
  "Part of this link couldn't be read: {listed(damaged.map(it => "the {it.label}"))}."
}
