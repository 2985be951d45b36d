// The pairs of periods that the page opens on, and that it offers under Compare.
import ./orders { Book, Question }
import ./periods { Day, Period, date_of, month_of }

pub data Pair { key label: Text, base: Period, comparison: Period }

pub fn Pair.applied_to(self, question: Question) -> Question {
  Question { ..question, base: @base, comparison: @comparison }
}

table Span | months: Int | label: Str {
  month    | 1           | "The last month against a year earlier"
  quarter  | 3           | "The last three months against a year earlier"
  year     | 12          | "The last twelve months against a year earlier"
}

// Gives each of those spans that fits in the timeline.
pub fn against_a_year_earlier(timeline: Period) -> List<Pair> {
  Span.all.filter_map(it => it.against_a_year_earlier(timeline))
}

pub fn opening(book: Book) -> Question {
  require book.timeline.first < book.timeline.last
  claim book.timeline.covers(result.base) and book.timeline.covers(result.comparison)
  claim result.comparison.last == book.timeline.last

  timeline = book.timeline
  if Span.quarter.against_a_year_earlier(timeline) is some(pair) {
    return Question { base: pair.base, comparison: pair.comparison }
  }

  // An odd middle day is in neither half.
  half = timeline.days() / 2
  base = Period { ..timeline, last: timeline.first + half - 1 }
  comparison = Period { ..timeline, first: timeline.last - half + 1 }

  dates = monthly_dates(book) else return Question { base, comparison }
  if dates.count(it => base.has(it)) == dates.count(it => comparison.has(it)) {
    return Question { base, comparison }
  }

  // One half would have more months' figures than the other, so the dates are halved instead.
  Question {
    base: Period { ..timeline, last: dates[dates.size / 2 - 1] },
    comparison: Period { ..timeline, first: dates[dates.size - dates.size / 2] },
  }
}

// Gives the orders' dates in order, or none if a calendar month has two different ones.
fn monthly_dates(book: Book) -> List<Day>? {
  var dates = List<Day>()
  for line in book.lines {
    if dates.has(line.day) { continue }
    if dates.any(it => month_of(it) == month_of(line.day)) { return none }
    dates.push(line.day)
  }

  dates.sorted()
}

// Compares the last calendar months, up to the last date, with the same dates a year earlier, where
// February 28 stands for the 29th. Gives none if that doesn't fit.
fn Span.against_a_year_earlier(self, timeline: Period) -> Pair? {
  claim if result is some(pair) {
    timeline.covers(pair.base) and timeline.covers(pair.comparison)
  }

  first = (try month_of(timeline.last).plus_months(1 - @months)).first_day()
  base = Period {
    first: (try first.plus_months(-12)).day_number(),
    last: (try date_of(timeline.last).plus_months(-12)).day_number(),
  }

  comparison = Period { first: first.day_number(), last: timeline.last }
  if not (timeline.covers(base) and timeline.covers(comparison)) { return none }
  Pair { label: @label, base, comparison }
}
