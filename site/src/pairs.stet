// The pairs of periods that the page opens on, and that it offers under Compare.
import ./orders { Book, Question }
import ./periods { Day, Period, date_of, month_of }

pub data Pair { key label: Text, base: Period, comparison: Period }

pub fn Pair.applied_to(self, question: Question) -> Question {
  Question { ..question, base: @base, comparison: @comparison }
}

table Span | months: Int | label: Str {
  month    | 1           | "The last month against a year earlier"
  quarter  | 3           | "The last three months against a year earlier"
  year     | 12          | "The last twelve months against a year earlier"
}

// Gives each of those spans that fits in the timeline.
pub fn against_a_year_earlier(timeline: Period) -> List<Pair> {
  Span.all.filter_map(it => it.against_a_year_earlier(timeline))
}

// The page opens on the last three months against a year earlier, or else on two halves.
pub fn opening(book: Book) -> Question {
  require book.timeline.first < book.timeline.last
  claim book.timeline.covers(result.base) and book.timeline.covers(result.comparison)
  claim result.comparison.last == book.timeline.last

  pair = Span.quarter.against_a_year_earlier(book.timeline) else return halves(book)
  Question { base: pair.base, comparison: pair.comparison }
}

// The days are halved, unless that would put more months' figures in one half than in the other.
fn halves(book: Book) -> Question {
  by_days = halves_of_days(book.timeline)
  if monthly_dates(book) is some(dates) and not has_as_many_in_each(by_days, dates) {
    halves_of_dates(book.timeline, dates)
  } else {
    by_days
  }
}

// An odd middle day is in neither half.
fn halves_of_days(timeline: Period) -> Question {
  half = timeline.days() / 2
  Question {
    base: Period { ..timeline, last: timeline.first + half - 1 },
    comparison: Period { ..timeline, first: timeline.last - half + 1 },
  }
}

// Each half runs from its first date to its last, and an odd middle date is in neither.
fn halves_of_dates(timeline: Period, dates: [Day]) -> Question {
  half = dates.size / 2
  Question {
    base: Period { ..timeline, last: dates[half - 1] },
    comparison: Period { ..timeline, first: dates[dates.size - half] },
  }
}

fn has_as_many_in_each(question: Question, dates: [Day]) -> Bool {
  dates.count(it => question.base.has(it)) == dates.count(it => question.comparison.has(it))
}

// Gives the orders' dates in order, or none if a calendar month has two different ones.
fn monthly_dates(book: Book) -> List<Day>? {
  var dates = List<Day>()
  for line in book.lines {
    if dates.has(line.day) { continue }
    if dates.any(it => month_of(it) == month_of(line.day)) { return none }
    dates.push(line.day)
  }

  dates.sorted()
}

// Compares the last calendar months, up to the last date, with the same dates a year earlier, where
// February 28 stands for the 29th. Gives none if that doesn't fit.
fn Span.against_a_year_earlier(self, timeline: Period) -> Pair? {
  claim if result is some(pair) {
    timeline.covers(pair.base) and timeline.covers(pair.comparison)
  }

  first = (try month_of(timeline.last).plus_months(1 - @months)).first_day()
  base = Period {
    first: (try first.plus_months(-12)).day_number(),
    last: (try date_of(timeline.last).plus_months(-12)).day_number(),
  }

  comparison = Period { first: first.day_number(), last: timeline.last }
  if not (timeline.covers(base) and timeline.covers(comparison)) { return none }
  Pair { label: @label, base, comparison }
}
