// The pairs of periods that the page opens on, and that it offers under Compare.
import ./orders { Book, Question }
import ./periods { Day, Period, date_of, during, month_of }

pub data Pair { key label: Text, base: Period, comparison: Period }

pub fn Pair.applied_to(self, question: Question) -> Question {
  Question { ..question, base: @base, comparison: @comparison }
}

// These are the sample's.
table Preset      | label: Str                        | base: Period                       | comparison: Period {
  fourth_quarters | "Q4 2025 to Q4 2026"              | during("2025-10-01", "2025-12-31") | during("2026-10-01", "2026-12-31")
  last_quarters   | "Q3 2026 to Q4 2026"              | during("2026-07-01", "2026-09-30") | during("2026-10-01", "2026-12-31")
  years           | "2025 to 2026"                    | during("2025-01-01", "2025-12-31") | during("2026-01-01", "2026-12-31")
  price_rise      | "Before and after the price rise" | during("2026-01-05", "2026-02-01") | during("2026-02-02", "2026-03-01")
  black_fridays   | "The two Black Friday weeks"      | during("2025-11-24", "2025-11-30") | during("2026-11-23", "2026-11-29")
}

table Span | months: Int | label: Str {
  month    | 1           | "The last month against a year earlier"
  quarter  | 3           | "The last three months against a year earlier"
  year     | 12          | "The last twelve months against a year earlier"
}

pub fn offered(book: Book) -> List<Pair> {
  if book.file is none {
    Preset.all.map(it => Pair { label: it.label, base: it.base, comparison: it.comparison })
  } else {
    Span.all.filter_map(it => it.against_a_year_earlier(book.timeline))
  }
}

pub fn opening(book: Book) -> Question {
  require book.timeline.first < book.timeline.last
  claim book.timeline.covers(result.base) and book.timeline.covers(result.comparison)
  claim result.comparison.last == book.timeline.last

  timeline = book.timeline
  if Span.quarter.against_a_year_earlier(timeline) is some(pair) {
    return Question { base: pair.base, comparison: pair.comparison }
  }

  // An odd middle day is in neither half.
  half = timeline.days() / 2
  base = Period { ..timeline, last: timeline.first + half - 1 }
  comparison = Period { ..timeline, first: timeline.last - half + 1 }

  dates = monthly_dates(book) else return Question { base, comparison }
  if dates.count(it => base.has(it)) == dates.count(it => comparison.has(it)) {
    return Question { base, comparison }
  }

  // One half would have more months' figures than the other, so the dates are halved instead.
  Question {
    base: Period { ..timeline, last: dates[dates.size / 2 - 1] },
    comparison: Period { ..timeline, first: dates[dates.size - dates.size / 2] },
  }
}

// Gives the orders' dates in order, or none if a calendar month has two different ones.
fn monthly_dates(book: Book) -> List<Day>? {
  var dates = List<Day>()
  for line in book.lines {
    if dates.has(line.day) { continue }
    if dates.any(it => month_of(it) == month_of(line.day)) { return none }
    dates.push(line.day)
  }

  dates.sorted()
}

// Compares the last calendar months, up to the last date, with the same dates a year earlier, where
// February 28 stands for the 29th. Gives none if that doesn't fit.
fn Span.against_a_year_earlier(self, timeline: Period) -> Pair? {
  claim if result is some(pair) {
    timeline.covers(pair.base) and timeline.covers(pair.comparison)
  }

  first = (try month_of(timeline.last).plus_months(1 - @months)).first_day()
  base = Period {
    first: (try first.plus_months(-12)).day_number(),
    last: (try date_of(timeline.last).plus_months(-12)).day_number(),
  }

  comparison = Period { first: first.day_number(), last: timeline.last }
  if not (timeline.covers(base) and timeline.covers(comparison)) { return none }
  Pair { label: @label, base, comparison }
}
