import test_tabs { css }
import time { Date }
import ./bridge { Bridge }
import ./helpers { book_of, file_of, shown_amounts, shown_chart, shown_dates, tab_with }
import ./intake
import ./origin
import ./periods { during }

// With no order lines, only the timeline has a say.
fn opening_on(timeline: Period) -> Question { opening(Book { ..book_of([]), timeline }) }

fn opening_for(first: Str, last: Str) -> Text {
  question = opening_on(during(first, last))
  "{question.base.label()} | {question.comparison.label()}"
}

test "the last three calendar months open against the same dates a year earlier" {
  expect opening_for("2025-01-01", "2026-12-31") == "Oct 1 – Dec 31, 2025 | Oct 1 – Dec 31, 2026"
  expect opening_for("2023-01-01", "2024-03-10") == "Jan 1 – Mar 10, 2023 | Jan 1 – Mar 10, 2024"
  expect opening_for("2022-01-01", "2024-02-29")
    == "Dec 1, 2022 – Feb 28, 2023 | Dec 1, 2023 – Feb 29, 2024"
  expect opening_for("2022-01-01", "2025-02-28")
    == "Dec 1, 2023 – Feb 28, 2024 | Dec 1, 2024 – Feb 28, 2025"
}

test "where that doesn't fit, even by a day, the halves open, without an odd middle day" {
  expect opening_for("2023-01-02", "2024-03-10")
    == "Jan 2 – Aug 6, 2023 | Aug 7, 2023 – Mar 10, 2024"
  expect opening_for("2026-05-01", "2026-05-05") == "May 1 – May 2, 2026 | May 4 – May 5, 2026"
  expect opening_for("0000-01-01", "0000-01-02") == "Jan 1, 0 | Jan 2, 0"
}

test "the opening periods never overlap" (timeline: Period) {
  if timeline.days() > 1 {
    expect opening_on(timeline).base.last < opening_on(timeline).comparison.first
  }
}

const five_months = List.filled_by(5, at => "2026-0{at + 1}-01,Tea,10,100")

test "flat monthly figures open on as many months in each period, and so with no change"
    with test_tabs {
  tab = tab_with("a.csv", file_of(five_months))
  expect shown_dates(tab) == ["Jan 1 – Feb 1, 2026", "Apr 1 – May 1, 2026"]
  expect tab.is_visible("Revenue didn't change")
  expect shown_chart(tab).totals() == ("$200.00", "$200.00")
  expect tab.texts(css(".caution b")) == ["Unequal periods: 32 days against 31."]
}

test "with as many months in each half, or two dates in a month, the timeline's halves open"
    with test_tabs {
  expect shown_dates(tab_with("a.csv", file_of(five_months + ["2026-06-01,Tea,10,100"])))
    == ["Jan 1 – Mar 17, 2026", "Mar 18 – Jun 1, 2026"]
  expect shown_dates(tab_with("a.csv", file_of(five_months + ["2026-01-02,Tea,10,100"])))
    == ["Jan 1 – Mar 1, 2026", "Mar 3 – May 1, 2026"]
}

test "three month ends open on the first against the last, however many rows each has"
    with test_tabs {
  rows = [
    "2026-01-31,Tea,10,100", "2026-02-28,Tea,10,100",
    "2026-03-31,Tea,10,120", "2026-03-31,Mug,1,5",
  ]
  tab = tab_with("a.csv", file_of(rows))
  expect shown_dates(tab) == ["Jan 31, 2026", "Mar 31, 2026"] and tab.count(css(".caution")) == 0
  expect tab.is_visible("Revenue rose $25.00")
  expect shown_amounts(tab)
    == ["$100.00", "+$20.00", "$0.00", "$0.00", "$0.00", "+$5.00", "$0.00", "$125.00"]
}

type Month = Int where 0 <= it < 18
type DayOfMonth = Int where 1 <= it <= 31

// Counts months from January 2024, and stops at the end of a short one.
fn date_in(month: Month, day: DayOfMonth) -> Date {
  first = Date.of(2024 + month / 12, month % 12 + 1, 1) else panic("each month has a first")
  min(first.plus_days(day - 1) else panic("it's in range"), first.year_month().last_day())
}

fn flat_sales_on(dates: [Date]) -> Book {
  intake.open("a.csv", file_of(dates.map(it => "{it},Tea,10,100")))
}

test "flat monthly figures that are halved never open as a change, whatever their dates" (
  months: Map<Month, DayOfMonth>,
) {
  if months.size < 2 { return }
  book = flat_sales_on(months.map((month, day) => date_in(month, day)))
  if Span.quarter.against_a_year_earlier(book.timeline) is not none { return }
  bridge = Bridge(book, opening(book))
  expect bridge.change() == 0 and bridge.amount(:base) > 0
}

test "the dates are halved just where they're monthly, and the timeline's halves would be uneven" (
  months: Map<Month, DayOfMonth>,
  repeats: List<u8>,
  stray: (Month, DayOfMonth)?,
) {
  if months.size < 2 { return }
  var dates = months.map((month, day) => date_in(month, day))
  if stray is some((month, day)) and not dates.has(date_in(month, day)) {
    dates.push(date_in(month, day))
  }

  book = flat_sales_on(dates + repeats.map(it => dates[it % dates.size]))
  (usual, days) = (opening_on(book.timeline), dates.map(it => it.day_number()).sorted())
  is_halved = Span.quarter.against_a_year_earlier(book.timeline) is none
  is_monthly =
    dates.all(date => dates.count(it => (it.year, it.month) == (date.year, date.month)) == 1)
  is_uneven = days.count(it => usual.base.has(it)) != days.count(it => usual.comparison.has(it))
  if not (is_halved and is_monthly and is_uneven) {
    expect opening(book) == usual
    return
  }

  (early, late) = (days[..days.size / 2], days[(days.size + 1) / 2..])
  Question { base, comparison, .. } = opening(book)
  expect early.first() == base.first and early.last() == base.last
  expect late.first() == comparison.first and late.last() == comparison.last
}

test "a file is offered one, three and twelve months, each only where it fits" {
  all: List<Text> = [
    "Mar 1 – Mar 10, 2023 | Mar 1 – Mar 10, 2024",
    "Jan 1 – Mar 10, 2023 | Jan 1 – Mar 10, 2024",
    "Apr 1, 2022 – Mar 10, 2023 | Apr 1, 2023 – Mar 10, 2024",
  ]
  for (first, count) in [
    ("2023-03-02", 0), ("2023-03-01", 1), ("2023-01-02", 1), ("2023-01-01", 2), ("2022-04-02", 2),
    ("2022-04-01", 3),
  ] {
    book = Book { ..book_of([]), origin: :file("a.csv"), timeline: during(first, "2024-03-10") }
    expect origin.offered_pairs(book).map(it => "{it.base.label()} | {it.comparison.label()}")
      == all[..count]
  }
}
