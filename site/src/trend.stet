// The revenue curve that the periods are brushed on.
import ./brush
import ./ledger { revenue_in }
import ./orders { Book, Cents, Filter }
import ./periods { Day, Period, date_of }

pub const height = 100

// Has an amount for each day of the timeline.
pub fn daily_revenue(book: Book, filter: Filter) -> List<Cents> {
  claim result.size == book.timeline.days()
  claim every day in book.timeline.first..=book.timeline.last {
    result[day - book.timeline.first]
      == revenue_in(book.lines, Period { first: day, last: day }, filter)
  }

  var days = List.filled(book.timeline.days(), 0)
  for line in book.lines {
    if filter.admits(line) { days[line.day - book.timeline.first] += line.revenue }
  }

  days
}

// Averages each day with the three on either side, or as many of them as there are.
pub fn smoothed(days: [Cents]) -> List<Cents> {
  List.filled_by(days.size, day => {
    week = days[max(0, day - 3)..min(days.size, day + 4)]
    week.sum() / week.size
  })
}

// The corners of the area under a period's part of the curve. Each day is one unit wide, and the
// curve's peak leaves a tenth of the height free.
pub fn outline(curve: [Cents], period: Period, timeline: Period) -> Text {
  (first, last) = (period.first - timeline.first, period.last - timeline.first)
  peak = max(1, curve.max() else 0)
  var points = "{first},{height}"
  for day in first..=last {
    y = (F64(height) * (1.0 - 0.9 * F64(curve[day]) / F64(peak))).to_fixed(1)
    points.add(" {day},{y} {day + 1},{y}")
  }

  "{points} {last + 1},{height}"
}

// The first days of the months that get a label, where `most` labels fit side by side. That's
// every month, quarter, half year or year, but for one that's cut off too short for its label.
pub fn labeled_months(timeline: Period, most: Int) -> List<Day> {
  room = timeline.days().ceil_div(most)
  stride = [1, 3, 6].first_where(it => 28 * it >= room) else 12
  var labeled = List<Day>(), next = timeline.last + 1
  for month in reverse brush.months(timeline) {
    if (date_of(month.first).month - 1) % stride != 0 or next - month.first < room { continue }
    labeled.insert(0, month.first)
    next = month.first
  }

  labeled
}
