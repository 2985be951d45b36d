import ./helpers { Elapsed, between, day_after }
import ./periods { during, on }
import ./story { two_years }

const spring = during("2025-03-01", "2025-05-31")

fn noon(date: Str) -> F64 { F64(on(date)) + 0.5 }

fn dragged(period: Period, snap: Snap, from: Str, to: Str, timeline: Period = two_years) -> Text {
  grip = grip_at(period, noon(from), 5.0, timeline)
  Drag { period, grip, from: on(from), snap, timeline }.to(on(to)).label()
}

// Gives the shortest timeline that has all of these days.
fn spanning(days: [Elapsed]) -> Period { between(days.min() else 0, days.max() else 0) }

test "a new period snaps outward, whichever way it's drawn" {
  expect dragged(spring, :month, "2026-02-10", "2026-04-02") == "Feb 1 – Apr 30, 2026"
  expect dragged(spring, :week, "2026-04-02", "2026-02-10") == "Feb 9 – Apr 5, 2026"
  expect dragged(spring, :day, "2026-04-02", "2026-02-10") == "Feb 10 – Apr 2, 2026"
  expect dragged(spring, :week, "2025-01-02", "2026-12-30") == "Jan 1, 2025 – Dec 31, 2026"
}

test "an edge goes to the nearest boundary, and stops at the other edge" {
  expect dragged(spring, :month, "2025-02-27", "2025-01-20") == "Feb 1 – May 31, 2025"
  expect dragged(spring, :month, "2025-05-30", "2025-07-04") == "Mar 1 – Jun 30, 2025"
  expect dragged(spring, :month, "2025-02-27", "2025-02-26") == spring.label()
  expect dragged(spring, :month, "2025-03-02", "2026-01-01") == "May 1 – May 31, 2025"
  expect dragged(spring, :day, "2025-05-30", "2025-01-01") == "Mar 1, 2025"
}

test "an edge ends on the nearest day that it may, which is a boundary or where it began" (
  drawn: [Elapsed; 6],
  snap: Snap,
) {
  (timeline, period) = (spanning(drawn), between(drawn[0], drawn[1]))
  (from, to) = (day_after(drawn[2]), day_after(drawn[3]))
  days = List.filled_by(timeline.days(), at => timeline.nearest_day(timeline.first + at))
  firsts = days.filter(it => it <= period.last and snap.around(it, timeline).first == it)
  lasts = days.filter(it => it >= period.first and snap.around(it, timeline).last == it)
  for (before, after, boundaries) in [
    (period.first, Drag { period, grip: :start, from, snap, timeline }.to(to).first, firsts),
    (period.last, Drag { period, grip: :end, from, snap, timeline }.to(to).last, lasts),
  ] {
    (stops, wanted) = (boundaries + [before], before + to - from)
    expect stops.has(after) and stops.all(it => (it - wanted).abs() >= (after - wanted).abs())
  }
}

test "whole months stay whole as they move, up to the ends of the two years" {
  expect dragged(spring, :month, "2025-04-15", "2026-01-03") == "Dec 1, 2025 – Feb 28, 2026"
  expect dragged(spring, :month, "2025-04-15", "2025-01-01") == "Jan 1 – Mar 31, 2025"
  expect dragged(spring, :month, "2025-04-15", "2026-12-31") == "Oct 1 – Dec 31, 2026"
}

test "any other period keeps its length as it moves" {
  ten_days = during("2025-02-24", "2025-03-05")
  expect dragged(ten_days, :month, "2025-02-28", "2025-03-20") == "Mar 24 – Apr 2, 2025"
  expect dragged(ten_days, :week, "2025-02-28", "2025-02-15") == "Feb 10 – Feb 19, 2025"
}

test "a period that's put back where it was picked up is unchanged" (
  drawn: [Elapsed; 5],
  snap: Snap,
) {
  (period, from) = (between(drawn[0], drawn[1]), day_after(drawn[2]))
  expect Drag { period, grip: :middle, from, snap, timeline: spanning(drawn) }.to(from) == period
}

const ragged = during("2024-01-17", "2024-04-10")

test "a month or a week that's cut off by either end is just shorter" {
  expect months(ragged).map(it => it.days()) == [15, 29, 31, 10]
  expect Snap.week.around(ragged.first, ragged).label() == "Jan 17 – Jan 21, 2024"
  expect Snap.week.around(ragged.last, ragged).label() == "Apr 8 – Apr 10, 2024"
  for from, month in months(ragged) {
    for to, other in months(ragged) { expect moved(month, :month, to - from, ragged) == other }
  }
}

test "part of a month that's cut off keeps its days of the month as it moves" {
  (january, february) = (during("2024-01-20", "2024-01-25"), during("2024-02-20", "2024-02-25"))
  expect moved(january, :month, 1, ragged) == february
  expect moved(february, :month, -1, ragged) == january
  expect moved(february, :month, 2, ragged).label() == "Apr 5 – Apr 10, 2024"
}

expect grip_at(during("2025-03-01", "2025-03-01"), noon("2025-03-01"), 5.0, two_years) == :middle
expect grip_at(two_years, noon("2025-10-28"), 5.0, two_years) == :outside
