import ./periods { during, on }

const spring = during("2025-03-01", "2025-05-31")

fn dragged(period: Period, snap: Snap, from: Str, to: Str) -> Text {
  Drag { period, grip: grip_at(period, on(from), 5), from: on(from), snap }.to(on(to)).label()
}

test "a new period snaps outward, whichever way it's drawn" {
  expect dragged(spring, :month, "2026-02-10", "2026-04-02") == "Feb 1 – Apr 30, 2026"
  expect dragged(spring, :week, "2026-04-02", "2026-02-10") == "Feb 9 – Apr 5, 2026"
  expect dragged(spring, :day, "2026-04-02", "2026-02-10") == "Feb 10 – Apr 2, 2026"
  expect dragged(spring, :week, "2025-01-02", "2026-12-30") == "Jan 1, 2025 – Dec 31, 2026"
}

test "an edge goes to the nearest boundary, and stops at the other edge" {
  expect dragged(spring, :month, "2025-02-27", "2025-01-20") == "Feb 1 – May 31, 2025"
  expect dragged(spring, :month, "2025-05-30", "2025-07-04") == "Mar 1 – Jun 30, 2025"
  expect dragged(spring, :month, "2025-02-27", "2025-02-26") == spring.label()
  expect dragged(spring, :month, "2025-03-02", "2026-01-01") == "May 1 – May 31, 2025"
  expect dragged(spring, :day, "2025-05-30", "2025-01-01") == "Mar 1, 2025"
}

test "an edge ends on the nearest day that it may, which is a boundary or where it began" (
  period: Period,
  from: Day,
  to: Day,
  snap: Snap,
) {
  days = List.filled_by(day_count, nearest_day)
  firsts = days.filter(it => it <= period.last and snap.around(it).first == it)
  lasts = days.filter(it => it >= period.first and snap.around(it).last == it)
  for (before, after, boundaries) in [
    (period.first, Drag { period, grip: :start, from, snap }.to(to).first, firsts),
    (period.last, Drag { period, grip: :end, from, snap }.to(to).last, lasts),
  ] {
    (stops, wanted) = (boundaries + [before], before + to - from)
    expect stops.has(after) and stops.all(it => (it - wanted).abs() >= (after - wanted).abs())
  }
}

test "whole months stay whole as they move, up to the ends of the two years" {
  expect dragged(spring, :month, "2025-04-15", "2026-01-03") == "Dec 1, 2025 – Feb 28, 2026"
  expect dragged(spring, :month, "2025-04-15", "2025-01-01") == "Jan 1 – Mar 31, 2025"
  expect dragged(spring, :month, "2025-04-15", "2026-12-31") == "Oct 1 – Dec 31, 2026"
}

test "any other period keeps its length as it moves" {
  ten_days = during("2025-02-24", "2025-03-05")
  expect dragged(ten_days, :month, "2025-02-28", "2025-03-20") == "Mar 24 – Apr 2, 2025"
  expect dragged(ten_days, :week, "2025-02-28", "2025-02-15") == "Feb 10 – Feb 19, 2025"
}

test "a period that's put back where it was picked up is unchanged" (
  period: Period,
  from: Day,
  snap: Snap,
) {
  expect Drag { period, grip: :middle, from, snap }.to(from) == period
}

expect grip_at(during("2025-03-01", "2025-03-01"), on("2025-03-01"), 5) == :middle
expect grip_at(periods.all_days, 300, 5) == :outside
