expect during("2025-01-01", "2026-12-31") == all_days
expect day_of(Date { year: 2024, month: 12, day: 31 }) is none
expect day_of(Date { year: 2027, month: 1, day: 1 }) is none

expect during("2025-10-01", "2025-12-31").label() == "Oct 1 – Dec 31, 2025"
expect during("2025-12-01", "2026-01-31").label() == "Dec 1, 2025 – Jan 31, 2026"
expect during("2026-05-04", "2026-05-04").label() == "May 4, 2026"

test "lengths and overlaps agree with counting the days" (a: Period, b: Period) {
  days = List.filled_by(day_count, day => nearest_day(day))
  expect a.days() == days.count(day => a.has(day))
  expect a.days_shared_with(b) == days.count(day => a.has(day) and b.has(day))
}

test "a period that's moved stops at the ends of the two years" {
  february = during("2025-02-01", "2025-02-28")
  expect february.shifted(3) == during("2025-02-04", "2025-03-03")
  expect february.shifted(-99) == during("2025-01-01", "2025-01-28")
  expect february.shifted(999) == during("2026-12-04", "2026-12-31")
}
