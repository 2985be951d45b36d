import ./helpers { Elapsed, between, day_after }
import ./story { two_years }

expect two_years.days() == 730
expect two_years.day_of(Date { year: 2024, month: 12, day: 31 }) is none
expect two_years.day_of(Date { year: 2027, month: 1, day: 1 }) is none

expect during("2025-10-01", "2025-12-31").label() == "Oct 1 – Dec 31, 2025"
expect during("2025-12-01", "2026-01-31").label() == "Dec 1, 2025 – Jan 31, 2026"
expect during("2026-05-04", "2026-05-04").label() == "May 4, 2026"

test "lengths and overlaps agree with counting the days" (ends: [Elapsed; 4]) {
  (a, b) = (between(ends[0], ends[1]), between(ends[2], ends[3]))
  days = List.filled_by(two_years.days(), at => day_after(at))
  expect a.days() == days.count(day => a.has(day))
  expect a.days_shared_with(b) == days.count(day => a.has(day) and b.has(day))
}

test "a period that's moved stops at the ends of the two years" {
  february = during("2025-02-01", "2025-02-28")
  expect february.shifted(3, two_years) == during("2025-02-04", "2025-03-03")
  expect february.shifted(-99, two_years) == during("2025-01-01", "2025-01-28")
  expect february.shifted(999, two_years) == during("2026-12-04", "2026-12-31")
}
