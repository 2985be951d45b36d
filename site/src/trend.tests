import ./helpers { book_of, filter_of, between, sold }

test "a day's revenue is that of its lines that pass the filter" {
  line = sold(1, :house, 2, 100)
  lines = [line, line, sold(1, :house, 2, 100, region: :south)]
  expect daily_revenue(book_of(lines), filter_of(regions: [:west]))[..3] == [0, 400, 0]
}

expect smoothed([420, 0, 0, 0, 0, 0, 0, 0]) == [105, 84, 70, 60, 0, 0, 0, 0]
expect outline([100, 50, 0], between(1, 1), between(0, 2)) == "1,100 1,55.0 2,55.0 2,100"
expect outline([0], between(0, 0), between(0, 0)) == "0,100 0,100.0 1,100.0 1,100"

test "fewer months are labeled on a longer timeline, and none that has no room" {
  for (first, last, most, expected) in [
    ("2025-01-01", "2026-12-31", 9, "1 4 7 10 1 4 7 10"),
    ("2021-01-01", "2025-12-31", 9, "1 1 1 1 1"),
    ("2023-01-30", "2023-07-02", 27, "2 3 4 5 6"),
    ("2026-05-03", "2026-05-04", 9, "5"),
  ] {
    labeled = labeled_months(periods.during(first, last), most)
    expect labeled.map(it => "{date_of(it).month}").join(" ") == expected
  }

  expect labeled_months(between(0, 729), 27).size == 24
}
