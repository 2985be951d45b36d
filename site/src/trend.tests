import ./helpers { book_of, filter_of, between, sold }

test "a day's revenue is that of its lines that pass the filter" {
  line = sold(1, :house, 2, 100)
  lines = [line, line, sold(1, :house, 2, 100, region: :south)]
  expect daily_revenue(book_of(lines), filter_of(regions: [:west]))[..3] == [0, 400, 0]
}

expect smoothed([420, 0, 0, 0, 0, 0, 0, 0]) == [105, 84, 70, 60, 0, 0, 0, 0]
expect outline([100, 50, 0], between(1, 1), between(0, 2)) == "1,100 1,55.0 2,55.0 2,100"
expect outline([0], between(0, 0), between(0, 0)) == "0,100 0,100.0 1,100.0 1,100"
