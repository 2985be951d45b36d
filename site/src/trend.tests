test "a day's revenue is that of its lines that pass the filter" {
  line = OrderLine {
    day: 1,
    region: :west,
    channel: :online,
    product: :house,
    units: 2,
    revenue: 200,
  }

  lines = [line, line, OrderLine { ..line, region: :south }]
  expect daily_revenue(lines, Filter { regions: [:west] })[..3] == [0, 400, 0]
}

expect smoothed([420, 0, 0, 0, 0, 0, 0, 0]) == [105, 84, 70, 60, 0, 0, 0, 0]
expect outline([100, 50, 0], Period { first: 1, last: 1 }) == "1,100 1,55.0 2,55.0 2,100"
expect outline([0], Period { first: 0, last: 0 }) == "0,100 0,100.0 1,100.0 1,100"
