const lines = [
  OrderLine { day: 0, region: :west, channel: :online, product: :house, units: 1, revenue: 100 },
  OrderLine { day: 1, region: :south, channel: :online, product: :house, units: 2, revenue: 220 },
  OrderLine { day: 2, region: :west, channel: :grocery, product: :house, units: 4, revenue: 480 },
  OrderLine { day: 2, region: :midwest, channel: :online, product: :chai, units: 8, revenue: 400 },
  OrderLine { day: 3, region: :west, channel: :online, product: :house, units: 16, revenue: 2080 },
]

const overlapping = Question {
  base: Period { first: 0, last: 1 },
  comparison: Period { first: 1, last: 2 },
}

fn comparison_units(filter: Filter) -> Int {
  sales_by_product(lines, Question { ..overlapping, filter }).sum(it => it.all.comparison.units)
}

test "both ends of a period count, and a shared day counts in both periods" {
  house = sales_by_product(lines, overlapping)[Int(Product.house)].all
  expect house.base == Tally { units: 3, revenue: 320 }
  expect house.comparison == Tally { units: 6, revenue: 700 }
}

test "a line has to match one of the choices in each list that has any" {
  expect comparison_units(Filter {}) == 14
  expect comparison_units(Filter { regions: [:west, :midwest] }) == 12
  expect comparison_units(Filter { regions: [:west, :midwest], channels: [:online] }) == 8
  expect comparison_units(Filter { categories: [:blends] }) == 6
  expect comparison_units(Filter { regions: [:south], categories: [:tea] }) == 0
}
