import ./helpers { book_of, filter_of, between, sold }
import ./kestrel

const lines = [
  sold(0, :house, 1, 100),
  sold(1, :house, 2, 110, region: :south),
  sold(2, :house, 4, 120, channel: :grocery),
  sold(2, :chai, 8, 50, region: :midwest),
  sold(3, :house, 16, 130),
]

const overlapping = Question { base: between(0, 1), comparison: between(1, 2) }

fn comparison_units(filter: Filter) -> Int {
  sales_by_product(book_of(lines), Question { ..overlapping, filter })
    .sum(it => it.all.comparison.units)
}

test "both ends of a period count, and a shared day counts in both periods" {
  house = sales_by_product(book_of(lines), overlapping)[Int(kestrel.Product.house)].all
  expect house.base == Tally { units: 3, revenue: 320 }
  expect house.comparison == Tally { units: 6, revenue: 700 }
}

test "a line has to match one of the choices in each list that has any" {
  expect comparison_units(Filter {}) == 14
  expect comparison_units(filter_of(regions: [:west, :midwest])) == 12
  expect comparison_units(filter_of(regions: [:west, :midwest], channels: [:online])) == 8
  expect comparison_units(filter_of(categories: [:blends])) == 6
  expect comparison_units(filter_of(regions: [:south], categories: [:tea])) == 0
}
