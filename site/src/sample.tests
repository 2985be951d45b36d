import ./bridge { Bridge }
import ./helpers { filter_of }
import ./orders { Question }

const last_quarters = Question {
  base: during("2025-10-01", "2025-12-31"),
  comparison: during("2026-10-01", "2026-12-31"),
}

expect Preset.all.all(preset => preset.base.days() == preset.comparison.days())

test "the orders are the same each time, and every day and product has some" {
  lines = order_lines()
  expect lines == order_lines()
  expect Set.of(lines.map(it => it.day)).size == two_years.days()
  expect Set.of(lines.map(it => it.product)).size == Product.all.size
}

test "the bridge finds each cause that the story put there" {
  total = Bridge(book(), last_quarters).total
  expect total.sales.change() < 0
  expect total.price > 0 and total.added > 0
  expect total.volume < 0 and total.mix < 0 and total.dropped < 0
}

test "the lost account costs the West's grocers most of their volume" {
  filter = filter_of(regions: [:west], channels: [:grocery])
  total = Bridge(book(), Question { ..last_quarters, filter }).total
  expect total.volume < -total.sales.base.revenue / 2
}

test "tea in our own shops never changed its price" {
  filter = filter_of(channels: [:shops], categories: [:tea])
  expect Bridge(book(), Question { ..last_quarters, filter }).total.price == 0
}

test "the longest and shortest periods can be compared, either way round, without overflow" {
  one_day = during("2025-01-01", "2025-01-01")
  question = Question { base: each(two_years, one_day), comparison: each(two_years, one_day) }
  total = Bridge(book(), question).total
  expect total.price + total.channel + total.volume + total.mix + total.added + total.dropped
    == total.sales.change()
}
