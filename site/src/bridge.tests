import ./catalog { Catalog }
import ./helpers { EitherDay, ManyUnits, book_of, filter_of, bridge_of, day_after, sold, two_days }
import ./kestrel { Channel }
import ./sample
import ./steps { causes }

// Gives price, channel, volume, mix, added and dropped, from day 0 to day 1.
fn causes_of(lines: [OrderLine]) -> List<Cents> {
  bridge = bridge_of(lines, two_days)
  causes.map(step => bridge.amount(step))
}

test "a change with one cause shows in that step alone" {
  expect causes_of([]) == [0, 0, 0, 0, 0, 0]
  expect causes_of([sold(0, :house, 10, 100), sold(1, :house, 10, 120)]) == [200, 0, 0, 0, 0, 0]
  expect causes_of([sold(0, :house, 10, 100), sold(1, :house, 7, 100)]) == [0, 0, -300, 0, 0, 0]
  expect causes_of([sold(1, :house, 3, 100)]) == [0, 0, 0, 0, 300, 0]
  expect causes_of([sold(0, :house, 3, 100)]) == [0, 0, 0, 0, 0, -300]
}

test "selling as many units, but cheaper ones, is all mix" {
  lines = [
    sold(0, :kenya, 5, 300), sold(0, :house, 5, 100), sold(1, :kenya, 2, 300),
    sold(1, :house, 8, 100),
  ]
  expect causes_of(lines) == [0, 0, 0, -600, 0, 0]
}

test "no product has a mix effect when they all grow alike" {
  lines = [
    sold(0, :kenya, 5, 300), sold(0, :house, 7, 100), sold(1, :kenya, 10, 300),
    sold(1, :house, 14, 100),
  ]
  expect causes_of(lines) == [0, 0, 2200, 0, 0, 0]
  expect bridge_of(lines, two_days).effects.all(it => it.mix == 0)
}

test "rounding leaves no mix where no share moved" {
  // Each product's price rose by exactly half a cent, on its one unit.
  lines = [kestrel.Product.kenya, :house].flat_map(it => [
    sold(0, it, 1, 100),
    sold(0, it, 1, 101),
    sold(1, it, 1, 101),
  ])
  expect causes_of(lines) == [1, 0, -201, 0, 0, 0]
}

test "a product that was given away still counts as sold" {
  expect causes_of([sold(0, :house, 2, 0), sold(1, :house, 3, 100)]) == [300, 0, 0, 0, 0, 0]
}

test "revenue that doesn't divide by its units loses no cent" {
  lines = [sold(0, :house, 3, 10_00), OrderLine { ..sold(1, :house, 3, 0), revenue: 35_00 }]
  expect causes_of(lines) == [5_00, 0, 0, 0, 0, 0]
}

test "a filter can leave a product in just one period" {
  lines = [sold(0, :house, 1, 100), sold(1, :house, 1, 150, region: :south)]
  south = bridge_of(lines, Question { ..two_days, filter: filter_of(regions: [:south]) })
  expect causes_of(lines) == [50, 0, 0, 0, 0, 0]
  expect causes.map(step => south.amount(step)) == [0, 0, 0, 0, 150, 0]
}

test "billions of units don't overflow" {
  lines = [sold(0, :house, 3_000_000_000, 1000), sold(1, :house, 4_000_000_000, 1001)]
  expect causes_of(lines) == [4_000_000_000, 0, 1_000_000_000_000, 0, 0, 0]

  dearer = [sold(0, :kenya, 2_000_000_000, 3000), sold(1, :kenya, 1_000_000_000, 3000)]
  expect causes_of(lines[..] + dearer[..]) == [4_000_000_000, 0, 0, -2_000_000_000_000, 0, 0]
}

test "billions of units in every channel don't overflow" {
  lines = Channel.all.flat_map(it => [
    sold(0, :house, 3_000_000_000, 1000 + Int(it), channel: it),
    sold(
      1,
      :house,
      if it == :online { 6_000_000_000 } else { 2_000_000_000 },
      1001 + Int(it),
      channel: it,
    ),
  ])
  expect causes_of(lines) == [12_000_000_000, -6_000_000_000, 0, 0, 0, 0]
}

test "the largest effects that a file can have don't overflow" {
  lines = [sold(0, :house, 1, 100_000_00), sold(1, :house, 99_999_999, 1)]
  expect causes_of(lines) == [-9_999_998_900_000_01, 0, 9_999_999_800_000_00, 0, 0, 0]
}

test "with 2,000 products that all round the same way, the steps add up to the cent" (
  units_before: ManyUnits,
  units_after: ManyUnits,
  paid: u16,
) {
  products = List.filled(2000, sample.names.products[0])
  var lines = List<OrderLine>()
  for product in 0..products.size {
    lines.push(OrderLine { ..sold(0, :ethiopia, units_before, 0), product, revenue: paid })
    lines.push(OrderLine { ..sold(1, :ethiopia, units_after, 0), product, revenue: paid })
  }

  book = Book { ..book_of([]), catalog: Catalog { ..sample.names, products }, lines }
  bridge = Bridge(book, two_days)
  expect causes.sum(step => bridge.amount(step)) == 0 and bridge.amount(:mix) == 0
}

// A product has two lines in each period, so that its average prices aren't whole cents.
data Drawn { before: [(ManyUnits, u16); 2], after: [(ManyUnits, u16); 2] }

// Each is sold as the sample's product in the same place.
fn lines_of(products: [Drawn]) -> List<OrderLine> {
  var lines = List<OrderLine>()
  for at, product in products {
    for day, sales in [product.before, product.after] {
      for (count, price) in sales { lines.push(sold(day, kestrel.Product.all[at], count, price)) }
    }
  }

  lines
}

fn units(lines: [(ManyUnits, u16)]) -> F64 { F64(lines.sum(it => it.0)) }
fn revenue(lines: [(ManyUnits, u16)]) -> F64 { F64(lines.sum(it => it.0 * it.1)) }

fn is_within_a_cent(found: Cents, exact: F64) -> Bool { (F64(found) - exact).abs() < 1.001 }

test "each product's effects are those of the textbook's formulas, apart from rounding" (
  drawn: List<Drawn>,
) {
  products = drawn[..min(drawn.size, kestrel.Product.all.size)]
  var all_before = 0.0, all_after = 0.0, all_revenue = 0.0
  for product in products {
    all_before += units(product.before)
    all_after += units(product.after)
    all_revenue += revenue(product.before)
  }

  bridge = bridge_of(lines_of(products), two_days)
  for at, product in products {
    (before, after) = (units(product.before), units(product.after))
    (old_price, new_price) = (revenue(product.before) / before, revenue(product.after) / after)
    average = all_revenue / all_before
    share_gained = after / all_after - before / all_before
    effects = bridge.of(at)
    expect is_within_a_cent(effects.price, (new_price - old_price) * after)
    expect is_within_a_cent(effects.volume, (after - before) * average)
    expect is_within_a_cent(effects.mix, share_gained * all_after * (old_price - average))
  }
}

// With up to three units a line, and low prices, exact zeros and halves are common.
fn Drawn.made_tiny(self) -> Drawn {
  Drawn { before: [tiny(@before[0]), tiny(@before[1])], after: [tiny(@after[0]), tiny(@after[1])] }
}

fn tiny(line: (ManyUnits, u16)) -> (ManyUnits, u16) { ((line.0 - 1) % 3 + 1, line.1 % 256) }

test "each whole step is less than a cent from its exact amount, so none is made of rounding" (
  drawn: List<Drawn>,
) {
  products = drawn[..min(drawn.size, kestrel.Product.all.size)].map(it => it.made_tiny())
  if products.is_empty() { return }
  all_before = products.sum(it => it.before.sum(line => line.0))
  all_after = products.sum(it => it.after.sum(line => line.0))

  // `at_old_prices` is in sixtieths of a cent, which any product's two to six units divide.
  var old_revenue = 0, new_revenue = 0, at_old_prices = 0
  for product in products {
    earned = product.before.sum(it => it.0 * it.1)
    old_revenue += earned
    new_revenue += product.after.sum(it => it.0 * it.1)
    at_old_prices += 60 * earned * product.after.sum(it => it.0) / product.before.sum(it => it.0)
  }

  (bridge, cent) = (bridge_of(lines_of(products), two_days), 60 * all_before)
  for (step, exact) in [
    (Step.price, (60 * new_revenue - at_old_prices) * all_before),
    (Step.volume, 60 * old_revenue * (all_after - all_before)),
    (Step.mix, at_old_prices * all_before - 60 * old_revenue * all_after),
  ] {
    expect (bridge.amount(step) * cent - exact).abs() < cent
  }
}

test "where each channel keeps its price, no orders give a price effect" (
  prices: [u16; 4],
  drawn: List<(EitherDay, Channel, ManyUnits)>,
) {
  lines = drawn.map(((day, channel, count)) => {
    sold(day, :house, count, prices[Int(channel)], channel: channel)
  })

  expect bridge_of(lines, two_days).amount(:price) == 0
}

type TinyUnits = Int where 1 <= it <= 3

test "price and channel follow their formulas in each channel, for products and in all" (
  drawn: List<(EitherDay, Bool, Channel, TinyUnits, u8)>,
) {
  lines = drawn.map(((day, is_tea, channel, count, price)) => {
    product = if is_tea { kestrel.Product.chai } else { :house }
    sold(day, product, count, price, channel: channel)
  })

  bridge = bridge_of(lines, two_days)
  var all_price = 0.0, all_shift = 0.0
  for product in [kestrel.Product.chai, :house] {
    before = lines.filter(it => it.product == Int(product) and it.day == day_after(0))
    after = lines.filter(it => it.product == Int(product) and it.day == day_after(1))
    var price = 0.0, shift = 0.0
    for channel in Channel.all {
      there = after.filter(it => it.channel == Int(channel))
      (some(average), some(new_price)) = (price_in(before), price_in(there)) else continue
      old_price = price_in(before.filter(it => it.channel == Int(channel))) else new_price
      price += (new_price - old_price) * F64(there.sum(it => it.units))
      shift += (old_price - average) * F64(there.sum(it => it.units))
    }

    expect (F64(bridge.of(Int(product)).price) - price).abs() < 1.0
    expect (F64(bridge.of(Int(product)).channel) - shift).abs() < 1.0
    all_price += price
    all_shift += shift
  }

  expect (F64(bridge.amount(:price)) - all_price).abs() < 1.0
  expect (F64(bridge.amount(:channel)) - all_shift).abs() < 1.0
}

fn price_in(lines: [OrderLine]) -> F64? {
  if lines.is_empty() { return none }
  F64(lines.sum(it => it.revenue)) / F64(lines.sum(it => it.units))
}
