import ./helpers { EitherDay, FewUnits, ManyUnits, bridge_of, cents, sold, two_days }
import ./kestrel { Channel }
import ./sample

test "every product with a part in a step is ranked once, and can be described" (
  drawn: List<(EitherDay, kestrel.Product, FewUnits, u8)>,
  step: Step,
) {
  lines = drawn.map(((day, product, count, price)) => sold(day, product, count, price))
  bridge = bridge_of(lines, two_days)
  ranked = rank(bridge, step).map(it => it.product)
  expect ranked.sorted().map(it => kestrel.Product.all[it])
    == kestrel.Product.all.filter(it => bridge.of(Int(it)).amount(step) != 0)
  expect ranked.all(it => not evidence(bridge, step, it, sample.names).is_empty())
  expect not meaning(bridge, step).is_empty()
}

test "each step's heading names it, and gives its own figures" {
  lines = [
    sold(0, :kenya, 1, 400), sold(0, :house, 3, 200), sold(0, :moka, 5, 900),
    sold(1, :kenya, 4, 500), sold(1, :house, 2, 200), sold(1, :chai, 7, 100),
  ]
  bridge = bridge_of(lines, two_days)
  expect Step.all.all(step => title(step).contains(step.name))
  expect meaning(bridge, :base) == "All that sold in the base period: 9 units."
  expect meaning(bridge, :comparison) == "All that sold in the comparison period: 13 units."
  expect meaning(bridge, :volume)
    .contains("from 4 to 6 units. Each unit counts at their base average of $2.50.")
  expect meaning(bridge, :mix)
    .starts_with("Revenue falls when products dearer than the base average of $2.50 lose")
  expect meaning(bridge, :added)
    .starts_with("These sold in the comparison period but not in the base")
  expect meaning(bridge, :dropped)
    .starts_with("These sold in the base period but not in the comparison")
}

// The prices in a line of evidence, in hundredths of a cent.
fn prices_in(line: Str) -> List<Int> {
  prices = line.split(' ').list().filter(it => it.starts_with("$"))
  prices.map(it => if it[it.size - 3] == '.' { 100 * cents(it) } else { cents(it) })
}

fn units_in(line: Str) -> Int {
  cents(line.cut_text(" unit").0.cut_last(' ').1 else panic("{line} has no units"))
}

test "a reader can work out a product's price or channel amount from its evidence" (
  drawn: List<(EitherDay, Channel, ManyUnits, u16)>,
) {
  lines = drawn.map(((day, channel, count, price)) => {
    sold(day, :house, count, price, channel: channel)
  })

  bridge = bridge_of(lines, two_days)
  for step in [Step.price, :channel] {
    entry = rank(bridge, step).first() else continue
    shown = evidence(bridge, step, Int(kestrel.Product.house), sample.names)
    worked_out = if step == :price {
      shown.sum(it => (prices_in(it)[1] - prices_in(it)[0]) * units_in(it))
    } else {
      average = prices_in(shown[shown.size - 1])[0]
      shown[..shown.size - 1].sum(it => (prices_in(it)[0] - average) * units_in(it))
    }

    // The amount is rounded to a cent, and a gap between prices to a hundredth of one.
    expect (worked_out - 100 * entry.amount).abs() < 100 + bridge.pool.comparison.units
  }
}

test "a price that moved too little for its digits to show is said to have moved" {
  lines = [sold(0, :house, 999, 10_00), sold(0, :house, 1, 10_01), sold(1, :house, 4000, 10_00)]
  bridge = bridge_of(lines, two_days)
  expect bridge.amount(:price) == -4
  expect evidence(bridge, :price, Int(kestrel.Product.house), sample.names)
    == ["Online $10.0000 → $10.00 on 4,000 units (down by under a hundredth of a cent)"]
}
