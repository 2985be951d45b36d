part of attribution

// The proofs need the code's arithmetic again, in numbers that can't overflow. These must stay
// apart from the code that's checked against them.

spec fn rounded_parts(cents: Fraction) -> Int {
  half_up(parts_per_cent * cents.amount, cents.divisor)
}

pub spec fn is_by_channel(parts: ByChannel, product: ProductSales) -> Bool {
  if product.all.is_in_both() {
    parts.price == price_formula(product) and parts.channel == channel_formula(product)
  } else {
    parts.price == 0 and parts.channel == 0
  }
}

pub spec fn price_formula(product: ProductSales) -> Int {
  parts_per_cent * product.all.comparison.revenue - rounded_parts(at_old_prices(product.channels))
}

pub spec fn channel_formula(product: ProductSales) -> Int {
  sales = product.all
  rounded_parts(at_old_prices(product.channels))
    - half_up(parts_per_cent * sales.comparison.units * sales.base.revenue, sales.base.units)
}

pub spec fn volume_formula(sales: Sales, pool: Sales) -> Int {
  gained = sales.comparison.units - sales.base.units
  half_up(parts_per_cent * gained * pool.base.revenue, pool.base.units)
}

spec fn mix_formula(sales: Sales, pool: Sales) -> Int {
  won = parts_per_cent * scaled_units_won(sales, pool)
  half_up(won * sales.base.revenue, sales.base.units * pool.base.units)
    - half_up(won * pool.base.revenue, pool.base.units * pool.base.units)
}

spec fn scaled_units_won(sales: Sales, pool: Sales) -> Int {
  sales.comparison.units * pool.base.units - sales.base.units * pool.comparison.units
}

pub spec fn sum_of_levels(levels: Levels) -> Int {
  levels.price + levels.channel + levels.volume + levels.mix
}

// What the comparison units would be worth if a shift between products made no difference. That's
// the base revenue, grown as the pool's units grew, plus the units that were won from the other
// products, at the pool's average price.
spec fn worth_without_mix(sales: Sales, pool: Sales) -> Int {
  half_up(parts_per_cent * scaled_worth(sales, pool), pool.base.units * pool.base.units)
}

spec fn scaled_worth(sales: Sales, pool: Sales) -> Int {
  grown = sales.base.revenue * pool.comparison.units * pool.base.units
  grown + scaled_units_won(sales, pool) * pool.base.revenue
}

// How many parts of a group's change in revenue are credited to the rest of the pool.
pub spec fn passed_on(group: Sales, pool: Sales) -> Int {
  opaque

  worth_without_mix(group, pool) - parts_per_cent * group.base.revenue - volume_formula(group, pool)
}

// What one product wins, another loses, so the whole pool passes nothing on.
pub proof fn shifts_cancel_out(all: Sales, pool: Sales) {
  require all.base == pool.base and all.comparison.units == pool.comparison.units
  claim passed_on(all, pool) == 0

  units = pool.base.units
  if units > 0 {
    exact = parts_per_cent * pool.comparison.units * pool.base.revenue

    // The whole pool wins no units, which leaves just its new units at its old average price.
    prove worth_without_mix(all, pool) == half_up(exact * units, units * units)
  }
}

// Parts that are less than one from `amount / divisor`, rounded either way to cents, are less than
// a cent from it.
pub proof fn stays_near(cents: Int, parts: Int, amount: Int, divisor: Int) {
  require -divisor < parts * divisor - parts_per_cent * amount < divisor
  require -parts_per_cent < cents * parts_per_cent - parts < parts_per_cent
  claim -divisor < cents * divisor - amount < divisor
}

proof fn price_is_near(cents: Int, product: ProductSales) {
  require -parts_per_cent < cents * parts_per_cent - price_formula(product) < parts_per_cent
  claim is_price_effect(cents, product.all, product.channels)
  claim is_price_blamed_fairly(cents, product.channels)

  some_price_moved(product.channels)
}

// Units earn more or less than at their old prices only if a price moved, by induction.
proof fn some_price_moved(channels: [Sales]) {
  spec worth = at_old_prices(channels)
  spec gain = channels.sum(it => it.comparison.revenue) * worth.divisor - worth.amount
  claim gain <= 0 or channels.any(it => rise_in_price(it) > 0)
  claim gain >= 0 or channels.any(it => rise_in_price(it) < 0)

  if channels.size > 0 { some_price_moved(channels[..channels.size - 1]) }
}

proof fn channel_is_near(cents: Int, product: ProductSales) {
  require product.all.is_in_both()
  require -parts_per_cent < cents * parts_per_cent - channel_formula(product) < parts_per_cent
  claim is_channel_effect(cents, product.all, product.channels)
  claim is_channel_blamed_fairly(cents, product.all, product.channels)

  if product.channels.all(it => rise_in_share(it, product.all) == 0) {
    grows_alike(product.channels, product.all)
  }
}

// At their old prices, channels that keep their shares grow as the product's units do.
proof fn grows_alike(channels: [Sales], all: Sales) {
  require channels.all(it => rise_in_share(it, all) == 0) and all.base.units > 0

  spec worth = at_old_prices(channels)
  claim worth.amount * all.base.units
    == channels.sum(it => it.base.revenue) * all.comparison.units * worth.divisor

  if channels.size > 0 { grows_alike(channels[..channels.size - 1], all) }
}

proof fn volume_is_near(cents: Int, sales: Sales, earlier: Sales, later: Sales, pool: Sales) {
  require pool.is_in_both() and is_sum(later, earlier, sales)

  spec parts = volume_formula(later, pool) - volume_formula(earlier, pool)

  require -parts_per_cent < cents * parts_per_cent - parts < parts_per_cent

  claim is_volume_effect(cents, sales, pool)
}

proof fn mix_is_near(cents: Int, sales: Sales, pool: Sales) {
  require sales.is_in_both() and pool.is_in_both()
  require -parts_per_cent < cents * parts_per_cent - mix_formula(sales, pool) < parts_per_cent
  claim is_mix_effect(cents, sales, pool)
  claim is_mix_blamed_fairly(cents, sales, pool)

  (own, all, won) = (sales.base, pool.base, scaled_units_won(sales, pool))
  amount = won * (own.revenue * all.units - all.revenue * own.units)
  divisor = own.units * all.units * all.units
  stays_near(cents, mix_formula(sales, pool), amount, divisor)
}

// Unrounded, price, channel and mix are all that lies between a product's revenue and its worth
// without mix. The five roundings come to less than two and a half parts.
proof fn little_is_lost(product: ProductSales, earlier: Sales, later: Sales, pool: Sales) {
  spec sales = product.all

  require sales.is_in_both() and pool.is_in_both() and is_sum(later, earlier, sales)

  spec unmixed = worth_without_mix(later, pool) - worth_without_mix(earlier, pool)
  spec lost = parts_per_cent * sales.comparison.revenue
    - price_formula(product)
    - channel_formula(product)
    - mix_formula(sales, pool)
    - unmixed
  claim -2 <= lost <= 2

  (own, all, won) = (sales.base, pool.base, scaled_units_won(sales, pool))
  scale = all.units * all.units

  // The products that came earlier cancel out of the running total.
  prove scaled_worth(later, pool) == scaled_worth(earlier, pool) + scaled_worth(sales, pool)
  scaled_error(parts_per_cent * sales.comparison.units * own.revenue, own.units, scale)
  scaled_error(parts_per_cent * won * own.revenue, own.units * all.units, all.units)
  scaled_error(parts_per_cent * won * all.revenue, scale, own.units)
  scaled_error(parts_per_cent * scaled_worth(earlier, pool), scale, own.units)
  scaled_error(parts_per_cent * scaled_worth(later, pool), scale, own.units)
  prove -5 * own.units * scale <= 2 * lost * own.units * scale <= 5 * own.units * scale
}

// This puts a rounding's error over a larger divisor, so that it can be added to others.
proof fn scaled_error(amount: Int, divisor: Int, factor: Int) {
  require divisor > 0 and factor > 0
  claim -divisor * factor
    < 2 * (half_up(amount, divisor) * divisor - amount) * factor
    <= divisor * factor
}

spec fn is_sum(total: Sales, first: Sales, second: Sales) -> Bool {
  total.base.units == first.base.units + second.base.units
    and total.base.revenue == first.base.revenue + second.base.revenue
    and total.comparison.units == first.comparison.units + second.comparison.units
}

// A fraction rounds the same way in other terms, and with some whole cents taken out of it.
proof fn rounds_alike(exact: Fraction, whole: Int, amount: Int, divisor: Int) {
  require divisor > 0 and exact.divisor > 0
  require (whole * divisor + amount) * exact.divisor == exact.amount * divisor
  claim rounded_parts(exact) == parts_per_cent * whole + half_up(parts_per_cent * amount, divisor)

  scaled_error(parts_per_cent * exact.amount, exact.divisor, divisor)
}
