part of bridge

// Adding up the products' sales gives the pool that the order lines do, by induction on `count`.
proof fn pools_agree(products: [ProductSales], count: Int, lines: [OrderLine], question: Question) {
  require 0 <= count <= products.size
  require every product in 0..products.size {
    are_sales_of(product, products[product].all, lines, question)
  }

  spec base = question.base
  spec comparison = question.comparison
  spec filter = question.filter
  spec done = products[..count]
  spec pooled = range_list(0, count).filter(it => is_sold_in_both(it, lines, question))
  claim done.sum(it => if it.all.is_in_both() { it.all.base.units } else { 0 })
    == pooled.sum(it => units_of(it, lines, base, filter))
  claim done.sum(it => if it.all.is_in_both() { it.all.base.revenue } else { 0 })
    == pooled.sum(it => revenue_of(it, lines, base, filter))
  claim done.sum(it => if it.all.is_in_both() { it.all.comparison.units } else { 0 })
    == pooled.sum(it => units_of(it, lines, comparison, filter))
  claim done.sum(it => if it.all.is_in_both() { it.all.comparison.revenue } else { 0 })
    == pooled.sum(it => revenue_of(it, lines, comparison, filter))

  if count > 0 {
    pools_agree(products, count - 1, lines, question)
    prove are_sales_of(count - 1, products[count - 1].all, lines, question)
  }
}

// A price that moved in a product's sales moved in its order lines.
proof fn price_moved(product: Product, effects: Effects, lines: [OrderLine], question: Question) {
  require are_channel_sales_of(product, effects.channels, lines, question)
  require effects.price == 0 or is_price_blamed_fairly(effects.price, effects.channels)
  claim effects.price <= 0
    or any channel in 0..effects.channels.size { price_rise(product, channel, lines, question) > 0 }
  claim effects.price >= 0
    or any channel in 0..effects.channels.size { price_rise(product, channel, lines, question) < 0 }
}

// The rest is for `split`.

spec fn is_pool_of(pool: Sales, products: [ProductSales]) -> Bool {
  pool.base.units == products.sum(it => if it.all.is_in_both() { it.all.base.units } else { 0 })
    and pool.base.revenue
      == products.sum(it => if it.all.is_in_both() { it.all.base.revenue } else { 0 })
    and pool.comparison.units
      == products.sum(it => if it.all.is_in_both() { it.all.comparison.units } else { 0 })
    and pool.comparison.revenue
      == products.sum(it => if it.all.is_in_both() { it.all.comparison.revenue } else { 0 })
    and every product in products {
      if product.all.is_in_both() { pool.is_in_both() }
    }
}

spec fn have_sales(all: [Effects], products: [ProductSales]) -> Bool {
  all.size == products.size and every at in 0..all.size {
    all[at].sales == products[at].all and all[at].channels == products[at].channels
  }
}

spec fn price_of(products: [ProductSales]) -> Int {
  products.sum(it => if it.all.is_in_both() { attribution.price_formula(it) } else { 0 })
}

spec fn channel_of(products: [ProductSales]) -> Int {
  products.sum(it => if it.all.is_in_both() { attribution.channel_formula(it) } else { 0 })
}

spec fn in_cents(parts: Int) -> Int { half_up(parts, parts_per_cent) }

spec fn sum_in_cents(levels: Levels) -> Int {
  in_cents(levels.price) + in_cents(levels.channel) + in_cents(levels.volume) + in_cents(levels.mix)
}

spec fn parts_lost(so_far: Sales, starts: Levels, levels: Levels, pool: Sales) -> Int {
  parts_per_cent * (so_far.comparison.revenue - so_far.base.revenue)
    - (attribution.sum_of_levels(levels) - attribution.sum_of_levels(starts))
    - attribution.passed_on(so_far, pool)
}

spec fn is_split_rightly(effects: Effects, pool: Sales) -> Bool {
  if effects.sales.is_in_both() {
    is_price_effect(effects.price, effects.sales, effects.channels)
      and is_channel_effect(effects.channel, effects.sales, effects.channels)
      and is_volume_effect(effects.volume, effects.sales, pool)
      and is_mix_effect(effects.mix, effects.sales, pool)
      and is_price_blamed_fairly(effects.price, effects.channels)
      and is_channel_blamed_fairly(effects.channel, effects.sales, effects.channels)
      and is_volume_blamed_fairly(effects.volume, effects.sales)
      and is_mix_blamed_fairly(effects.mix, effects.sales, pool)
      and effects.added == 0
      and effects.dropped == 0
  } else {
    effects.price == 0
      and effects.channel == 0
      and effects.volume == 0
      and effects.mix == 0
      and effects.added == effects.sales.comparison.revenue
      and effects.dropped == -effects.sales.base.revenue
  }
}

spec fn are_done(products: [ProductSales], all: [Effects], so_far: Sales, pool: Sales) -> Bool {
  is_pool_of(so_far, products)
    and have_sales(all, products)
    and every effects in all { is_split_rightly(effects, pool) }
}

spec fn follow_formulas(
  levels: Levels,
  starts: Levels,
  products: [ProductSales],
  so_far: Sales,
  pool: Sales,
) -> Bool {
  levels.price == price_of(products)
    and levels.channel == starts.channel + channel_of(products)
    and levels.volume == starts.volume + attribution.volume_formula(so_far, pool)
}

spec fn match_levels(all: [Effects], so_far: Sales, levels: Levels, starts: Levels) -> Bool {
  sum_of(all, :volume) == in_cents(levels.volume) - in_cents(starts.volume)
    and unexplained(all)
      == so_far.comparison.revenue
        - so_far.base.revenue
        - (sum_in_cents(levels) - sum_in_cents(starts))
}

// Once every product is done, the steps join up and leave nothing unexplained.
proof fn levels_meet(
  products: [ProductSales],
  all: [Effects],
  so_far: Sales,
  levels: Levels,
  starts: Levels,
  pool: Sales,
) {
  spec volume = attribution.volume_formula(pool, pool)

  require is_pool_of(pool, products) and is_pool_of(so_far, products)
  require starts.price == 0 and starts.channel == price_of(products)
  require starts.volume == starts.channel + channel_of(products)
  require starts.mix == starts.volume + volume
  require follow_formulas(levels, starts, products, so_far, pool)
  require match_levels(all, so_far, levels, starts)
  require -2 * max_products <= parts_lost(so_far, starts, levels, pool) <= 2 * max_products

  claim unexplained(all) == 0
  claim if pool.base.units > 0 { is_volume_effect(sum_of(all, :volume), pool, pool) }

  attribution.shifts_cancel_out(so_far, pool)

  // Each level has reached the start of the next.
  prove levels.price == starts.channel
    and levels.channel == starts.volume
    and levels.volume == starts.mix

  // The last is within a fraction of a cent of the pool's change, and so rounds to it.
  prove in_cents(levels.mix) == so_far.comparison.revenue - so_far.base.revenue
  if pool.base.units > 0 {
    amount = (pool.comparison.units - pool.base.units) * pool.base.revenue
    attribution.stays_near(sum_of(all, :volume), volume, amount, pool.base.units)
  }
}
