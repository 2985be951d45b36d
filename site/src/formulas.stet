// README.md's formulas for price, volume and mix, as the claims use them. Each is multiplied
// through by its divisors, so nothing here is rounded. Like ledger.stet, this calls none of the
// code.
import ./orders { Sales }

// Price is (new price - old price) * new units, to less than a cent.
pub spec fn is_price_effect(cents: Int, sales: Sales) -> Bool {
  opaque

  (before, after) = (sales.base, sales.comparison)
  error = cents * before.units - (after.revenue * before.units - before.revenue * after.units)
  -before.units < error < before.units
}

// Volume is (new units - old units) * the pool's old price, to less than a cent.
pub spec fn is_volume_effect(cents: Int, sales: Sales, pool: Sales) -> Bool {
  opaque

  error = cents * pool.base.units - (sales.comparison.units - sales.base.units) * pool.base.revenue
  -pool.base.units < error < pool.base.units
}

// Mix is (new share of units - old share) * the pool's new units * (old price - the pool's old
// price), to less than a cent.
pub spec fn is_mix_effect(cents: Int, sales: Sales, pool: Sales) -> Bool {
  opaque

  // Over the pool's old units, this is the first two factors.
  units_won = sales.comparison.units * pool.base.units - sales.base.units * pool.comparison.units

  // Over the product's old units and the pool's, this is the third.
  premium = sales.base.revenue * pool.base.units - pool.base.revenue * sales.base.units
  divisor = sales.base.units * pool.base.units * pool.base.units
  error = cents * divisor - units_won * premium
  -divisor < error < divisor
}

// This is the harm, whatever the formulas are: a gain or a loss is put down to a product's price,
// or to its units, only if they moved that way.
pub spec fn is_blamed_fairly(price: Int, volume: Int, sales: Sales) -> Bool {
  opaque

  (before, after) = (sales.base, sales.comparison)
  price_rise = after.revenue * before.units - before.revenue * after.units
  (price <= 0 or price_rise > 0)
    and (price >= 0 or price_rise < 0)
    and (volume <= 0 or after.units > before.units)
    and (volume >= 0 or after.units < before.units)
}

// Likewise, a gain is put down to a product's mix only if it's dear and won share, or cheap and
// lost it. A loss needs the reverse.
pub spec fn is_mix_blamed_fairly(mix: Int, sales: Sales, pool: Sales) -> Bool {
  opaque

  share_rise = sales.comparison.units * pool.base.units - sales.base.units * pool.comparison.units
  premium = sales.base.revenue * pool.base.units - pool.base.revenue * sales.base.units
  (mix <= 0 or share_rise * premium > 0) and (mix >= 0 or share_rise * premium < 0)
}
