// README.md's formulas for price and volume, as the claims use them. Each is a fraction of whole
// numbers, so nothing here is rounded. Like ledger.stet, this calls none of the code.
import ./orders { Sales }

// Price is (new price - old price) * new units, to the nearest cent.
pub spec fn is_price_effect(cents: Int, sales: Sales) -> Bool {
  opaque

  (before, after) = (sales.base, sales.comparison)
  error = cents * before.units - (after.revenue * before.units - before.revenue * after.units)
  -before.units <= 2 * error <= before.units
}

// Volume is (new units - old units) * the pool's old price, to less than a cent.
pub spec fn is_volume_effect(cents: Int, sales: Sales, pool: Sales) -> Bool {
  opaque

  error = cents * pool.base.units - (sales.comparison.units - sales.base.units) * pool.base.revenue
  -pool.base.units < error < pool.base.units
}
