// README.md's formulas for price, channel, volume and mix, as the claims use them. Each is
// multiplied through by its divisors, so nothing here is rounded. Like ledger.stet, this calls none
// of the code.
import ./orders { Sales }

pub spec data Fraction { amount: Int, divisor: Int }

// Old price * new units, added up over a product's channels. Where a channel has no old price its
// new one stands in, which gives its new revenue.
pub spec fn at_old_prices(channels: [Sales]) -> Fraction {
  claim result.divisor > 0

  if channels.is_empty() { return Fraction { amount: 0, divisor: 1 } }
  Sales { base, comparison } = channels[channels.size - 1]
  Fraction { amount, divisor } = at_old_prices(channels[..channels.size - 1])
  if base.units == 0 {
    return Fraction { amount: amount + divisor * comparison.revenue, divisor }
  }

  Fraction {
    amount: amount * base.units + divisor * base.revenue * comparison.units,
    divisor: divisor * base.units,
  }
}

// Price is (new price - old price) * new units, added up over the channels, to less than a cent.
// The new prices times the new units come to the new revenue.
pub spec fn is_price_effect(cents: Int, sales: Sales, channels: [Sales]) -> Bool {
  opaque

  Fraction { amount, divisor } = at_old_prices(channels)
  error = cents * divisor - (sales.comparison.revenue * divisor - amount)
  -divisor < error < divisor
}

// Channel is (old price - the old price over all channels) * new units, added up over the channels,
// to less than a cent.
pub spec fn is_channel_effect(cents: Int, sales: Sales, channels: [Sales]) -> Bool {
  opaque

  (before, after, worth) = (sales.base, sales.comparison, at_old_prices(channels))
  divisor = worth.divisor * before.units
  error =
    cents * divisor - (worth.amount * before.units - after.units * before.revenue * worth.divisor)
  -divisor < error < divisor
}

// Volume is (new units - old units) * the pool's old price, to less than a cent.
pub spec fn is_volume_effect(cents: Int, sales: Sales, pool: Sales) -> Bool {
  opaque

  error = cents * pool.base.units - (sales.comparison.units - sales.base.units) * pool.base.revenue
  -pool.base.units < error < pool.base.units
}

// Mix is (new share of units - old share) * the pool's new units * (old price - the pool's old
// price), to less than a cent.
pub spec fn is_mix_effect(cents: Int, sales: Sales, pool: Sales) -> Bool {
  opaque

  // Over the pool's old units, this is the first two factors.
  units_won = sales.comparison.units * pool.base.units - sales.base.units * pool.comparison.units

  // Over the product's old units and the pool's, this is the third.
  premium = sales.base.revenue * pool.base.units - pool.base.revenue * sales.base.units
  divisor = sales.base.units * pool.base.units * pool.base.units
  error = cents * divisor - units_won * premium
  -divisor < error < divisor
}

// The rest are the harms, whatever the formulas are. A gain or a loss is put down to a product's
// price only if that moved that way in some channel.
pub spec fn is_price_blamed_fairly(price: Int, channels: [Sales]) -> Bool {
  opaque

  (price <= 0 or channels.any(it => rise_in_price(it) > 0))
    and (price >= 0 or channels.any(it => rise_in_price(it) < 0))
}

pub spec fn rise_in_price(sales: Sales) -> Int {
  sales.comparison.revenue * sales.base.units - sales.base.revenue * sales.comparison.units
}

// Nothing is put down to a shift between channels if each kept its share of the product's units.
pub spec fn is_channel_blamed_fairly(channel: Int, sales: Sales, channels: [Sales]) -> Bool {
  opaque

  channel == 0 or channels.any(it => rise_in_share(it, sales) != 0)
}

pub spec fn rise_in_share(sales: Sales, whole: Sales) -> Int {
  sales.comparison.units * whole.base.units - sales.base.units * whole.comparison.units
}

// A gain or a loss is put down to a product's units only if they moved that way.
pub spec fn is_volume_blamed_fairly(volume: Int, sales: Sales) -> Bool {
  opaque

  (before, after) = (sales.base, sales.comparison)
  (volume <= 0 or after.units > before.units) and (volume >= 0 or after.units < before.units)
}

// A gain is put down to a product's mix only if it's dear and won share, or cheap and
// lost it. A loss needs the reverse.
pub spec fn is_mix_blamed_fairly(mix: Int, sales: Sales, pool: Sales) -> Bool {
  opaque

  share_rise = sales.comparison.units * pool.base.units - sales.base.units * pool.comparison.units
  premium = sales.base.revenue * pool.base.units - pool.base.revenue * sales.base.units
  (mix <= 0 or share_rise * premium > 0) and (mix >= 0 or share_rise * premium < 0)
}
