// What one product adds to each cause of a change in revenue. The *pool* is the sum of the products
// that sold in both periods, and it's what volume and mix are measured against.
import big
import ./division { divide_half_up, half_up, wide_divide_half_up }
import ./formulas {
  Fraction, at_old_prices, is_channel_blamed_fairly, is_channel_effect, is_mix_blamed_fairly,
  is_mix_effect, is_price_blamed_fairly, is_price_effect, is_volume_blamed_fairly, is_volume_effect,
  rise_in_price, rise_in_share,
}
import ./orders { Cents, ProductSales, Sales, Tally }
import ./steps { Effects }

part proofs/attribution

// Rounding each product's effects by themselves would lose cents, and giving those to one cause
// would blame it for nothing. So effects are worked out in *parts* of a cent, and what's rounded is
// the waterfall's level, as each effect is added to it.
pub type Parts = i128
pub const parts_per_cent = 1_000_000

// How far above the base each step has got, with the products so far.
pub data Levels { price: Parts, channel: Parts, volume: Parts, mix: Parts }

// `so_far` adds up the earlier products of the pool.
pub fn continuing_effects(
  product: ProductSales,
  parts: ByChannel,
  edit so_far: Sales,
  edit levels: Levels,
  pool: Sales,
) -> Effects {
  proved require product.all.is_in_both() and pool.is_in_both() and is_by_channel(parts, product)
  claim is_price_effect(result.price, product.all, product.channels)
  claim is_channel_effect(result.channel, product.all, product.channels)
  claim is_volume_effect(result.volume, product.all, pool)
  claim is_mix_effect(result.mix, product.all, pool)

  // Rounding never blames a price, units or a share that didn't move that way.
  claim is_price_blamed_fairly(result.price, product.channels)
  claim is_channel_blamed_fairly(result.channel, product.all, product.channels)
  claim is_volume_blamed_fairly(result.volume, product.all)
  claim is_mix_blamed_fairly(result.mix, product.all, pool)

  // A product leaves at most two parts unexplained, so all of them together can't shift a cent.
  claim -2
    <= parts_per_cent * product.all.change()
      - (sum_of_levels(levels) - sum_of_levels(old levels))
      - (passed_on(so_far, pool) - passed_on(old so_far, pool))
    <= 2

  (sales, channels) = (product.all, product.channels)
  earlier = so_far
  so_far = earlier.plus(sales)
  price = raise(edit levels.price, parts.price)
  channel = raise(edit levels.channel, parts.channel)
  volume = raise(edit levels.volume, volume_effect(so_far, pool) - volume_effect(earlier, pool))
  mix = raise(edit levels.mix, mix_effect(sales, pool))
  proof price_is_near(price, product)
  proof channel_is_near(channel, product)
  proof volume_is_near(volume, sales, earlier, so_far, pool)
  proof mix_is_near(mix, sales, pool)
  proof little_is_lost(product, earlier, so_far, pool)

  Effects { sales, channels, price, channel, volume, mix }
}

// Returns how far that moves the level once it's rounded.
fn raise(edit level: Parts, amount: Parts) -> Cents {
  claim -parts_per_cent < result * parts_per_cent - amount < parts_per_cent

  before = divide_half_up(level, parts_per_cent)
  level += amount
  divide_half_up(level, parts_per_cent) - before
}

pub data ByChannel { price: Parts = 0, channel: Parts = 0 }

// Price is what the comparison units earned, less what they would have at each channel's base
// price. Channel is the latter, less the same at the product's average one. With many channels,
// this is the slowest part of the split, so it's worked out just once for a product.
pub fn by_channel(product: ProductSales) -> ByChannel {
  claim is_by_channel(result, product)

  Sales { base, comparison } = product.all
  if not product.all.is_in_both() { return ByChannel {} }
  at_base_prices = worth_by_channel(product.channels)
  ByChannel {
    price: parts_per_cent * i128(comparison.revenue) - at_base_prices,
    channel: at_base_prices - worth(comparison.units, base),
  }
}

// The change in units, at the pool's average price in the base period.
pub fn volume_effect(sales: Sales, pool: Sales) -> Parts {
  claim result == volume_formula(sales, pool)

  worth(sales.comparison.units - sales.base.units, pool.base)
}

// The units that were won from the other products, at the product's base price less the pool's.
fn mix_effect(sales: Sales, pool: Sales) -> Parts {
  claim result == mix_formula(sales, pool)

  (all_before, all_after) = (i128(pool.base.units), i128(pool.comparison.units))
  won = sales.comparison.units * all_before - sales.base.units * all_after
  worth(won, sales.base, divisor: all_before) - worth(won, pool.base, divisor: all_before)
}

// What `units / divisor` units come to, at the average price of what was `sold`.
fn worth(units: i128, sold: Tally, divisor: i128 = 1) -> Parts {
  wide_divide_half_up(parts_per_cent * units * sold.revenue, sold.units * divisor)
}

// What the comparison units come to at each channel's base price, or its new one if it had none.
// The sum is exact until it's rounded, and its common divisor can outgrow an i128.
fn worth_by_channel(channels: [Sales]) -> Parts {
  claim result == rounded_parts(at_old_prices(channels))

  var whole = 0, amount = big.Integer.from_int(0), divisor = big.Integer.from_int(1)
  for at, sales in channels {
    spec exact = at_old_prices(channels[..at])

    invariant (whole * divisor.value() + amount.value()) * exact.divisor
      == exact.amount * divisor.value()

    (before, after) = (sales.base, sales.comparison)
    if sales.is_in_both() {
      amount =
        amount.mul_int(before.units).add(divisor.mul_int(before.revenue).mul_int(after.units))
      divisor = divisor.mul_int(before.units)
    } else {
      whole += after.revenue
    }
  }

  proof rounds_alike(at_old_prices(channels), whole, amount.value(), divisor.value())

  // A half goes up, as in `divide_half_up`.
  divided = amount.mul_int(2 * parts_per_cent).add(divisor).div_rem_floor(divisor.mul_int(2))
    else panic("the divisor is positive")
  parts_per_cent * i128(whole) + (divided.quotient.to_i128() else panic("the worth overflows"))
}
