// What one product adds to each cause of a change in revenue. The *pool* is the sum of the products
// that sold in both periods, and it's what volume and mix are measured against.
import ./formulas { is_blamed_fairly, is_mix_blamed_fairly, is_mix_effect, is_price_effect, is_volume_effect }
import ./orders { Cents, Sales }

part proofs/steps

// The waterfall's steps, from left to right.
pub table Step | label: Str   | is_total: Bool {
  base         | "Base"       | true
  price        | "Price"      | false
  volume       | "Volume"     | false
  mix          | "Mix"        | false
  added        | "Added"      | false
  dropped      | "Dropped"    | false
  comparison   | "Comparison" | true
}

pub const causes: List<Step> = Step.all.filter(step => not step.is_total)

// One product's part in each cause.
pub data Effects {
  sales: Sales,
  price: Cents = 0,
  volume: Cents = 0,
  mix: Cents = 0,
  added: Cents = 0,
  dropped: Cents = 0,
}

pub fn Effects.amount(self, step: Step) -> Cents {
  match step {
    :base => @sales.base.revenue
    :price => @price
    :volume => @volume
    :mix => @mix
    :added => @added
    :dropped => @dropped
    :comparison => @sales.comparison.revenue
  }
}

// Rounding each product's volume and mix by itself would lose cents. So it's the running total that
// is rounded, and a product gets what it adds to `so_far`.
pub fn continuing_effects(sales: Sales, edit so_far: Sales, pool: Sales) -> Effects {
  proved require sales.is_in_both() and pool.is_in_both()
  claim is_price_effect(result.price, sales)
  claim is_volume_effect(result.volume, sales, pool)
  claim is_mix_effect(result.mix, sales, pool)

  // Rounding never blames a price, units or a share that didn't move that way.
  claim is_blamed_fairly(result.price, result.volume, sales)
  claim is_mix_blamed_fairly(result.mix, sales, pool)

  // This is what makes the products' effects add up to the change in revenue.
  claim sales.change() - result.price - result.volume - result.mix
    == passed_on(so_far, pool) - passed_on(old so_far, pool)
  claim result.volume == volume_formula(so_far, pool) - volume_formula(old so_far, pool)

  earlier = so_far
  so_far = earlier.plus(sales)
  at_base_price = nearest(i128(sales.comparison.units) * sales.base.revenue, sales.base.units)
  mix = at_base_price - (worth_without_mix(so_far, pool) - worth_without_mix(earlier, pool))
  proof mix_is_near(mix, sales, earlier, so_far, pool)

  Effects {
    sales,
    price: sales.comparison.revenue - at_base_price,
    volume: volume_effect(so_far, pool) - volume_effect(earlier, pool),
    mix,
  }
}

// The change in units, at the pool's average price in the base period.
fn volume_effect(sales: Sales, pool: Sales) -> Cents {
  claim result == volume_formula(sales, pool)

  nearest(i128(sales.comparison.units - sales.base.units) * pool.base.revenue, pool.base.units)
}

// What the comparison units would be worth if a shift between products made no difference. That's
// the base revenue, grown as the pool's units grew, plus the units that were won from the other
// products, at the pool's average price. Both terms are scaled up, so that there's one division.
fn worth_without_mix(sales: Sales, pool: Sales) -> Cents {
  claim result == worth_formula(sales, pool)

  (all_before, all_after) = (i128(pool.base.units), i128(pool.comparison.units))
  grown = sales.base.revenue * all_after * all_before
  won = (sales.comparison.units * all_before - sales.base.units * all_after) * pool.base.revenue
  nearest(grown + won, all_before * all_before)
}

// Divides, and rounds to the nearest whole number. A half goes up.
pub fn nearest(amount: i128, divisor: i128) -> Int {
  require divisor > 0
  claim result == rounded(amount, divisor)

  Int((2 * amount + divisor).floor_div(2 * divisor))
}

// The rest is for the proofs, which need those three again in numbers that can't overflow.

spec fn rounded(amount: Int, divisor: Int) -> Int {
  opaque

  claim if divisor > 0 { -divisor < 2 * (result * divisor - amount) <= divisor }

  if divisor > 0 { (2 * amount + divisor).floor_div(2 * divisor) } else { 0 }
}

pub spec fn volume_formula(sales: Sales, pool: Sales) -> Int {
  rounded((sales.comparison.units - sales.base.units) * pool.base.revenue, pool.base.units)
}

spec fn worth_formula(sales: Sales, pool: Sales) -> Int {
  rounded(scaled_worth(sales, pool), pool.base.units * pool.base.units)
}

spec fn scaled_worth(sales: Sales, pool: Sales) -> Int {
  (all_before, all_after) = (pool.base.units, pool.comparison.units)
  grown = sales.base.revenue * all_after * all_before
  won = (sales.comparison.units * all_before - sales.base.units * all_after) * pool.base.revenue
  grown + won
}

// How much of a group's change in revenue is credited to the rest of the pool.
pub spec fn passed_on(group: Sales, pool: Sales) -> Int {
  opaque

  worth_formula(group, pool) - group.base.revenue - volume_formula(group, pool)
}

// What one product wins, another loses, so the whole pool passes nothing on.
pub proof fn shifts_cancel_out(all: Sales, pool: Sales) {
  require all.base == pool.base and all.comparison.units == pool.comparison.units
  claim passed_on(all, pool) == 0

  units = pool.base.units
  if units > 0 {
    exact = pool.comparison.units * pool.base.revenue
    worth = worth_formula(all, pool)

    // The whole pool wins no units, which leaves just its new units at its old average price.
    prove worth == rounded(exact * units, units * units)
  }
}
