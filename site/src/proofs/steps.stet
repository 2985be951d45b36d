part of steps

// Unrounded, a product's mix is exactly the formula's. Its three roundings add half a cent each.
proof fn mix_is_near(mix: Int, sales: Sales, earlier: Sales, later: Sales, pool: Sales) {
  require sales.is_in_both() and pool.is_in_both()
  require later.base.units == earlier.base.units + sales.base.units
  require later.base.revenue == earlier.base.revenue + sales.base.revenue
  require later.comparison.units == earlier.comparison.units + sales.comparison.units

  spec at_base_price = rounded(sales.comparison.units * sales.base.revenue, sales.base.units)
  spec worth = worth_formula(later, pool) - worth_formula(earlier, pool)

  require mix == at_base_price - worth

  claim is_mix_effect(mix, sales, pool)

  (units, scale) = (sales.base.units, pool.base.units * pool.base.units)
  price_error = at_base_price * units - sales.comparison.units * sales.base.revenue
  worth_error = worth * scale - scaled_worth(sales, pool)

  // The products that came earlier cancel out of the running total.
  prove scaled_worth(later, pool) == scaled_worth(earlier, pool) + scaled_worth(sales, pool)

  // That leaves only its two roundings, which come to less than a cent.
  prove -scale < worth_error < scale
  errors_add_up(price_error, units, worth_error, scale)
}

// Half a cent and less than one more make less than a cent and a half.
proof fn errors_add_up(first: Int, first_divisor: Int, second: Int, second_divisor: Int) {
  require first_divisor > 0 and -first_divisor <= 2 * first <= first_divisor
  require -second_divisor < second < second_divisor

  spec divisor = first_divisor * second_divisor
  claim -3 * divisor < 2 * (first * second_divisor - second * first_divisor) < 3 * divisor
}
