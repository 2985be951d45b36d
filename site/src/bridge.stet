// The bridge from the base period's revenue to the comparison period's: six causes, each of which
// is a sum over the products. No cause is a remainder that's there to make the others add up.
import ./attribution { ByChannel, Levels, parts_per_cent }
import ./catalog { Product, max_products }
import ./division { half_up }
import ./formulas {
  is_channel_blamed_fairly, is_channel_effect, is_mix_blamed_fairly, is_mix_effect,
  is_price_blamed_fairly, is_price_effect, is_volume_blamed_fairly, is_volume_effect,
}
import ./ledger {
  are_channel_sales_of, are_sales_of, is_pool, is_sold_in_both, price_rise, revenue_in, revenue_of,
  units_of,
}
import ./orders { Book, Cents, OrderLine, ProductSales, Question, Sales }
import ./steps { Effects, Step }

part proofs/bridge

// `effects` is in the catalog's order. `pool` adds up the products that sold in both periods.
pub type Bridge {
  pub readonly effects: List<Effects>,
  pub readonly total: Effects,
  pub readonly pool: Sales,
}
  claim every step: Step { @total.amount(step) == sum_of(@effects, step) }
  // This holds of any Bridge, however a later change makes or alters one.
  claim unexplained(@effects) == 0

pub fn Bridge.new(book: Book, question: Question) -> Bridge {
  spec lines = book.lines
  spec product_count = book.catalog.products.size
  spec channel_count = book.catalog.channels.size
  spec base = question.base
  spec comparison = question.comparison
  spec filter = question.filter

  // The totals are those of the order lines, and the causes add up to their difference.
  claim result.amount(:base) == revenue_in(lines, base, filter)
  claim result.amount(:comparison) == revenue_in(lines, comparison, filter)
  claim result.amount(:price)
      + result.amount(:channel)
      + result.amount(:volume)
      + result.amount(:mix)
      + result.amount(:added)
      + result.amount(:dropped)
    == revenue_in(lines, comparison, filter) - revenue_in(lines, base, filter)

  // Each product has the units and revenue of its own order lines. From here on, the claims read
  // amounts by the step's name, as the page does, so that two names can't be swapped.
  claim result.effects.size == product_count
  claim every product in 0..product_count {
    effects = result.of(product)
    are_sales_of(product, effects.sales, lines, question)
      and effects.channels.size == channel_count
      and are_channel_sales_of(product, effects.channels, lines, question)
      and effects.amount(:base) == revenue_of(product, lines, base, filter)
      and effects.amount(:comparison) == revenue_of(product, lines, comparison, filter)
  }

  // A product that's missing from either period has no price, channel, volume or mix effect, and
  // all of its revenue is added or dropped. One that's in both is neither added nor dropped.
  claim every product in 0..product_count {
    effects = result.of(product)
    if not is_sold_in_both(product, lines, question) {
      effects.amount(:price) == 0
        and effects.amount(:channel) == 0
        and effects.amount(:volume) == 0
        and effects.amount(:mix) == 0
        and effects.amount(:added) == revenue_of(product, lines, comparison, filter)
        and effects.amount(:dropped) == -revenue_of(product, lines, base, filter)
    } else {
      effects.amount(:added) == 0 and effects.amount(:dropped) == 0
    }
  }

  // The pool is the sum of the products that sold in both, and each of them follows the formulas.
  claim is_pool(result.pool, book, question)
  claim every product in 0..product_count {
    effects = result.of(product)
    if is_sold_in_both(product, lines, question) {
      is_price_effect(effects.amount(:price), effects.sales, effects.channels)
        and is_channel_effect(effects.amount(:channel), effects.sales, effects.channels)
        and is_volume_effect(effects.amount(:volume), effects.sales, result.pool)
        and is_mix_effect(effects.amount(:mix), effects.sales, result.pool)
    }
  }

  // The products' rounding doesn't pile up in the volume step.
  claim if result.pool.base.units > 0 {
    is_volume_effect(result.amount(:volume), result.pool, result.pool)
  }

  // Not even a cent is put down to units or a share that didn't move that way.
  claim every product in 0..product_count {
    effects = result.of(product)
    is_channel_blamed_fairly(effects.amount(:channel), effects.sales, effects.channels)
      and is_volume_blamed_fairly(effects.amount(:volume), effects.sales)
      and is_mix_blamed_fairly(effects.amount(:mix), effects.sales, result.pool)
  }

  // A product gains from price only if its price rose in some channel, and loses only if it fell.
  claim every product in 0..product_count {
    price = result.of(product).amount(:price)
    (price <= 0
        or any channel in 0..channel_count { price_rise(product, channel, lines, question) > 0 })
      and (price >= 0
        or any channel in 0..channel_count { price_rise(product, channel, lines, question) < 0 })
  } by {
    price_moved(product, result.of(product), lines, question)
  }

  products = orders.sales_by_product(book, question)
  pool = pool_of(products)
  prove is_pool(pool, book, question) by { pools_agree(products, products.size, lines, question) }
  effects = split(products, pool)
  prove sum_of(effects, :base) == products.sum(it => it.all.base.revenue)
  prove sum_of(effects, :comparison) == products.sum(it => it.all.comparison.revenue)
  Bridge { total: add_up(effects), effects, pool }
}

pub fn Bridge.of(self, product: Product) -> Effects { @effects[product] }

pub fn Bridge.amount(self, step: Step) -> Cents {
  claim result == @effects.sum(it => it.amount(step))

  @total.amount(step)
}

pub fn Bridge.change(self) -> Cents {
  claim result == @amount(:comparison) - @amount(:base)

  @total.sales.change()
}

fn add_up(all: [Effects]) -> Effects {
  claim every step: Step { result.amount(step) == sum_of(all, step) }

  var total = Effects { sales: Sales {} }
  for effects in all {
    total.sales = total.sales.plus(effects.sales)
    total.price += effects.price
    total.channel += effects.channel
    total.volume += effects.volume
    total.mix += effects.mix
    total.added += effects.added
    total.dropped += effects.dropped
  }

  total
}

fn pool_of(products: [ProductSales]) -> Sales {
  claim is_pool_of(result, products)

  var pool = Sales {}
  for product in products {
    if product.all.is_in_both() { pool = pool.plus(product.all) }
  }

  pool
}

// Gives each product's effects, in the catalog's order.
fn split(products: [ProductSales], pool: Sales) -> List<Effects> {
  proved require is_pool_of(pool, products) and products.size <= max_products
  claim have_sales(result, products)
  claim every effects in result { is_split_rightly(effects, pool) }
  claim unexplained(result) == 0
  claim if pool.base.units > 0 { is_volume_effect(sum_of(result, :volume), pool, pool) }

  parts = products.map(it => attribution.by_channel(it))
  starts = starting_levels(parts, pool)
  prove starts.channel == price_of(products)
  prove starts.volume == starts.channel + channel_of(products)

  var all = List<Effects>(), so_far = Sales {}, levels = copy starts
  for at, product in products {
    // The earlier products have their effects, and `so_far` adds up those that are in the pool.
    invariant are_done(products[..at], all, so_far, pool)

    // Each level has risen by their formulas, so it will end where the next step starts.
    invariant follow_formulas(levels, starts, products[..at], so_far, pool)

    // Their effects come to the rise in the rounded levels, so no cent goes astray.
    invariant match_levels(all, so_far, levels, starts)

    // Each of them lost two parts at most, which is too little to shift a cent.
    invariant -2 * at <= parts_lost(so_far, starts, levels, pool) <= 2 * at

    if product.all.is_in_both() {
      spec before = unexplained(all) + sum_in_cents(levels)
      all.push(attribution.continuing_effects(product, parts[at], edit so_far, edit levels, pool))

      // The product's effects are what it added to the rounded levels.
      prove unexplained(all) + sum_in_cents(levels) == before + product.all.change()
    } else {
      all.push(added_or_dropped(product))
    }
  }

  proof levels_meet(products, all, so_far, levels, starts, pool)
  all
}

// Each step starts at the level where the one before it will end.
fn starting_levels(parts: [ByChannel], pool: Sales) -> Levels {
  (price, channel) = (parts.sum(it => it.price), parts.sum(it => it.channel))
  volume = if pool.base.units > 0 { attribution.volume_effect(pool, pool) } else { 0 }
  Levels { price: 0, channel: price, volume: price + channel, mix: price + channel + volume }
}

fn added_or_dropped(product: ProductSales) -> Effects {
  (sales, channels) = (product.all, product.channels)
  Effects { sales, channels, added: sales.comparison.revenue, dropped: -sales.base.revenue }
}

spec fn sum_of(all: [Effects], step: Step) -> Int { all.sum(it => it.amount(step)) }

spec fn unexplained(all: [Effects]) -> Int {
  sum_of(all, :comparison)
    - sum_of(all, :base)
    - sum_of(all, :price)
    - sum_of(all, :channel)
    - sum_of(all, :volume)
    - sum_of(all, :mix)
    - sum_of(all, :added)
    - sum_of(all, :dropped)
}
