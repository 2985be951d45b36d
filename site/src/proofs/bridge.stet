part of bridge

// Adding up the products' sales gives the pool that the order lines do, by induction on `count`.
proof fn pools_agree(products: [ProductSales], count: Int, lines: [OrderLine], question: Question) {
  require 0 <= count <= products.size
  require every product in 0..products.size {
    are_sales_of(product, products[product].all, lines, question)
  }

  spec base = question.base
  spec comparison = question.comparison
  spec filter = question.filter
  spec done = products[..count]
  spec pooled = range_list(0, count).filter(it => is_sold_in_both(it, lines, question))
  claim done.sum(it => if it.all.is_in_both() { it.all.base.units } else { 0 })
    == pooled.sum(it => units_of(it, lines, base, filter))
  claim done.sum(it => if it.all.is_in_both() { it.all.base.revenue } else { 0 })
    == pooled.sum(it => revenue_of(it, lines, base, filter))
  claim done.sum(it => if it.all.is_in_both() { it.all.comparison.units } else { 0 })
    == pooled.sum(it => units_of(it, lines, comparison, filter))
  claim done.sum(it => if it.all.is_in_both() { it.all.comparison.revenue } else { 0 })
    == pooled.sum(it => revenue_of(it, lines, comparison, filter))

  if count > 0 {
    pools_agree(products, count - 1, lines, question)
    prove are_sales_of(count - 1, products[count - 1].all, lines, question)
  }
}

// A price that moved in a product's sales moved in its order lines.
proof fn price_moved(product: Product, effects: Effects, lines: [OrderLine], question: Question) {
  require are_channel_sales_of(product, effects.channels, lines, question)
  require effects.price == 0 or is_price_blamed_fairly(effects.price, effects.channels)
  claim effects.price <= 0
    or any channel in 0..effects.channels.size { price_rise(product, channel, lines, question) > 0 }
  claim effects.price >= 0
    or any channel in 0..effects.channels.size { price_rise(product, channel, lines, question) < 0 }
}
