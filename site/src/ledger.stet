// What the order lines say, read the slow and obvious way. The claims hold the code to this, so it
// must call none of the code's functions: a slip in one would then be on both sides.
import ./orders { Book, Filter, OrderLine, Question, Sales }
import ./periods { Period }

// A line is left out if some list has choices, and the line's own isn't among them.
pub spec fn is_left_out(line: OrderLine, filter: Filter) -> Bool {
  (filter.regions.size > 0 and not filter.regions.has(line.region))
    or (filter.channels.size > 0 and not filter.channels.has(line.channel))
    or (filter.categories.size > 0 and not filter.categories.has(line.category))
}

pub spec fn is_counted(line: OrderLine, period: Period, filter: Filter) -> Bool {
  not (line.day < period.first or line.day > period.last or is_left_out(line, filter))
}

pub spec fn revenue_in(lines: [OrderLine], period: Period, filter: Filter) -> Int {
  lines.sum(line => if is_counted(line, period, filter) { line.revenue } else { 0 })
}

pub spec fn units_of(product: Int, lines: [OrderLine], period: Period, filter: Filter) -> Int {
  lines.sum(line => if line.product == product and is_counted(line, period, filter) {
    line.units
  } else {
    0
  })
}

pub spec fn revenue_of(product: Int, lines: [OrderLine], period: Period, filter: Filter) -> Int {
  lines.sum(line => if line.product == product and is_counted(line, period, filter) {
    line.revenue
  } else {
    0
  })
}

// These are the units and revenue of this product's own lines, in each period.
pub spec fn are_sales_of(
  product: Int,
  sales: Sales,
  lines: [OrderLine],
  question: Question,
) -> Bool {
  Question { base, comparison, filter } = question
  sales.base.units == units_of(product, lines, base, filter)
    and sales.base.revenue == revenue_of(product, lines, base, filter)
    and sales.comparison.units == units_of(product, lines, comparison, filter)
    and sales.comparison.revenue == revenue_of(product, lines, comparison, filter)
}

pub spec fn is_sold_in_both(product: Int, lines: [OrderLine], question: Question) -> Bool {
  units_of(product, lines, question.base, question.filter) != 0
    and units_of(product, lines, question.comparison, question.filter) != 0
}

// These are the units and revenue of all the products that sold in both periods.
pub spec fn is_pool(pool: Sales, book: Book, question: Question) -> Bool {
  opaque

  Question { base, comparison, filter } = question
  lines = book.lines
  pooled =
    range_list(0, book.catalog.products.size).filter(it => is_sold_in_both(it, lines, question))
  pool.base.units == pooled.sum(it => units_of(it, lines, base, filter))
    and pool.base.revenue == pooled.sum(it => revenue_of(it, lines, base, filter))
    and pool.comparison.units == pooled.sum(it => units_of(it, lines, comparison, filter))
    and pool.comparison.revenue == pooled.sum(it => revenue_of(it, lines, comparison, filter))
}

spec data Sold { units: Int, revenue: Int }

// What one channel sold of a product.
spec fn sold_in(
  channel: Int,
  product: Int,
  lines: [OrderLine],
  period: Period,
  filter: Filter,
) -> Sold {
  Sold {
    units: lines.sum(line => if is_of(channel, product, line) and is_counted(line, period, filter) {
      line.units
    } else {
      0
    }),
    revenue: lines.sum(
      line => if is_of(channel, product, line) and is_counted(line, period, filter) {
        line.revenue
      } else {
        0
      }
    ),
  }
}

spec fn is_of(channel: Int, product: Int, line: OrderLine) -> Bool {
  line.channel == channel and line.product == product
}

// These are the product's sales in each channel, in the catalog's order.
pub spec fn are_channel_sales_of(
  product: Int,
  channels: [Sales],
  lines: [OrderLine],
  question: Question,
) -> Bool {
  every channel in 0..channels.size {
    Sales { base, comparison } = channels[channel]
    before = sold_in(channel, product, lines, question.base, question.filter)
    after = sold_in(channel, product, lines, question.comparison, question.filter)
    base.units == before.units
      and base.revenue == before.revenue
      and comparison.units == after.units
      and comparison.revenue == after.revenue
  }
}

// This has the sign of the change in a product's price in one channel. It's zero unless the channel
// sold the product in both periods.
pub spec fn price_rise(product: Int, channel: Int, lines: [OrderLine], question: Question) -> Int {
  before = sold_in(channel, product, lines, question.base, question.filter)
  after = sold_in(channel, product, lines, question.comparison, question.filter)
  after.revenue * before.units - before.revenue * after.units
}
