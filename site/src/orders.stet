// Order lines, and what each product sold in the two periods that a question asks about.
import ./catalog { Category, Channel, Product, Region }
import ./ledger { are_channel_sales_of, are_sales_of, revenue_in }
import ./periods { Day, Period }

pub type Cents = Int
pub type Units = Int where it >= 1
pub type Paid = Int where it >= 0

// The revenue is what was paid for all the units, in cents. It needn't divide evenly by them.
pub data OrderLine {
  day: Day,
  region: Region,
  channel: Channel,
  product: Product,
  units: Units,
  revenue: Paid,
}

// An empty list lets everything through.
pub data Filter {
  regions: List<Region> = [],
  channels: List<Channel> = [],
  categories: List<Category> = [],
}

pub fn Filter.admits(self, line: OrderLine) -> Bool {
  (@regions.is_empty() or @regions.has(line.region))
    and (@channels.is_empty() or @channels.has(line.channel))
    and (@categories.is_empty() or @categories.has(line.product.category))
}

// Why did the revenue that passes this filter change from one period to the other?
pub data Question { base: Period, comparison: Period, filter: Filter = Filter {} }

pub table Side | label: Str {
  base         | "Base"
  comparison   | "Comparison"
}

pub fn Question.period(self, side: Side) -> Period {
  if side == :base { @base } else { @comparison }
}

pub fn Question.with_period(self, side: Side, period: Period) -> Question {
  if side == :base {
    Question { ..self, base: period }
  } else {
    Question { ..self, comparison: period }
  }
}

pub data Tally { units: Int = 0, revenue: Cents = 0 }
  where units >= 0 and revenue >= 0 and (units > 0 or revenue == 0)

pub fn Tally.plus(self, other: Tally) -> Tally {
  Tally { units: @units + other.units, revenue: @revenue + other.revenue }
}

// What a product, or a group of them, sold in each period.
pub data Sales { base: Tally = Tally {}, comparison: Tally = Tally {} }

pub fn Sales.plus(self, other: Sales) -> Sales {
  Sales { base: @base.plus(other.base), comparison: @comparison.plus(other.comparison) }
}

pub fn Sales.change(self) -> Cents { @comparison.revenue - @base.revenue }

pub fn Sales.is_in_both(self) -> Bool { @base.units > 0 and @comparison.units > 0 }

// What a product sold in all, and in each channel, in the catalog's order.
pub type ProductSales { pub readonly all: Sales, pub readonly channels: [Sales; Channel.all.size] }
  claim @all.base.revenue == @channels.sum(it => it.base.revenue)
  claim @all.comparison.revenue == @channels.sum(it => it.comparison.revenue)

fn ProductSales.new() -> ProductSales {
  ProductSales { all: Sales {}, channels: [Sales {}; Channel.all.size] }
}

fn ProductSales.plus(self, channel: Channel, sold: Sales) -> ProductSales {
  var channels = @channels
  channels[Int(channel)] = channels[Int(channel)].plus(sold)
  ProductSales { all: @all.plus(sold), channels }
}

// The periods may overlap, and a line on a day that they share counts in both.
fn sales_of(line: OrderLine, question: Question) -> Sales {
  sold = Tally { units: line.units, revenue: line.revenue }
  Sales {
    base: if question.base.has(line.day) { sold } else { Tally {} },
    comparison: if question.comparison.has(line.day) { sold } else { Tally {} },
  }
}

// Returns every product's sales, in the catalog's order.
pub fn sales_by_product(lines: [OrderLine], question: Question) -> List<ProductSales> {
  claim adds_up(result, lines, question)
  claim every product: Product {
    are_channel_sales_of(product, result[Int(product)].channels, lines, question)
  }

  var sales = List.filled(Product.all.size, ProductSales())
  for at, line in lines {
    invariant adds_up(sales, lines[..at], question)
    invariant every product: Product {
      are_channel_sales_of(product, sales[Int(product)].channels, lines[..at], question)
    }

    is_in_either = question.base.has(line.day) or question.comparison.has(line.day)
    if is_in_either and question.filter.admits(line) {
      sales[Int(line.product)] =
        sales[Int(line.product)].plus(line.channel, sales_of(line, question))
    }
  }

  sales
}

spec fn adds_up(sales: [ProductSales], lines: [OrderLine], question: Question) -> Bool {
  Question { base, comparison, filter } = question
  sales.size == Product.all.size
    and sales.sum(it => it.all.base.revenue) == revenue_in(lines, base, filter)
    and sales.sum(it => it.all.comparison.revenue) == revenue_in(lines, comparison, filter)
    and every product: Product {
      are_sales_of(product, sales[Int(product)].all, lines, question)
    }
}
