// Order lines, and what each product sold in the two periods that a question asks about.
import ./catalog { Catalog, Category, Channel, Product, Region }
import ./ledger { are_channel_sales_of, are_sales_of, revenue_in }
import ./periods { Day, Period }

pub type Cents = Int
pub type Units = Int where it >= 1
pub type Paid = Int where it >= 0

// The revenue is what was paid for all the units, in cents. It needn't divide evenly by them.
pub data OrderLine {
  day: Day,
  region: Region,
  channel: Channel,
  category: Category,
  product: Product,
  units: Units,
  revenue: Paid,
}

// Where orders came from. origin.stet has all that the page does differently for the two.
pub type Origin = sample | file(name: Text)

// All the orders that the page explains at one time.
pub data Book { origin: Origin, catalog: Catalog, timeline: Period, lines: List<OrderLine> }
  where lines.all(line => timeline.has(line.day) and is_listed(line, catalog))

// A product has one category throughout.
fn is_listed(line: OrderLine, catalog: Catalog) -> Bool {
  line.region < catalog.regions.size
    and line.channel < catalog.channels.size
    and line.category < catalog.categories.size
    and line.product < catalog.products.size
    and line.category == catalog.products[line.product].category
}

// An empty list lets everything through.
pub data Filter {
  regions: List<Region> = [],
  channels: List<Channel> = [],
  categories: List<Category> = [],
}

pub fn Filter.admits(self, line: OrderLine) -> Bool {
  (@regions.is_empty() or @regions.has(line.region))
    and (@channels.is_empty() or @channels.has(line.channel))
    and (@categories.is_empty() or @categories.has(line.category))
}

// Why did the revenue that passes this filter change from one period to the other?
pub data Question { base: Period, comparison: Period, filter: Filter = Filter {} }

pub table Side | label: Str {
  base         | "Base"
  comparison   | "Comparison"
}

pub fn Question.period(self, side: Side) -> Period {
  if side == :base { @base } else { @comparison }
}

pub fn Question.with_period(self, side: Side, period: Period) -> Question {
  if side == :base {
    Question { ..self, base: period }
  } else {
    Question { ..self, comparison: period }
  }
}

pub data Tally { units: Int = 0, revenue: Cents = 0 }
  where units >= 0 and revenue >= 0 and (units > 0 or revenue == 0)

pub fn Tally.plus(self, other: Tally) -> Tally {
  Tally { units: @units + other.units, revenue: @revenue + other.revenue }
}

// What a product, or a group of them, sold in each period.
pub data Sales { base: Tally = Tally {}, comparison: Tally = Tally {} }

pub fn Sales.plus(self, other: Sales) -> Sales {
  Sales { base: @base.plus(other.base), comparison: @comparison.plus(other.comparison) }
}

pub fn Sales.change(self) -> Cents { @comparison.revenue - @base.revenue }

pub fn Sales.is_in_both(self) -> Bool { @base.units > 0 and @comparison.units > 0 }

// What a product sold in all, and in each channel, in the catalog's order.
pub type ProductSales { pub readonly all: Sales, pub readonly channels: List<Sales> }
  claim @all.base.revenue == @channels.sum(it => it.base.revenue)
  claim @all.comparison.revenue == @channels.sum(it => it.comparison.revenue)

fn ProductSales.new(channel_count: Size) -> ProductSales {
  ProductSales { all: Sales {}, channels: List.filled(channel_count, Sales {}) }
}

fn ProductSales.add(edit self, channel: Channel, sold: Sales) {
  @channels[channel] = @channels[channel].plus(sold)
  @all = @all.plus(sold)
}

// The periods may overlap, and a line on a day that they share counts in both.
fn sales_of(line: OrderLine, question: Question) -> Sales {
  sold = Tally { units: line.units, revenue: line.revenue }
  Sales {
    base: if question.base.has(line.day) { sold } else { Tally {} },
    comparison: if question.comparison.has(line.day) { sold } else { Tally {} },
  }
}

// Returns every product's sales, in the catalog's order.
pub fn sales_by_product(book: Book, question: Question) -> List<ProductSales> {
  claim adds_up(result, book.catalog, book.lines, question)

  Book { catalog, lines, .. } = book
  var sales = List.filled(catalog.products.size, ProductSales(catalog.channels.size))
  for at, line in lines {
    invariant adds_up(sales, catalog, lines[..at], question)

    is_in_either = question.base.has(line.day) or question.comparison.has(line.day)
    if is_in_either and question.filter.admits(line) {
      sales[line.product].add(line.channel, sales_of(line, question))
    }
  }

  sales
}

spec fn adds_up(
  sales: [ProductSales],
  catalog: Catalog,
  lines: [OrderLine],
  question: Question,
) -> Bool {
  Question { base, comparison, filter } = question
  sales.size == catalog.products.size
    and sales.sum(it => it.all.base.revenue) == revenue_in(lines, base, filter)
    and sales.sum(it => it.all.comparison.revenue) == revenue_in(lines, comparison, filter)
    and every product, sold in sales {
      are_sales_of(product, sold.all, lines, question)
        and sold.channels.size == catalog.channels.size
        and are_channel_sales_of(product, sold.channels, lines, question)
    }
}
