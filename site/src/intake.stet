// Turns a file into orders that the page can explain. It opens whole or not at all.
import ./catalog { Catalog, Listing }
import ./ledger { revenue_in }
import ./names { Names }
import ./orders { Book, Filter, OrderLine }
import ./periods { Period, month_of }
import ./refusal { Limit, Refusal }
import ./sheet { Row }

pub fn open(file: Str, text: Str) -> Book fails Refusal { book_from(file, sheet.read_rows(text)) }

fn book_from(file: Str, rows: [Row]) -> Book fails Refusal {
  // No row is left out or altered, so each period's revenue is that of the rows in it.
  claim if succeeds {
    result.origin == :file(file) and are_lines_of(result.lines, rows)
  }

  claim if succeeds {
    every period: Period {
      revenue_in(result.lines, period, Filter {})
        == rows.sum(row => if period.first <= row.day <= period.last { row.revenue } else { 0 })
    }
  }

  timeline = timeline_of(rows)

  // With a limit on a unit's price, the one on units keeps the next sum from overflowing.
  keep_within(:units, rows.sum(it => it.units))
  keep_within(:revenue, rows.sum(it => it.revenue))

  products = list_within(:products, rows.map(it => it.product))
  regions = list_within(:regions, rows.map(it => it.region))
  channels = list_within(:channels, rows.map(it => it.channel))
  categories = list_within(:categories, latest_categories(rows, products))
  catalog = Catalog {
    regions: regions.list,
    channels: channels.list,
    categories: categories.list,
    products: List.filled_by(products.list.size, at => Listing {
      name: products.list[at],
      category: categories.places[at],
    }),
  }

  lines = List.filled_by(rows.size, at => OrderLine {
    day: rows[at].day,
    region: regions.places[at],
    channel: channels.places[at],
    category: categories.places[products.places[at]],
    product: products.places[at],
    units: rows[at].units,
    revenue: rows[at].revenue,
  })

  Book { origin: :file(file), catalog, timeline, lines }
}

spec fn are_lines_of(lines: [OrderLine], rows: [Row]) -> Bool {
  lines.size == rows.size and every at, row in rows {
    lines[at].day == row.day and lines[at].units == row.units and lines[at].revenue == row.revenue
  }
}

fn timeline_of(rows: [Row]) -> Period fails Refusal {
  days = rows.map(it => it.day)
  (some(first), some(last)) = (days.min(), days.max()) else fail Refusal.no_lines
  if first == last { fail Refusal.one_date }
  keep_within(:months, month_of(first).months_until(month_of(last)) + 1)
  Period { first, last }
}

fn keep_within(limit: Limit, amount: Int) fails Refusal {
  if amount > limit.most { fail Refusal.over(limit) }
}

fn list_within(limit: Limit, cells: [Text]) -> Names fails Refusal {
  found = Names(cells)
  keep_within(limit, found.list.size)
  found
}

// Gives each product's category: that of its latest-dated row, the last of them on a tie. It's
// spelled as it was first met in any row.
fn latest_categories(rows: [Row], products: Names) -> List<Text> {
  var latest = Map<Size, Size>()
  for at, row in rows {
    edit so_far = latest.get_or_insert(products.places[at], at)
    if row.day >= rows[so_far].day { so_far = at }
  }

  met = Names(rows.map(it => it.category))
  List.filled_by(products.list.size, product => met.list[met.places[latest[product]]])
}
