part of segments

// The revenue under a filter is the sum of that under each name that it lets through.
proof fn revenue_splits(
  lines: [OrderLine],
  catalog: Catalog,
  period: Period,
  filter: Filter,
  dimension: Dimension,
) {
  require every line in lines { dimension.place_of(line) < dimension.names(catalog).size }
  claim included(filter, dimension, catalog).sum(it => revenue_in(lines, period, only(it, filter)))
    == revenue_in(lines, period, filter)

  if lines.last() is some(line) {
    earlier = lines[..lines.size - 1]
    revenue_splits(earlier, catalog, period, filter, dimension)
    counted_once(line, line.revenue, catalog, period, filter, dimension)
  }
}

// A line counts under its own name in the list, and under no other.
proof fn counted_once(
  line: OrderLine,
  worth: Int,
  catalog: Catalog,
  period: Period,
  filter: Filter,
  dimension: Dimension,
) {
  require dimension.place_of(line) < dimension.names(catalog).size

  spec names = included(filter, dimension, catalog)
  claim names.sum(it => if is_counted(line, period, only(it, filter)) { worth } else { 0 })
    == if is_counted(line, period, filter) { worth } else { 0 }

  own = dimension.segments(catalog)[dimension.place_of(line)]
  prove every it in names {
    is_counted(line, period, only(it, filter)) == (it == own and is_counted(line, period, filter))
  }

  prove if is_counted(line, period, filter) { names.count(it => it == own) == 1 }
  prove names.sum(it => if it == own { worth } else { 0 }) == worth * names.count(it => it == own)
}
