// Reads a file's rows. README.md gives the format.
import csv
import unicode
import ./cells { NumberFault }
import ./orders { Paid, Units }
import ./periods { Day }
import ./refusal { BadRow, Limit, Refusal }
import ./row_reader { RowReader }

const bad_rows_shown = 10
const longest_quote = 30

pub data Row {
  day: Day,
  region: Text,
  channel: Text,
  category: Text,
  product: Text,
  units: Units,
  revenue: Paid,
}

// Gives every order line in the file, or else refuses it.
pub fn read_rows(text: Str) -> List<Row> fails Refusal {
  // This drops the spaces around a quoted cell, and mends an old Mac's line endings.
  strict = csv.repair(text, ',', csv.Leniency { trim_around_quotes: true })

  var reader = RowReader(strict), sheet = Sheet {}
  while reader.next() is some(found) {
    match found {
      :row => sheet.add(reader.number, reader.cells())
      :invalid(kind) => sheet.add_bad(BadRow { number: reader.number, faults: [damage(kind)] })
      :need_input => {}
    }

    if sheet.columns is none and sheet.bad_count > 0 { break }
    if sheet.rows.size + sheet.bad_count > Limit.lines.most { fail Refusal.over(:lines) }
  }

  if sheet.bad_count > 0 { fail Refusal.bad_rows(sheet.bad_count, sheet.first_bad) }
  if sheet.columns is none { fail Refusal.empty }
  take sheet.rows
}

table damage(kind: csv.ErrorKind) -> Str {
  :unclosed_quote => "a cell's quote is never closed"
  :bare_cr        => "a cell has a line break, but isn't in quotes"
  else            => "a cell has a stray quote"
}

// What has been read so far.
type Sheet {
  columns: Columns? = none,
  rows: List<Row> = [],
  bad_count: Int = 0,
  first_bad: List<BadRow> = [],
}

fn Sheet.add(edit self, number: Int, row: [Text]) {
  if row.all(it => unicode.trim(it).is_empty()) { return }
  columns = @columns else {
    @columns = Columns(row)
    return
  }

  var faults = List<Text>()
  if columns.read_row(row, edit faults) is some(sound) {
    @rows.push(sound)
  } else {
    @add_bad(BadRow { number, faults })
  }
}

fn Sheet.add_bad(edit self, row: BadRow) {
  @bad_count += 1
  if @first_bad.size < bad_rows_shown { @first_bad.push(row) }
}

type Column = date | product | units | revenue | price | region | channel | category

// `places` has each column's place in a row, and `money` is revenue or price.
type Columns { count: Size, places: List<Size?>, money: Column }

fn Columns.new(first_row: [Text]) -> Columns {
  names = first_row.map(it => unicode.name_key(it))
  money = if names.has("revenue") { Column.revenue } else { :price }
  missing = [Column.date, :product, :units, money]
    .filter(it => not names.has(it.name))
    .map(it => if it == money { "revenue or price" } else { "{it.name}" })
  if not missing.is_empty() { fail Refusal.missing_columns(missing) }

  for column in Column.all {
    is_used = column != :price or money == :price
    if is_used and names.count(it => it == column.name) > 1 {
      fail Refusal.repeated_column(column.name)
    }
  }

  Columns { count: names.size, places: Column.all.map(it => names.find(it.name)), money }
}

// A cell is blank if there's no such column.
fn Columns.cell(self, row: [Text], column: Column) -> Str {
  place = @places[Int(column)] else return ""
  unicode.trim(row[place])
}

fn Columns.name(self, row: [Text], column: Column) -> Text {
  cell = @cell(row, column)
  if cell.is_empty() { "(none)" } else { cell }
}

// Gives none for a bad row, and adds all that's wrong with it to `faults`.
fn Columns.read_row(self, row: [Text], edit faults: List<Text>) -> Row? {
  // A row of another length was cut off or split, so even its sound cells can't be trusted.
  if row.size != @count {
    amount = if row.size < @count { "few" } else { "many" }
    faults.push("too {amount} cells ({row.size}, where the first row has {@count})")
    return none
  }

  (date_cell, product) = (@cell(row, :date), @cell(row, :product))
  date = cells.read_date(date_cell)
  if date is none {
    faults.push(
      fault(:date, date_cell, "isn't a date like 2026-03-09, or 3/9/2026 with the month first")
    )
  }

  if product.is_empty() { faults.push("product is blank") }
  units = read_units(@cell(row, :units), edit faults)

  // A price is for one unit, and revenue for all of them.
  is_price = @money == :price
  paid = read_paid(@money, @cell(row, @money), if is_price { 1 } else { units }, edit faults)
  if not faults.is_empty() { return none }

  Row {
    day: (try date).day_number(),
    region: @name(row, :region),
    channel: @name(row, :channel),
    category: @name(row, :category),
    product,
    units: try units,
    revenue: (try paid) * if is_price { try units } else { 1 },
  }
}

fn read_units(cell: Str, edit faults: List<Text>) -> Units? {
  problem = {
    hundredths = cells.read_hundredths(cell)
    if hundredths / 100 > Limit.units.most { fail NumberFault.too_large }
    if hundredths % 100 != 0 { fail NumberFault.too_many_decimals }
    if hundredths >= 100 { return hundredths / 100 }
    "is less than 1"
  } catch e {
    complaint(e, :units)
  }

  faults.push(fault(:units, cell, problem))
  none
}

// `units` is how many the amount pays for, if that's known.
fn read_paid(column: Column, cell: Str, units: Units?, edit faults: List<Text>) -> Paid? {
  {
    cents = cells.read_money(cell)
    if units is some(count) and cents > count * Limit.price.most { fail NumberFault.too_large }
    some(cents)
  } catch e {
    faults.push(fault(column, cell, complaint(e, column)))
    none
  }
}

table complaint(kind: NumberFault, column: Column) -> Text {
  :not_a_number      | _      => "isn't a number"
  :negative          | _      => "is negative, and returns are refused"
  :too_many_decimals | :units => "isn't a whole number"
  :too_many_decimals | _      => "has more than two decimals"
  :too_large         | :units => "is over the limit of {Limit.units.label}"
  :too_large         | _      => "is over the limit of {Limit.price.label}"
}

fn fault(column: Column, cell: Str, problem: Str) -> Text {
  if cell.is_empty() { return "{column.name} is blank" }
  "{column.name} “{unicode.truncate(cell, longest_quote)}” {problem}"
}
