// Reads a file's rows. README.md gives the format, and refusal.stet the words for each fault.
import csv
import unicode
import ./cells
import ./orders { Paid, Units }
import ./periods { Day }
import ./refusal { BadRow, Column, Fault, Limit, Problem, Refusal }
import ./row_reader { RowReader }

const bad_rows_shown = 10

pub data Row {
  day: Day,
  region: Text,
  channel: Text,
  category: Text,
  product: Text,
  units: Units,
  revenue: Paid,
}

// Gives every order line in the file, or else refuses it.
pub fn read_rows(text: Str) -> List<Row> fails Refusal {
  // This drops the spaces around a quoted cell, and mends an old Mac's line endings.
  strict = csv.repair(text, ',', csv.Leniency { trim_around_quotes: true })

  var reader = RowReader(strict), sheet = Sheet {}
  while reader.next() is some(found) {
    match found {
      :row => sheet.add(reader.number, reader.cells())
      :damaged(fault) => sheet.add_bad(BadRow { number: reader.number, faults: [fault] })
      :blank_line => {}
    }

    if sheet.columns is none and sheet.bad_count > 0 { break }
    if sheet.rows.size + sheet.bad_count > Limit.lines.most { fail Refusal.over(:lines) }
  }

  if sheet.bad_count > 0 { fail Refusal.bad_rows(sheet.bad_count, sheet.first_bad) }
  if sheet.columns is none { fail Refusal.empty }
  take sheet.rows
}

// What has been read so far.
type Sheet {
  columns: Columns? = none,
  rows: List<Row> = [],
  bad_count: Int = 0,
  first_bad: List<BadRow> = [],
}

fn Sheet.add(edit self, number: Int, row: [Text]) {
  if row.all(it => unicode.trim(it).is_empty()) { return }
  columns = @columns else {
    @columns = Columns(row)
    return
  }

  match columns.read_row(row) {
    :sound(line) => @rows.push(line)
    :bad(faults) => @add_bad(BadRow { number, faults })
  }
}

fn Sheet.add_bad(edit self, row: BadRow) {
  @bad_count += 1
  if @first_bad.size < bad_rows_shown { @first_bad.push(row) }
}

// What came of reading a row, or one of its cells.
type Reading<T: Owned> = sound(T) | bad(List<Fault>)

fn Reading.value<T: Owned + Copy>(self) -> T? {
  if self is :sound(value) { value } else { none }
}

fn Reading.faults(self) -> List<Fault> {
  if self is :bad(faults) { faults } else { [] }
}

// `places` has each column's place in a row, and `money` is revenue or price.
type Columns { count: Size, places: List<Size?>, money: Column }

fn Columns.new(first_row: [Text]) -> Columns {
  names = first_row.map(it => unicode.name_key(it))
  money = if names.has("revenue") { Column.revenue } else { :price }
  missing = [Column.date, :product, :units, money].filter(it => not names.has(it.name))
  if not missing.is_empty() { fail Refusal.missing_columns(missing) }

  for column in Column.all {
    is_used = column != :price or money == :price
    if is_used and names.count(it => it == column.name) > 1 { fail Refusal.repeated_column(column) }
  }

  Columns { count: names.size, places: Column.all.map(it => names.find(it.name)), money }
}

// A cell is blank if there's no such column.
fn Columns.cell(self, row: [Text], column: Column) -> Str {
  place = @places[Int(column)] else return ""
  unicode.trim(row[place])
}

fn Columns.name(self, row: [Text], column: Column) -> Text {
  cell = @cell(row, column)
  if cell.is_empty() { "(none)" } else { cell }
}

// Reads an order line, or else finds all that's wrong with the row.
fn Columns.read_row(self, row: [Text]) -> Reading<Row> {
  // A row of another length was cut off or split, so even its sound cells can't be trusted.
  if row.size != @count { return :bad([:wrong_length(row.size, @count)]) }

  date = @read(row, :date, it => cells.read_date(it))
  product = @read(row, :product, it => "{it}")
  units = @read(row, :units, it => read_units(it))

  // A price is for one unit, and revenue for all of them.
  is_price = @money == :price
  paid = @read(row, @money, it => read_paid(it, if is_price { 1 } else { units.value() }))

  (:sound(day), :sound(name), :sound(count), :sound(cents)) = (date, product, units, paid)
    else return :bad(date.faults() + product.faults() + units.faults() + paid.faults())

  :sound(Row {
    day: day.day_number(),
    region: @name(row, :region),
    channel: @name(row, :channel),
    category: @name(row, :category),
    product: name,
    units: count,
    revenue: if is_price { cents * count } else { cents },
  })
}

// Reads a cell that every order line must have.
fn Columns.read<T: Owned>(
  self,
  row: [Text],
  column: Column,
  reader: fn(Str) -> T fails Problem,
) -> Reading<T> {
  cell = @cell(row, column)
  if cell.is_empty() { return :bad([:blank(column)]) }
  Reading.sound(reader(cell)) catch problem { :bad([:bad_cell(column, cell, problem)]) }
}

fn read_units(cell: Str) -> Units fails Problem {
  hundredths = cells.read_hundredths(cell)
  if hundredths / 100 > Limit.units.most { fail Problem.too_large }
  if hundredths % 100 != 0 { fail Problem.too_many_decimals }
  if hundredths < 100 { fail Problem.less_than_one }
  hundredths / 100
}

// `units` is how many the amount pays for, if that's known.
fn read_paid(cell: Str, units: Units?) -> Paid fails Problem {
  cents = cells.read_money(cell)
  if units is some(count) and cents > count * Limit.price.most { fail Problem.too_large }
  cents
}
