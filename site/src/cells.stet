// Dates and numbers, as a spreadsheet writes them in a file's cells.
import time { Date }
import unicode
import ./refusal { Problem }

// Reads 2026-03-09, or 3/9/2026 with the month first.
pub fn read_date(cell: Str) -> Date fails Problem { date_in(cell) else fail Problem.not_a_date }

fn date_in(cell: Str) -> Date? {
  (month, some(rest)) = cell.cut('/') else return Date.parse(cell)
  (day, some(year)) = rest.cut('/') else return none
  if month.size > 2 or day.size > 2 or year.size != 4 { return none }
  Date.of(try year.parse_digits(10), try month.parse_digits(10), try day.parse_digits(10))
}

// Reads an amount such as $1,250.5, in cents.
pub fn read_money(cell: Str) -> Int fails Problem {
  if cell.starts_with("-$") or cell.starts_with("($") { fail Problem.negative }
  read_hundredths(unicode.trim(cell.strip_prefix("$") else cell))
}

// Reads a number with two decimals at most, which may have thousands commas.
pub fn read_hundredths(cell: Str) -> Int fails Problem {
  if cell.bytes is ['-' | '(', '0'..='9', ..] { fail Problem.negative }
  (whole, fraction) = cell.cut('.')
  decimals = fraction else "0"
  is_whole_sound = is_digits(whole) or is_grouped(whole) or cell.starts_with(".")
  if not (is_whole_sound and is_digits(decimals)) { fail Problem.not_a_number }
  if decimals.size > 2 { fail Problem.too_many_decimals }
  "{whole.replace(",", "")}{decimals.pad_end(2, fill: '0')}".to_int() else fail Problem.too_large
}

fn is_digits(text: Str) -> Bool { not text.is_empty() and text.bytes.all(it => it.is_digit()) }

// Commas have to be in their places, or a decimal one, as in 12,50 or 0,125, would be misread.
fn is_grouped(text: Str) -> Bool {
  groups = text.split(',').list()
  groups.all(it => is_digits(it))
    and not text.starts_with("0")
    and groups[0].size <= 3
    and groups[1..].all(it => it.size == 3)
}
