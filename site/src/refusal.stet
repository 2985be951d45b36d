// The limits on a file, the reasons why one isn't opened, and all the words for those.
import unicode
import ./catalog
import ./wording { listed }

// This is as much of a cell as is quoted back.
const longest_quote = 30

// Money is in cents.
pub table Limit | most: Int            | label: Str {
  lines         | 200_000              | "200,000 order lines"
  products      | catalog.max_products | "2,000 products"
  regions       | 60                   | "60 regions"
  channels      | 60                   | "60 channels"
  categories    | 60                   | "60 categories"
  months        | 60                   | "60 calendar months"
  price         | 100_000_00           | "$100,000 a unit"
  units         | 100_000_000          | "100 million units in all"
  revenue       | 10_000_000_000_00    | "$10 billion in all"
}

pub type Column = date | product | units | revenue | price | region | channel | category

// Why a cell's text won't do.
pub type Problem =
  | not_a_date
  | not_a_number
  | negative
  | less_than_one
  | too_many_decimals
  | too_large

// One thing that's wrong with a row.
pub type Fault =
  | unclosed_quote
  | stray_quote
  | unquoted_line_break
  | wrong_length(cells: Size, expected: Size)
  | blank(Column)
  | bad_cell(column: Column, text: Text, problem: Problem)

// The number is the one that a spreadsheet shows beside the row.
pub data BadRow { number: Int, faults: List<Fault> }

pub type Refusal =
  | not_text
  | empty
  | missing_columns(List<Column>)
  | repeated_column(Column)
  | bad_rows(count: Int, first: List<BadRow>)
  | no_lines
  | one_date
  | over(Limit)

pub fn Refusal.reason(self) -> Text {
  match self {
    :not_text => "It couldn't be read as UTF-8 text. Save it from the spreadsheet as CSV UTF-8."
    :empty => "It's empty."
    :missing_columns(columns) => "Its first row has {listed(columns.map(it => lack_of(it)))}."
    :repeated_column(column) => "Its first row has more than one {column.name} column."
    :bad_rows(count, first) if count > first.size =>
      "It has {count.with_noun("bad row")}. These are the first {first.size}."
    :bad_rows(count, _) => "It has {count.with_noun("bad row")}."
    :no_lines => "It has no order lines below its first row."
    :one_date => "All its order lines have the same date, and there must be two different dates."
    :over(limit) => "It's over the limit of {limit.label}."
  }
}

// Either column of money would do.
fn lack_of(column: Column) -> Text {
  if column is :revenue | :price { "no revenue or price column" } else { "no {column.name} column" }
}

pub fn Refusal.details(self) -> List<Text> {
  :bad_rows(_, first) = self else return []
  first.map(row => "Row {row.number}: {row.faults.map(it => it.words()).join("; ")}.")
}

fn Fault.words(self) -> Text {
  match self {
    :unclosed_quote => "a cell's quote is never closed"
    :stray_quote => "a cell has a stray quote"
    :unquoted_line_break => "a cell has a line break, but isn't in quotes"
    :wrong_length(cells, expected) => {
      amount = if cells < expected { "few" } else { "many" }
      "too {amount} cells ({cells}, where the first row has {expected})"
    }
    :blank(column) => "{column.name} is blank"
    :bad_cell(column, text, problem) =>
      "{column.name} “{unicode.truncate(text, longest_quote)}” {complaint(problem, column)}"
  }
}

table complaint(problem: Problem, column: Column) -> Text {
  :not_a_date        | _      => "isn't a date like 2026-03-09, or 3/9/2026 with the month first"
  :not_a_number      | _      => "isn't a number"
  :negative          | _      => "is negative, and returns are refused"
  :less_than_one     | _      => "is less than 1"
  :too_many_decimals | :units => "isn't a whole number"
  :too_many_decimals | _      => "has more than two decimals"
  :too_large         | :units => "is over the limit of {Limit.units.label}"
  :too_large         | _      => "is over the limit of {Limit.price.label}"
}
