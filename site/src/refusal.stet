// The limits on a file, and the reasons why one isn't opened.
import ./catalog
import ./wording { listed }

// Money is in cents.
pub table Limit | most: Int            | label: Str {
  lines         | 200_000              | "200,000 order lines"
  products      | catalog.max_products | "2,000 products"
  regions       | 60                   | "60 regions"
  channels      | 60                   | "60 channels"
  categories    | 60                   | "60 categories"
  months        | 60                   | "60 calendar months"
  price         | 100_000_00           | "$100,000 a unit"
  units         | 100_000_000          | "100 million units in all"
  revenue       | 10_000_000_000_00    | "$10 billion in all"
}

// The number is the one that a spreadsheet shows beside the row.
pub data BadRow { number: Int, faults: List<Text> }

pub type Refusal =
  | not_text
  | empty
  | missing_columns(List<Text>)
  | repeated_column(Text)
  | bad_rows(count: Int, first: List<BadRow>)
  | no_lines
  | one_date
  | over(Limit)

pub fn Refusal.reason(self) -> Text {
  match self {
    :not_text => "It couldn't be read as UTF-8 text. Save it from the spreadsheet as CSV UTF-8."
    :empty => "It's empty."
    :missing_columns(names) =>
      "Its first row has {listed(names.map(it => "no {it} column"))}."
    :repeated_column(name) => "Its first row has more than one {name} column."
    :bad_rows(count, first) if count > first.size =>
      "It has {count.with_noun("bad row")}. These are the first {first.size}."
    :bad_rows(count, _) => "It has {count.with_noun("bad row")}."
    :no_lines => "It has no order lines below its first row."
    :one_date => "All its order lines have the same date, and there must be two different dates."
    :over(limit) => "It's over the limit of {limit.label}."
  }
}

pub fn Refusal.details(self) -> List<Text> {
  :bad_rows(_, first) = self else return []
  first.map(row => "Row {row.number}: {row.faults.join("; ")}.")
}
