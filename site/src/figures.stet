// Writes amounts for people. They're all worked out in whole numbers, so no cent is lost to a
// float.
import ./division { divide_half_up }
import ./orders { Cents }

fn sign(amount: Int) -> Str {
  if amount < 0 { "−" } else if amount > 0 { "+" } else { "" }
}

fn minus(amount: Int) -> Str { sign(min(amount, 0)) }

pub fn money(cents: Cents) -> Text {
  "{minus(cents)}${(cents.abs() / 100).with_commas()}.{(cents.abs() % 100).zero_pad(2)}"
}

pub fn signed_money(cents: Cents) -> Text { "{sign(cents)}{money(cents.abs())}" }

// Writes an amount that has been rounded to whole dollars already.
pub fn dollars(cents: Cents) -> Text {
  require cents % 100 == 0

  "{minus(cents)}${(cents.abs() / 100).with_commas()}"
}

pub fn signed_dollars(cents: Cents) -> Text { "{sign(cents)}{dollars(cents.abs())}" }

// A price that isn't whole cents gets two more digits, since it's multiplied by thousands of units.
pub fn unit_price(revenue: Cents, units: Int) -> Text {
  require revenue >= 0 and units > 0

  if revenue % units == 0 { return money(revenue / units) }
  hundredths = divide_half_up(i128(revenue) * 100, units)
  "{money(hundredths / 100)}{(hundredths % 100).zero_pad(2)}"
}

// Shortens an axis's round amount, as in "$450k", but never rounds it.
pub fn short_money(cents: Cents) -> Text {
  for (unit, suffix) in [
    (1_000_000_000_000_00, "T"), (1_000_000_000_00, "B"), (1_000_000_00, "M"), (1_000_00, "k"),
  ] {
    if cents.abs() >= unit and cents % (unit / 100) == 0 {
      hundredths = cents.abs() % unit / (unit / 100)
      decimals = if hundredths == 0 {
        ""
      } else if hundredths % 10 == 0 {
        ".{hundredths / 10}"
      } else {
        ".{hundredths.zero_pad(2)}"
      }

      return "{minus(cents)}${cents.abs() / unit}{decimals}{suffix}"
    }
  }

  full = money(cents)
  full.strip_suffix(".00") else full
}

pub fn percent(part: Int, whole: Int) -> Text {
  require whole > 0

  tenths = divide_half_up(i128(part.abs()) * 1000, whole)
  "{minus(part)}{(tenths / 10).with_commas()}.{tenths % 10}%"
}

pub fn signed_percent(part: Int, whole: Int) -> Text { "{sign(part)}{percent(part.abs(), whole)}" }

// The class that colors an amount.
pub fn direction(amount: Int) -> Literal {
  if amount < 0 { "down" } else if amount > 0 { "up" } else { "flat" }
}
