import ./figures

test "any date reads back from each way of writing it" (date: Date) {
  year = date.year.zero_pad(4)
  expect read_date("{date}") == date
  expect read_date("{date.month}/{date.day}/{year}") == date
  expect read_date("{date.month.zero_pad(2)}/{date.day.zero_pad(2)}/{year}") == date
}

test "other dates are refused" {
  for cell in [
    "", "15/2/2023", "2/29/2023", "2023-02-29", "3/9/26", "2026/3/9", "3/9", "3/9/2026/1",
    "+3/9/2026", "3//2026", "2026-3-9", "2026-03-09 10:00", "Mar 9, 2026", "46090",
  ] {
    expect read_date(cell) fails :not_a_date
  }
}

test "any amount reads back to the cent, with or without its $ and its commas" (cents: Size) {
  written = figures.money(cents)
  for cell in [written, written.replace(",", "")] {
    expect read_money(cell) == cents and read_money(cell.replace("$", "")) == cents
  }
}

expect ["150", "50.5", "$ 1,000", ".05", "007"].map(it => read_money(it))
  == [150_00, 50_50, 1_000_00, 5, 7_00]

test "other amounts are refused, each for its own reason" {
  for cell in [
    "", "$", ".", "5.", "12,50", "0,125", "1000,000", "1,", ",100", "1.2.3", "1e3", "+5", "$$5",
    "5$", "€5", "1 000", "-",
  ] {
    expect read_money(cell) fails :not_a_number
  }

  for cell in ["-3", "-$3.00", "$-3", "(3.00)", "($3.00)", "$(3.00)"] {
    expect read_money(cell) fails :negative
  }

  for cell in ["1.005", "1.000"] { expect read_money(cell) fails :too_many_decimals }
  expect read_money("9".repeat(30)) fails :too_large
}
