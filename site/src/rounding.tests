import ./helpers { shown_for, sold }
import ./orders { OrderLine }

expect [0, 49, 50, 12_49, 12_50, -49, -50, -12_49, -12_50].map(it => Rounding.dollars.nearest(it))
  == [0, 0, 1_00, 12_00, 13_00, 0, -1_00, -12_00, -13_00]

test "amounts whose nearest dollars add up are left there" {
  expect dollars_that_add_up([-20, 0, -20_00, -12_50]) == [0, 0, -20, -13]
  expect dollars_that_add_up([50, -50]) == [1, -1]
  expect dollars_that_add_up([]).is_empty()
}

test "otherwise those closest to a half go the other way, and the first of them on a tie" {
  expect dollars_that_add_up([1_30, 2_45, 0, 3_00]) == [1, 3, 0, 3]
  expect dollars_that_add_up([-1_30, -2_45, 0, -3_00]) == [-1, -3, 0, -3]
  expect dollars_that_add_up([40, 40, -80]) == [1, 0, -1]
  expect dollars_that_add_up([50, 50, 50, 50, 50, 50]) == [0, 0, 0, 1, 1, 1]
}

// How many amounts aren't at their nearest dollars, and how many cents they're all out by.
fn cost(shown: [Cents], exact: [Cents]) -> (Int, Int) {
  var moved = 0, out = 0
  for at, amount in exact {
    if shown[at] != Int((F64(amount) / 100.0).round().to_int() else panic("it's small")) * 100 {
      moved += 1
    }

    out += (shown[at] - amount).abs()
  }

  (moved, out)
}

test "no other way of adding up moves fewer amounts, or comes closer" (
  drawn: [i16; 6],
  grain: Bool,
) {
  // Multiples of a quarter make halves and ties common.
  exact = drawn.map(it => Int(it) * if grain { 25 } else { 1 })
  shown = dollars_that_add_up(exact).map(it => it * 100)
  expect shown.sum() == Rounding.dollars.nearest(exact.sum())
  for ups in 0..64 {
    other = List.filled_by(6, at => (exact[at].floor_div(100) + ((ups >> at) & 1)) * 100)
    if other.sum() != shown.sum() { continue }
    expect cost(shown, exact).0 <= cost(other, exact).0
    expect cost(shown, exact).1 <= cost(other, exact).1
  }
}

fn in_dollars(lines: [OrderLine]) -> List<Cents> {
  shown = shown_for(lines, :dollars)
  Step.all.map(it => shown.amount(it))
}

test "totals on either side of a half don't make a dollar's change out of twenty cents" {
  expect in_dollars([sold(0, :chai, 1, 10_45), sold(1, :chai, 1, 10_65)])
    == [11_00, 0, 0, 0, 0, 0, 0, 11_00]
  expect in_dollars([sold(0, :chai, 1, 10_40), sold(1, :chai, 1, 10_60)])
    == [10_00, 0, 0, 0, 0, 0, 0, 10_00]
}

test "with no product in both periods, Dropped shows the base and Added the comparison" (
  before: u8,
  after: u8,
) {
  shown = shown_for([sold(0, :chai, 5, before), sold(1, :house, 5, after)], :dollars)
  expect steps.causes.map(it => shown.amount(it))
    == [0, 0, 0, 0, shown.amount(:comparison), -shown.amount(:base)]
}

test "amounts are written as they were rounded, and only a cause has a sign" {
  lines = [sold(0, :chai, 1, 12_50), sold(1, :house, 1, 1_00)]
  written = Rounding.all.map(rounding => {
    shown = shown_for(lines, rounding)
    [Step.base, :price, :added, :dropped].map(it => shown.figure(it)).join(" ")
  })

  expect written == ["$12.50 $0.00 +$1.00 −$12.50", "$13 $0 +$1 −$13"]
}
