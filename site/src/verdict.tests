import ./helpers { bridge_of, between, shown_for, sold, two_days }
import ./orders { OrderLine }
import ./rounding { Rounding }

fn reasons_for(lines: [OrderLine]) -> Text { reasons(shown_for(lines, :cents)) }

test "each cause is called what happened, whichever way it went" {
  before: List<OrderLine> = [sold(0, :kenya, 5, 300), sold(0, :house, 5, 100)]
  expect reasons_for(before + [sold(1, :kenya, 5, 320), sold(1, :house, 5, 100)])
    == "We gained $1.00 from higher prices."
  expect reasons_for(before + [sold(1, :kenya, 5, 280), sold(1, :house, 5, 100)])
    == "We lost $1.00 to lower prices."
  expect reasons_for(before + [sold(1, :kenya, 6, 300), sold(1, :house, 6, 100)])
    == "We gained $4.00 from more units."
  expect reasons_for(before + [sold(1, :kenya, 4, 300), sold(1, :house, 4, 100)])
    == "We lost $4.00 to fewer units."
  expect reasons_for(before + [sold(1, :kenya, 8, 300), sold(1, :house, 2, 100)])
    == "We gained $6.00 from a shift toward dearer products."
  expect reasons_for(before + [sold(1, :kenya, 2, 300), sold(1, :house, 8, 100)])
    == "We lost $6.00 to a shift toward cheaper products."
  mixed: List<OrderLine> = [sold(0, :chai, 1, 300), sold(0, :chai, 1, 100, channel: :grocery)]
  expect reasons_for(mixed + [sold(1, :chai, 2, 300)])
    == "We gained $2.00 from a shift toward dearer channels."
  expect reasons_for(mixed + [sold(1, :chai, 2, 100, channel: :grocery)])
    == "We lost $2.00 to a shift toward cheaper channels."
  expect reasons_for([sold(1, :chai, 2, 100)])
    == "We gained $2.00 from products sold only in the comparison period."
  expect reasons_for(before) == "We lost $20.00 to products sold only in the base period."
}

test "the cautions give each period's own length and daily revenue, and the days that they share" {
  question = Question { base: between(0, 3), comparison: between(3, 4) }

  bridge =
    bridge_of([sold(0, :house, 6, 100), sold(3, :house, 2, 100), sold(4, :house, 8, 100)], question)
  expect cautions(question).map(it => "{it.title(question)} {it.detail(question, bridge)}") == [
    "Unequal periods: 4 days against 2. Length alone moves volume. "
      + "Per day, revenue went from $2.00 to $5.00.",
    "The periods share 1 day. Orders in that time count in both.",
  ]
}

test "a rise names its gains first" {
  bridge = bridge_of([sold(0, :house, 10, 100), sold(1, :house, 20, 90)], two_days)
  shown = Rounded(bridge, :cents)
  expect headline(shown) == "Revenue rose $8.00" and percent_change(bridge) == "+80.0%"
  expect reasons(shown) == "We gained $10.00 from more units. We lost $2.00 to lower prices."
}

test "causes that cancel out are still named" {
  shown = shown_for([sold(0, :house, 1, 100), sold(1, :chai, 1, 100)], :cents)
  expect headline(shown) == "Revenue didn't change"
  expect reasons(shown)
    == "We lost $1.00 to products sold only in the base period. "
      + "We gained $1.00 from products sold only in the comparison period."
}

expect percent_change(bridge_of([sold(1, :chai, 1, 100)], two_days)) is none

expect headline(shown_for([], each(Rounding.cents, :dollars))) == "No orders in either period"

test "in whole dollars, a change of under half a dollar is still said to be a change" {
  said = [0, 1, -49, 49, 50, -50].map(
    change => headline(
      shown_for([sold(0, :chai, 1, 10_00), sold(1, :chai, 1, 10_00 + change)], :dollars)
    )
  )
  less = "Revenue changed by less than $1"
  expect said == ["Revenue didn't change", less, less, less, "Revenue rose $1", "Revenue fell $1"]
}

test "in whole dollars, causes that show alike go by their cents, and one that shows as $0 is left out" {
  lines = [sold(0, :house, 10, 100), sold(1, :house, 12, 98), sold(1, :chai, 1, 2_30)]
  expect reasons(shown_for(lines, :dollars))
    == "We gained $2 from products sold only in the comparison period and $2 from more units."
}
