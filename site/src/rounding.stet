// The result's figures as they're shown: to the cent, or in whole dollars that still add up.
import ./bridge { Bridge }
import ./figures
import ./orders { Cents }
import ./steps { Effects, Step }

const dollar = 100

pub type Rounding = cents | dollars

// Rounds an amount that stands by itself. A half goes away from zero.
pub fn Rounding.nearest(self, amount: Cents) -> Cents {
  claim if self == :cents { result == amount } else { is_nearest_dollar(result, amount) }

  if self == :cents { amount } else { dollar * nearest_dollars(amount) }
}

fn nearest_dollars(amount: Cents) -> Int {
  if amount < 0 { -((dollar / 2 - amount) / dollar) } else { (dollar / 2 + amount) / dollar }
}

spec fn is_nearest_dollar(shown: Int, exact: Int) -> Bool {
  gap = (shown - exact).abs()
  shown % 100 == 0 and (gap < 50 or (gap == 50 and shown.abs() > exact.abs()))
}

// The headline, the sentences, the chart and the summary all take their figures from one of these,
// and have it write them. `exact` has the same figures before they were rounded.
pub type Rounded {
  pub readonly rounding: Rounding,
  pub readonly exact: Effects,
  amounts: List<Cents>,
}
  claim @amounts.size == Step.all.size

pub fn Rounded.new(bridge: Bridge, rounding: Rounding) -> Rounded {
  spec nearest_change = rounding.nearest(bridge.change())
  claim result.rounding == rounding and result.exact == bridge.total

  // The six steps add up to the change, which is the difference between the totals.
  claim result.amount(:price)
      + result.amount(:channel)
      + result.amount(:volume)
      + result.amount(:mix)
      + result.amount(:added)
      + result.amount(:dropped)
    == result.change()
  claim result.change() == nearest_change

  // Nothing is a dollar or more out, so a gain never reads as a loss, nor nothing as something.
  claim every step: Step { (result.amount(step) - bridge.amount(step)).abs() < 100 }
  claim every step: Step {
    result.amount(step) == 0 or result.amount(step).sign() == bridge.amount(step).sign()
  }

  claim every step: Step {
    if rounding == :cents {
      result.amount(step) == bridge.amount(step)
    } else {
      result.amount(step) % 100 == 0
    }
  }

  // The steps are all at their nearest dollars if those add up, and so are the totals.
  claim if rounding.nearest(bridge.amount(:price))
        + rounding.nearest(bridge.amount(:channel))
        + rounding.nearest(bridge.amount(:volume))
        + rounding.nearest(bridge.amount(:mix))
        + rounding.nearest(bridge.amount(:added))
        + rounding.nearest(bridge.amount(:dropped))
      == nearest_change {
    every step: Step {
      step.is_total or result.amount(step) == rounding.nearest(bridge.amount(step))
    }
  }

  claim if rounding.nearest(bridge.amount(:comparison)) - rounding.nearest(bridge.amount(:base))
      == nearest_change {
    every step: Step {
      not step.is_total or result.amount(step) == rounding.nearest(bridge.amount(step))
    }
  }

  if rounding == :cents {
    return Rounded { rounding, exact: bridge.total, amounts: Step.all.map(it => bridge.amount(it)) }
  }

  // Both lists add up to the change.
  exact_totals = [bridge.amount(:comparison), -bridge.amount(:base)]
  exact_causes = steps.causes.map(it => bridge.amount(it))
  prove exact_causes.sum() == bridge.change() == exact_totals.sum()
  (totals, causes) = (dollars_that_add_up(exact_totals), dollars_that_add_up(exact_causes))
  prove totals.sum() == totals[0] + totals[1]
  prove causes.sum() == causes[0] + causes[1] + causes[2] + causes[3] + causes[4] + causes[5]
  amounts = ([-totals[1]] + causes + [totals[0]]).map(it => dollar * it)
  Rounded { rounding, exact: bridge.total, amounts }
}

pub fn Rounded.amount(self, step: Step) -> Cents { @amounts[Int(step)] }

pub fn Rounded.change(self) -> Cents { @amount(:comparison) - @amount(:base) }

// These two write an amount that has been rounded already.
pub fn Rounded.money(self, amount: Cents) -> Text {
  if @rounding == :cents { figures.money(amount) } else { figures.dollars(amount) }
}

pub fn Rounded.signed_money(self, amount: Cents) -> Text {
  if @rounding == :cents { figures.signed_money(amount) } else { figures.signed_dollars(amount) }
}

// Writes a step's amount. A cause has a sign, and a total doesn't.
pub fn Rounded.figure(self, step: Step) -> Text {
  if step.is_total { @money(@amount(step)) } else { @signed_money(@amount(step)) }
}

// Gives a number of dollars for each amount: its nearest. While those miss their sum's, the one
// that was rounded furthest the wrong way goes to the dollar on its other side.
fn dollars_that_add_up(exact: [Cents]) -> List<Int> {
  spec nearest = exact.map(nearest_dollars)
  claim result.size == exact.size and result.sum() == nearest_dollars(exact.sum())
  claim every at in 0..exact.size { (100 * result[at] - exact[at]).abs() < 100 }
  claim if nearest.sum() == result.sum() { result == nearest }

  total = nearest_dollars(exact.sum())
  var shown = exact.map(nearest_dollars)
  while shown.sum() != total {
    // The sum is out, so the amount that's moved was out the same way, and ends within a dollar.
    invariant every at in 0..exact.size { (100 * shown[at] - exact[at]).abs() < 100 }
    invariant nearest.sum() != total or shown == nearest

    is_short = shown.sum() < total
    furthest = furthest_out(shown, exact, is_short)
    shown[furthest] += if is_short { 1 } else { -1 }
  }

  shown
}

// Finds the first of the amounts that are shown furthest below what they are, or else above.
fn furthest_out(shown: [Int], exact: [Cents], is_below: Bool) -> Size {
  require shown.size == exact.size > 0

  var furthest = 0
  for at in 1..exact.size {
    invariant every other in 0..at {
      (gap, widest) = (exact[other] - 100 * shown[other], exact[furthest] - 100 * shown[furthest])
      if is_below { gap <= widest } else { gap >= widest }
    }

    (gap, widest) = (exact[at] - dollar * shown[at], exact[furthest] - dollar * shown[furthest])
    if (if is_below { gap > widest } else { gap < widest }) { furthest = at }
  }

  furthest
}
