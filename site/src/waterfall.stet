// Where the waterfall's bars and axis lie.
import ./bridge { Bridge }
import ./orders { Cents }
import ./steps { Step }

pub data Bar { key step: Step, from: Cents, to: Cents }

pub fn Bar.amount(self) -> Cents { @to - @from }

pub fn bars(bridge: Bridge) -> List<Bar> {
  claim result.size == Step.all.size
  claim every at in 0..result.size { is_placed(result, at, bridge) }

  // The last cause ends level with the top of the comparison's bar.
  claim result[Int(Step.dropped)].to == result[Int(Step.comparison)].to

  var placed = List<Bar>()
  for step in Step.all {
    from = if step.is_total { 0 } else { placed[placed.size - 1].to }
    placed.push(Bar { step, from, to: from + bridge.amount(step) })
  }

  placed
}

// A bar is as long as its amount. A total starts at zero, and a cause where the bar before it ends.
spec fn is_placed(placed: [Bar], at: Int, bridge: Bridge) -> Bool {
  bar = placed[at]
  bar.step == Step.all[at]
    and bar.to - bar.from == bridge.amount(bar.step)
    and bar.from == if bar.step.is_total { 0 } else { placed[at - 1].to }
}

pub data Axis { low: Cents, high: Cents, tick: Cents } where low < high and tick > 0

// The causes are often tiny beside the totals, and then the axis starts a little below the lowest
// of them and not at zero. The view marks the totals as cut when it does.
pub fn axis_for(placed: [Bar]) -> Axis {
  // No bar runs off the axis, which goes below zero only if a bar does.
  claim every bar in placed { result.low <= bar.to < result.high }
  claim result.low >= 0 or placed.any(it => it.to < 0)

  levels = placed.map(it => it.to)
  (lowest, highest) = (levels.min() else 0, levels.max() else 0)
  span = max(highest - lowest, max(highest / 100, 100))
  bottom = if lowest < 0 {
    lowest - span / 8
  } else if lowest < span {
    0
  } else {
    lowest - span / 3
  }

  top = highest + span / 12
  tick = round_amount_from((top - bottom).ceil_div(6))
  Axis { low: bottom.round_down(tick), high: top, tick }
}

// The first of 1, 2, 5, 10, 20 and so on that's at least this large.
fn round_amount_from(least: Cents) -> Cents {
  var power = 1
  while 5 * power < least { power *= 10 }
  if power >= least { power } else if 2 * power >= least { 2 * power } else { 5 * power }
}

pub fn Axis.is_cut(self) -> Bool { @low > 0 }

pub fn Axis.ticks(self) -> List<Cents> {
  List.filled_by((@high - @low) / @tick + 1, at => @low + at * @tick)
}

// How far along the axis an amount is, in percent. Zero is at the start of an axis that's cut.
pub fn Axis.position(self, amount: Cents) -> F64 {
  100.0 * F64(max(amount, @low) - @low) / F64(@high - @low)
}
