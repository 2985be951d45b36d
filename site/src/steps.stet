// The steps of the waterfall, and an amount for each.
import ./orders { Cents, Sales }

// The waterfall's steps, from left to right.
pub table Step | label: Str   | is_total: Bool {
  base         | "Base"       | true
  price        | "Price"      | false
  channel      | "Channel"    | false
  volume       | "Volume"     | false
  mix          | "Mix"        | false
  added        | "Added"      | false
  dropped      | "Dropped"    | false
  comparison   | "Comparison" | true
}

pub const causes: List<Step> = Step.all.filter(step => not step.is_total)

// One product's part in each cause, and the sales that it comes from. A sum of products has no
// `channels`.
pub data Effects {
  sales: Sales,
  channels: List<Sales> = [],
  price: Cents = 0,
  channel: Cents = 0,
  volume: Cents = 0,
  mix: Cents = 0,
  added: Cents = 0,
  dropped: Cents = 0,
}

pub fn Effects.amount(self, step: Step) -> Cents {
  match step {
    :base => @sales.base.revenue
    :price => @price
    :channel => @channel
    :volume => @volume
    :mix => @mix
    :added => @added
    :dropped => @dropped
    :comparison => @sales.comparison.revenue
  }
}
