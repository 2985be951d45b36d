// The products behind a step, and the evidence against each.
import ./bridge { Bridge }
import ./catalog { Catalog, Product }
import ./division { divide_half_up }
import ./figures { money, percent, unit_price }
import ./orders { Cents, Sales, Tally }
import ./steps { Effects, Step }

pub data Entry { product: Product, amount: Cents }

// The product that pushed hardest in the step's own direction comes first, and any that pushed
// against it come last. Ties are in the catalog's order.
pub fn rank(bridge: Bridge, step: Step) -> List<Entry> {
  claim result.sum(it => it.amount) == bridge.amount(step)
  claim every entry in result {
    entry.product < bridge.effects.size
      and entry.amount != 0
      and entry.amount == bridge.of(entry.product).amount(step)
  }

  // Nobody is left out or listed twice, even where their amounts would cancel.
  claim every product in 0..bridge.effects.size {
    result.count(it => it.product == product)
      == if bridge.of(product).amount(step) == 0 { 0 } else { 1 }
  }

  claim every at in 1..result.size {
    (above, below) = (result[at - 1].amount, result[at].amount)
    if bridge.amount(step) < 0 { above <= below } else { above >= below }
  }

  claim every at in 1..result.size {
    result[at - 1].amount != result[at].amount or result[at - 1].product <= result[at].product
  }

  var entries = List<Entry>()
  for at, effects in bridge.effects {
    invariant entries.sum(it => it.amount) == bridge.effects[..at].sum(it => it.amount(step))
    invariant every product in 0..bridge.effects.size {
      is_due = product < at and bridge.of(product).amount(step) != 0
      entries.count(it => it.product == product) == if is_due { 1 } else { 0 }
    }

    amount = effects.amount(step)
    if amount != 0 { entries.push(Entry { product: at, amount }) }
  }

  is_loss = bridge.amount(step) < 0
  entries.sort_by(it => (if is_loss { it.amount } else { -it.amount }, it.product))
  entries
}

pub table title(step: Step) -> Str {
  :base       => "Best sellers in the base period"
  :price      => "Products behind the price step"
  :channel    => "Products behind the channel step"
  :volume     => "Products behind the volume step"
  :mix        => "Products behind the mix step"
  :added      => "Products added"
  :dropped    => "Products dropped"
  :comparison => "Best sellers in the comparison period"
}

// Says what the step measures, with the figures that its products were measured against.
pub fn meaning(bridge: Bridge, step: Step) -> Text {
  (pool, all) = (bridge.pool, bridge.total.sales)
  match step {
    :base => "All that sold in the base period: {units(all.base)}."
    :price | :channel | :volume | :mix if not pool.is_in_both() =>
      "No product sold in both periods."
    :price => "The change in each product's price within each channel, after discounts, on the units that it sold there in the comparison period."
    :channel => "Revenue rises when a product's dearer channels get a larger share of its units, and falls when cheaper ones do. Each channel's new units count at its base price."
    :volume => "Products sold in both periods went from {pool.base.units.with_commas()} to {units(pool.comparison)}. Each unit counts at their base average of {average_price(pool.base)}."
    :mix => "Revenue falls when products dearer than the base average of {average_price(pool.base)} lose their share of the units, or cheaper ones gain it. The reverse lifts it."
    :added =>
      "These sold in the comparison period but not in the base, so they have no price effect."
    :dropped =>
      "These sold in the base period but not in the comparison, so they have no price effect."
    :comparison => "All that sold in the comparison period: {units(all.comparison)}."
  }
}

// The figures that a ranked product's amount comes from, in one line or several.
pub fn evidence(bridge: Bridge, step: Step, product: Product, catalog: Catalog) -> List<Text> {
  (before, after) = (bridge.of(product).sales.base, bridge.of(product).sales.comparison)
  match step {
    :base | :dropped => ["{units(before)} at {average_price(before)}"]
    :comparison | :added => ["{units(after)} at {average_price(after)}"]
    :price => price_evidence(bridge.of(product), catalog.channels)
    :channel => channel_evidence(bridge.of(product), catalog.channels)
    :volume => ["{before.units.with_commas()} → {units(after)}"]
    :mix => {
      old_share = percent(before.units, bridge.pool.base.units)
      new_share = percent(after.units, bridge.pool.comparison.units)
      ["Share {old_share} → {new_share}, at {average_price(before)}"]
    }
  }
}

// There's a line for each channel where the price moved.
fn price_evidence(effects: Effects, names: [Text]) -> List<Text> {
  var lines = List<Text>()
  for channel, name in names {
    Sales { base, comparison } = effects.channels[channel]
    rise = i128(comparison.revenue) * base.units - i128(base.revenue) * comparison.units
    if rise == 0 { continue }
    line = "{name} {fine_price(base)} → {fine_price(comparison)} on {units(comparison)}"
    if rise.abs() * 100 >= i128(base.units) * comparison.units {
      lines.push(line)
    } else {
      lines.push("{line} ({if rise > 0 { "up" } else { "down" }} by under a hundredth of a cent)")
    }
  }

  lines
}

// There's a line for each channel that sold the product: its share, its new units and its old
// price.
fn channel_evidence(effects: Effects, names: [Text]) -> List<Text> {
  var lines = List<Text>()
  for channel, name in names {
    Sales { base, comparison } = effects.channels[channel]
    if base.units == 0 and comparison.units == 0 { continue }
    old_share = percent(base.units, effects.sales.base.units)
    new_share = percent(comparison.units, effects.sales.comparison.units)
    price = if base.units > 0 { fine_price(base) } else { "{fine_price(comparison)} (new price)" }
    lines.push("{name} {old_share} → {new_share}, {units(comparison)} at {price}")
  }

  lines.push("against a base average of {fine_price(effects.sales.base)}")
  lines
}

fn fine_price(tally: Tally) -> Text { unit_price(tally.revenue, tally.units) }

fn units(tally: Tally) -> Text { tally.units.with_noun("unit") }

fn average_price(tally: Tally) -> Text { money(divide_half_up(tally.revenue, tally.units)) }
