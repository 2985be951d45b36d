// Makes up two years of order lines. They're the same on every visit.
import random { Rng }
import ./catalog { Catalog, Listing }
import ./kestrel { Category, Channel, Product, Region }
import ./orders { Book, OrderLine, Units }
import ./pairs { Pair }
import ./periods { Period, during }
import ./story { two_years }

const seed = 2025

pub const names = Catalog {
  regions: Region.all.map(it => "{it.label}"),
  channels: Channel.all.map(it => "{it.label}"),
  categories: Category.all.map(it => "{it.label}"),
  products: Product.all.map(it => Listing { name: it.label, category: Int(it.category) }),
}

pub fn book() -> Book {
  Book { origin: :sample, catalog: names, timeline: two_years, lines: order_lines() }
}

table Preset      | label: Str                        | base: Period                       | comparison: Period {
  fourth_quarters | "Q4 2025 to Q4 2026"              | during("2025-10-01", "2025-12-31") | during("2026-10-01", "2026-12-31")
  last_quarters   | "Q3 2026 to Q4 2026"              | during("2026-07-01", "2026-09-30") | during("2026-10-01", "2026-12-31")
  years           | "2025 to 2026"                    | during("2025-01-01", "2025-12-31") | during("2026-01-01", "2026-12-31")
  price_rise      | "Before and after the price rise" | during("2026-01-05", "2026-02-01") | during("2026-02-02", "2026-03-01")
  black_fridays   | "The two Black Friday weeks"      | during("2025-11-24", "2025-11-30") | during("2026-11-23", "2026-11-29")
}

pub fn ready_made_pairs() -> List<Pair> {
  Preset.all.map(it => Pair { label: it.label, base: it.base, comparison: it.comparison })
}

fn order_lines() -> List<OrderLine> {
  var rng = random.new(seed), lines = List<OrderLine>()
  luck = List.filled_by(two_years.days(), _ => 0.8 + 0.4 * rng.float())
  for product in Product.all {
    demand = List.filled_by(luck.size, at => story.demand(product, two_years.first + at) * luck[at])
    for region in Region.all {
      for channel in Channel.all {
        lines.append(market_lines(product, region, channel, demand, edit rng))
      }
    }
  }

  lines
}

// Demand builds up until it fills an order. Orders that were drawn purely at random would bury the
// story in noise.
fn market_lines(
  product: Product,
  region: Region,
  channel: Channel,
  demand: [F64],
  edit rng: Rng,
) -> List<OrderLine> {
  var lines = List<OrderLine>(), units = order_size(channel, edit rng)
  var wanted = F64(units) * rng.float()
  for at, days_demand in demand {
    if days_demand == 0.0 { continue }
    day = two_years.first + at
    wanted += days_demand * story.market_share(region, channel, day)
    while wanted >= F64(units) {
      revenue = units * story.price(product, channel, day)
      lines.push(OrderLine {
        day,
        region: Int(region),
        channel: Int(channel),
        category: Int(product.category),
        product: Int(product),
        units,
        revenue,
      })

      wanted -= F64(units)
      units = order_size(channel, edit rng)
    }
  }

  lines
}

fn order_size(channel: Channel, edit rng: Rng) -> Units {
  match channel {
    :online => rng.between(1, 8)
    :shops => rng.between(2, 12)
    :grocery | :wholesale => rng.between(6, 18)
  }
}
