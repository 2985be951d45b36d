// What happened at Kestrel Coffee: how much of each product was wanted, and at what price. The
// made-up orders follow this, so that there are real causes for the dashboard to find.
import ./kestrel { Category, Channel, Product, Region }
import ./periods { Day, date_of, during, on }

pub const two_years = during("2025-01-01", "2026-12-31")

const price_rise = on("2026-02-02")
const spring_launch = on("2026-04-06")
const range_cut = on("2026-06-01")
const trading_down = on("2026-07-20")
const lost_account = on("2026-09-14")
const first_sale = during("2025-11-24", "2025-12-01")
const second_sale = during("2026-11-16", "2026-11-30")

pub data Event { key day: Day, title: Text, detail: Text }

pub const events = [
  Event {
    day: first_sale.first,
    title: "Black Friday",
    detail: "Online orders get 15% off for 8 days.",
  },
  Event {
    day: price_rise,
    title: "Price rise",
    detail: "Single origins go up by 9%, and blends by 6%.",
  },
  Event {
    day: spring_launch,
    title: "Launches",
    detail: "Rwanda Huye, Everyday Ground and the Oat Latte go on sale.",
  },
  Event {
    day: range_cut,
    title: "Cuts",
    detail: "Panama Geisha, Vanilla Rooibos and the Moka Pot are withdrawn.",
  },
  Event {
    day: trading_down,
    title: "Trade-down",
    detail: "Shoppers begin to swap single origins for blends.",
  },
  Event {
    day: lost_account,
    title: "Lost chain",
    detail: "The largest grocery chain in the West stops ordering.",
  },
  Event {
    day: second_sale.first,
    title: "Long sale",
    detail: "Online orders get 25% off for 15 days.",
  },
]

// A product's list price in cents when the two years begin, and its units on an ordinary day.
table opening_terms(product: Product) -> (Int, F64) {
  :ethiopia    => (2400, 27.0)
  :kenya       => (2600, 16.0)
  :colombia    => (2100, 22.0)
  :guatemala   => (2050, 12.0)
  :sumatra     => (2200, 9.0)
  :panama      => (4800, 2.5)
  :rwanda      => (2300, 4.0)
  :house       => (1400, 38.0)
  :espresso    => (1600, 28.0)
  :breakfast   => (1250, 19.0)
  :french      => (1350, 12.0)
  :decaf       => (1500, 9.0)
  :holiday     => (1800, 14.0)
  :everyday    => (995, 9.0)
  :earl_grey   => (1100, 10.0)
  :sencha      => (1400, 6.0)
  :chai        => (1200, 9.0)
  :matcha      => (2900, 5.0)
  :rooibos     => (1050, 4.0)
  :concentrate => (1700, 12.0)
  :pouches     => (1300, 7.0)
  :tonic       => (1500, 8.0)
  :oat_latte   => (1450, 9.0)
  :dripper     => (2600, 3.5)
  :press       => (3600, 2.5)
  :grinder     => (5900, 2.0)
  :filters     => (750, 11.0)
  :moka        => (3800, 1.5)
  :tumbler     => (2800, 3.0)
}

// Each month's demand, in percent of an ordinary day's.
table seasons(category: Category) -> [Int; 12] {
  :origins or :blends => [98, 100, 101, 99, 97, 92, 89, 92, 100, 105, 110, 120]
  :tea                => [125, 118, 106, 95, 85, 75, 70, 74, 92, 108, 120, 132]
  :cold               => [50, 54, 70, 96, 130, 165, 180, 170, 120, 78, 56, 48]
  :gear               => [85, 78, 80, 84, 98, 92, 78, 82, 88, 96, 140, 200]
}

table region_share(region: Region) -> F64 {
  :northeast => 0.29
  :south     => 0.20
  :midwest   => 0.17
  :west      => 0.34
}

// A channel's share of the units, and the percent of the list price that it pays.
table channel_terms(channel: Channel) -> (F64, Int) {
  :online    => (0.28, 100)
  :shops     => (0.19, 100)
  :grocery   => (0.34, 82)
  :wholesale => (0.19, 72)
}

fn is_on_sale(product: Product, day: Day) -> Bool {
  match product {
    :rwanda | :everyday | :oat_latte => day >= spring_launch
    :panama | :rooibos | :moka => day < range_cut
    :holiday => date_of(day).month >= 11
    :tonic => date_of(day).month is 6..=8
    else => true
  }
}

// Slides from the middle of one month to the middle of the next.
fn season(category: Category, day: Day) -> F64 {
  elapsed = day - two_years.first
  (month, part) = ((elapsed + 350) * 12 / 365, (elapsed + 350) * 12 % 365)
  percents = seasons(category)
  F64(percents[month % 12] * (365 - part) + percents[(month + 1) % 12] * part) / 36_500.0
}

// Shoppers take three months to trade down.
fn taste(category: Category, day: Day) -> F64 {
  progress = (F64(day - trading_down) / 90.0).clamp(0.0, 1.0)
  match category {
    :origins => 1.0 - 0.45 * progress
    :blends => 1.0 + 0.28 * progress
    else => 1.0
  }
}

// The units of a product that are wanted on a day, before they're shared among the markets.
pub fn demand(product: Product, day: Day) -> F64 {
  if not is_on_sale(product, day) { return 0.0 }
  (_, daily_units) = opening_terms(product)
  daily_units * season(product.category, day) * taste(product.category, day)
}

fn percent_off(channel: Channel, day: Day) -> Int {
  if channel != :online { return 0 }
  if first_sale.has(day) { 15 } else if second_sale.has(day) { 25 } else { 0 }
}

// How much of the demand turns into orders from one region and channel. The South grows throughout.
pub fn market_share(region: Region, channel: Channel, day: Day) -> F64 {
  var share = region_share(region) * channel_terms(channel).0
  if region == :south { share *= 1.0 + F64(day - two_years.first) / 2400.0 }
  if region == :west and channel == :grocery and day >= lost_account { share *= 0.25 }
  if percent_off(channel, day) > 0 {
    share *= if first_sale.has(day) { 2.3 } else { 1.8 }
  }

  share
}

// What a channel pays for one unit, in cents.
pub fn price(product: Product, channel: Channel, day: Day) -> Int {
  (list_price, _) = opening_terms(product)
  (_, percent_paid) = channel_terms(channel)
  rise = match product.category {
    :origins if day >= price_rise => 9
    :blends if day >= price_rise => 6
    else => 0
  }

  list_price * (100 + rise) * percent_paid * (100 - percent_off(channel, day)) / 1_000_000
}
