import test_tabs { css, open_tab }
import ./kestrel { Category, Channel, Product, Region }
import ./helpers {
  FewUnits, book_of, filter_of, bridge_of, cents, click_segment, copy_summary, download_sheet,
  line_for, shown_chart, shown_dates, sold, two_days,
}
import ./intake
import ./orders { OrderLine }
import ./pairs
import ./rounding { Rounding }

// The West's four continuing products go from 50 units, at an average of $15, to 100.
const order_lines = [
  sold(0, :kenya, 10, 30_00),
  sold(1, :kenya, 32, 31_00),
  sold(0, :house, 20, 10_00),
  sold(1, :house, 38, 9_50),
  sold(0, :chai, 10, 6_00),
  sold(1, :chai, 10, 6_10),
  sold(0, :pouches, 10, 19_00),
  sold(1, :pouches, 20, 19_25),
  sold(0, :moka, 2, 40_00),
  sold(1, :rwanda, 3, 25_05),
  sold(1, :kenya, 99, 1_00, region: :south),
]

const book = book_of(order_lines)
const west = Question { ..two_days, filter: filter_of(regions: [:west]) }

fn summary_of(sales: Book, question: Question, rounding: Rounding) -> List<Text> {
  bridge = Bridge(sales, question)
  summary(sales, question, bridge, Rounded(bridge, rounding)).lines().map(it => "{it}")
}

fn rows_of(sheet: Str) -> List<List<Text>> {
  csv.rows(sheet, ',') catch e { panic("the sheet can't be read: {e}") }
}

test "a whole summary is as it was worked out by hand" {
  expect summary_of(book, west, :cents) == [
    "Revenue rose $1,044.15: $830.00 → $1,874.15. We gained $750.00 from more units, $280.00 from "
      + "a shift toward dearer products, $75.15 from products sold only in the comparison period "
      + "and $19.00 from higher prices. We lost $80.00 to products sold only in the base period.",
    "",
    "Base period: Jan 1, 2025",
    "Comparison period: Jan 2, 2025",
    "West · All channels · All categories",
    "",
    "Price: +$19.00, led by Kenya Nyeri (+$32.00), Steeping Pouches (+$5.00), Masala Chai (+$1.00)",
    "Channel: $0.00",
    "Volume: +$750.00, led by Kenya Nyeri (+$330.00), House Blend (+$270.00), "
      + "Steeping Pouches (+$150.00)",
    "Mix: +$280.00, led by Kenya Nyeri (+$180.00), Masala Chai (+$90.00), House Blend (+$10.00)",
    "Added: +$75.15, led by Rwanda Huye (+$75.15)",
    "Dropped: −$80.00, led by Moka Pot (−$80.00)",
  ]
}

fn in_dollars(lines: [OrderLine]) -> List<Text> { summary_of(book_of(lines), two_days, :dollars) }

test "in whole dollars, the summary names no product that shows as $0, nor any for a step that does" {
  // Price is $5.00 + $0.40 − $5.20, and Added is $12.50 + $0.49.
  lines = [
    sold(0, :kenya, 1, 30_00), sold(1, :kenya, 1, 35_00),
    sold(0, :house, 1, 10_00), sold(1, :house, 1, 4_80),
    sold(0, :chai, 1, 6_00), sold(1, :chai, 1, 6_40),
    sold(1, :rwanda, 1, 12_50), sold(1, :moka, 1, 49),
  ]
  expect in_dollars(lines) == [
    "Revenue rose $13: $46 → $59. We gained $13 from products sold only in the comparison period.",
    "",
    "Base period: Jan 1, 2025",
    "Comparison period: Jan 2, 2025",
    "All regions · All channels · All categories",
    "",
    "Price: $0",
    "Channel: $0",
    "Volume: $0",
    "Mix: $0",
    "Added: +$13, led by Rwanda Huye (+$13)",
    "Dropped: $0",
  ]
}

test "a step that's moved to or from $0, so that they add up, is spoken of as it's shown" {
  // Price is $0.55 and Added $0.60, which make $1.
  lowered = in_dollars([sold(0, :chai, 1, 6_00), sold(1, :chai, 1, 6_55), sold(1, :moka, 1, 60)])
  expect lowered[0]
    == "Revenue rose $1: $6 → $7. We gained $1 from products sold only in the comparison period."
  expect line_for(:price, lowered) == "Price: $0"

  // So do $0.45 and $0.40.
  raised = in_dollars([sold(0, :chai, 1, 6_00), sold(1, :chai, 1, 6_45), sold(1, :moka, 1, 40)])
  expect raised[0] == "Revenue rose $1: $6 → $7. We gained $1 from higher prices."
  expect line_for(:price, raised) == "Price: +$1"
}

test "a whole spreadsheet is as it was worked out by hand" {
  sheet = spreadsheet(book, west, bridge_of(order_lines, west))
  expect sheet.starts_with("\u{feff}")
  expect rows_of(sheet).map(it => it.join("|")) == [
    "Base period: Jan 1, 2025||||",
    "Comparison period: Jan 2, 2025||||",
    "West · All channels · All categories||||",
    "Step|Product|Category|Amount|Evidence",
    "Base|Kenya Nyeri|Single origins|300.00|10 units at $30.00",
    "Base|House Blend|Blends|200.00|20 units at $10.00",
    "Base|Steeping Pouches|Cold brew|190.00|10 units at $19.00",
    "Base|Moka Pot|Brewing gear|80.00|2 units at $40.00",
    "Base|Masala Chai|Tea|60.00|10 units at $6.00",
    "Price|Kenya Nyeri|Single origins|32.00|Online $30.00 → $31.00 on 32 units",
    "Price|Steeping Pouches|Cold brew|5.00|Online $19.00 → $19.25 on 20 units",
    "Price|Masala Chai|Tea|1.00|Online $6.00 → $6.10 on 10 units",
    "Price|House Blend|Blends|-19.00|Online $10.00 → $9.50 on 38 units",
    "Volume|Kenya Nyeri|Single origins|330.00|10 → 32 units",
    "Volume|House Blend|Blends|270.00|20 → 38 units",
    "Volume|Steeping Pouches|Cold brew|150.00|10 → 20 units",
    "Mix|Kenya Nyeri|Single origins|180.00|Share 20.0% → 32.0%, at $30.00",
    "Mix|Masala Chai|Tea|90.00|Share 20.0% → 10.0%, at $6.00",
    "Mix|House Blend|Blends|10.00|Share 40.0% → 38.0%, at $10.00",
    "Added|Rwanda Huye|Single origins|75.15|3 units at $25.05",
    "Dropped|Moka Pot|Brewing gear|-80.00|2 units at $40.00",
    "Comparison|Kenya Nyeri|Single origins|992.00|32 units at $31.00",
    "Comparison|Steeping Pouches|Cold brew|385.00|20 units at $19.25",
    "Comparison|House Blend|Blends|361.00|38 units at $9.50",
    "Comparison|Rwanda Huye|Single origins|75.15|3 units at $25.05",
    "Comparison|Masala Chai|Tea|61.00|10 units at $6.10",
  ]
}

test "the spreadsheet gives each channel's figures for a shift between them" {
  lines = [
    sold(0, :concentrate, 7, 17_00),
    sold(1, :concentrate, 2, 17_00),
    sold(1, :concentrate, 7, 12_24, channel: :wholesale),
  ]
  expect rows_of(spreadsheet(book_of(lines), two_days, bridge_of(lines, two_days)))[5].join("|")
    == "Channel|Cold Brew Concentrate|Cold brew|-33.32|Online 100.0% → 22.2%, 2 units at $17.00; "
      + "Wholesale 0.0% → 77.8%, 7 units at $12.24 (new price); against a base average of $17.00"
}

test "whatever is taken away names just the choices that it was filtered by" (
  regions: List<Region>,
  channels: List<Channel>,
  categories: List<Category>,
) {
  filter = filter_of(regions: regions, channels: channels, categories: categories)
  question = Question { ..two_days, filter }
  bridge = bridge_of(order_lines, question)
  found: List<Text> = [
    summary_of(book, question, :cents)[4],
    rows_of(spreadsheet(book, question, bridge))[2][0],
  ]
  for scope in found {
    expect Region.all.all(it => scope.contains(it.label) == regions.has(it))
    expect Channel.all.all(it => scope.contains(it.label) == channels.has(it))
    expect Category.all.all(it => scope.contains(it.label) == categories.has(it))
    expect scope.contains("All regions") == regions.is_empty()
    expect scope.contains("All channels") == channels.is_empty()
    expect scope.contains("All categories") == categories.is_empty()
  }
}

const unequal = "/?base=2025-04-01_2025-06-30&comparison=2026-05-01_2026-06-30"

test "the summary that's copied has the result, its periods and the leading products"
    with test_tabs {
  tab = open_tab("/")
  lines = copy_summary(tab)
  expect lines[0].starts_with("Revenue fell $29,945.49: $485,956.77 → $456,011.28. We lost")
  expect lines[2] == "Base period: Oct 1 – Dec 31, 2025"
  expect lines[3] == "Comparison period: Oct 1 – Dec 31, 2026"

  // Hand Grinder's exact amount is $353.1752, which may be rounded either way.
  expect line_for(:channel, lines)
    == "Channel: +$2,986.22, led by House Blend (+$444.38), "
      + "Hand Grinder (+$353.17), Espresso No. 4 (+$349.69)"
  expect line_for(:dropped, lines)
    == "Dropped: −$22,313.34, led by Panama Geisha (−$11,835.36), "
      + "Moka Pot (−$6,588.82), Vanilla Rooibos (−$3,889.16)"
  expect tab.is_visible("The summary is copied.")
}

test "the spreadsheet's rows add up to the waterfall's steps" with test_tabs {
  rows = rows_of(download_sheet(open_tab("/")))
  totals = Step.all.map(
    step => rows
      .filter(row => row[0] == step.label)
      .sum(row => Dollars.read(row[3])?.units else panic("{row[3]} isn't an amount"))
  )
  expect totals
    == [485956_77, 14760_32, 2986_22, -19603_70, -28737_52, 22962_53, -22313_34, 456011_28]
}

test "the flag on unequal periods goes with whatever is taken away" with test_tabs {
  tab = open_tab(unequal)
  flag = "Unequal periods: 91 days against 61."
  expect copy_summary(tab).any(it => it.contains(flag))
  expect download_sheet(tab).contains(flag)
}

test "after a change of period and filters, the summary says what the screen does" with test_tabs {
  set_time_limit(120s)
  tab = open_tab("/")
  tab.press_in("Base period", "left")
  for name in ["West", "South", "Grocery", "Tea"] { click_segment(tab, name) }
  [result, _, base, comparison, scope, caution, ..] = copy_summary(tab) else panic("it's too short")
  (before, after) = shown_chart(tab).totals()
  dates = shown_dates(tab)
  (headline, reasons) = (tab.texts(css(".result h2"))[0], tab.texts(css(".reasons"))[0])
  expect result == "{headline}: {before} → {after}. {reasons}"
  expect base == "Base period: {dates[0]}" and comparison == "Comparison period: {dates[1]}"
  expect scope == "South, West · Grocery · Tea"
  expect caution == tab.texts(css(".caution p"))[0]
}

test "after a change of filters, the spreadsheet has each step's ranking from the screen"
    with test_tabs {
  set_time_limit(120s)
  tab = open_tab("/")
  for name in ["West", "Online", "Grocery", "Single origins"] { click_segment(tab, name) }
  rows = rows_of(download_sheet(tab))
  expect rows[2][0] == "West · Online, Grocery · Single origins"
  expect rows[4..].all(row => row[2] == "Single origins")
  for step in Step.all {
    tab.click(css(".step.{step.name}"))
    exported = rows.filter(row => row[0] == step.label)
    expect not exported.is_empty()
    expect exported.map(row => "{row[1]} {row[4].replace("; ", " ")}")
      == tab.texts(css(".ranking .product"))
    expect exported.map(row => cents(row[3]))
      == tab.texts(css(".ranking td .amount")).map(it => cents(it))
  }
}

test "the flag on periods that overlap goes with whatever is taken away" {
  question = Question { ..west, comparison: west.base }
  bridge = bridge_of(order_lines, question)
  flag = "The periods share 1 day. Orders in that time count in both."
  expect summary_of(book, question, :cents)[5] == flag
  expect rows_of(spreadsheet(book, question, bridge))[3][0] == flag
}

test "a product that gained isn't said to lead a loss" with test_tabs {
  tab = open_tab("/?only=cold")

  // The step's other product, Cold Brew Concentrate, gained $395.97.
  expect line_for(:volume, copy_summary(tab))
    == "Volume: −$177.50, led by Steeping Pouches (−$573.47)"
}

// A product's units and price in each period, if it sold then.
data Drawn { before: (FewUnits, u8)?, after: (FewUnits, u8)? }

test "each step is led by the three products that pushed it hardest, or as many as did" (
  drawn: List<Drawn>,
) {
  var lines = List<OrderLine>()
  for at, sales in drawn {
    product = Product.all[at % Product.all.size]
    if sales.before is some((units, price)) { lines.push(sold(0, product, units, price)) }
    if sales.after is some((units, price)) { lines.push(sold(1, product, units, price)) }
  }

  bridge = bridge_of(lines, two_days)
  written = summary_of(book_of(lines), two_days, :cents)
  for step in causes {
    line = written.last_where(it => it.starts_with(step.label)) else panic("it's missing")
    pushes =
      Map.of(Product.all, it => (it, bridge.of(Int(it)).amount(step) * bridge.amount(step).sign()))
    named = Product.all.filter(it => line.contains(it.label))
    expect named.size == min(3, pushes.count((_, push) => push > 0))
    for leader in named {
      expect pushes.all((other, push) => named.has(other) or push <= pushes[leader])
    }
  }
}

test "a seasonal product isn't said to be added or dropped, on the page or in the summary"
    with test_tabs {
  tab = open_tab("/?base=2026-07-01_2026-09-30")
  for said in [tab.texts(css(".reasons"))[0], copy_summary(tab)[0]] {
    expect said.contains("$21,390.00 from products sold only in the comparison period")
    expect said.contains("$11,823.30 to products sold only in the base period")
  }
}

test "whatever is taken away from a file gives its name, its number of lines and its own names" {
  hers = intake.open("shop.csv", helpers.shop.replace("Hose", "=1+1"))
  question = pairs.opening(hers)
  bridge = Bridge(hers, question)
  said = summary_of(hers, question, :cents)
  expect said[2..5] == [
    "shop.csv · 7 order lines",
    "Base period: Jan 1 – Mar 10, 2023",
    "Comparison period: Jan 1 – Mar 10, 2024",
  ]
  expect line_for(:price, said) == `Price: −$3.00, led by Saw, 20" (−$8.00)`
  rows = rows_of(spreadsheet(hers, question, bridge)).map(it => it.join("|"))
  expect rows[0] == "shop.csv · 7 order lines||||"
  expect rows.has(`Price|Saw, 20"|Garden|-8.00|Store $30.00 → $29.00 on 8 units`)

  // A spreadsheet mustn't run a name as a formula.
  expect rows.has("Added|'=1+1|Garden|50.50|2 units at $25.25")
}
