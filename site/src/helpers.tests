// What the tests share. The amounts that the page tests expect were checked against a separate
// working of the same order lines, in exact fractions, and agree with it apart from rounding.
import random
import test_tabs { BrowserTab, becomes_true, css, open_tab }
import ./bridge { Bridge }
import ./kestrel { Category, Channel, Product, Region }
import ./orders { Book, Filter, OrderLine, Paid, Question, Units }
import ./periods { Day, Period, during, on }
import ./rounding { Rounded, Rounding }
import ./sample
import ./steps { Step, causes }
import ./story { two_years }

// The tests count days from the start of the sample's two years.
pub type Elapsed = Int where 0 <= it < 730

pub fn day_after(elapsed: Elapsed) -> Day { two_years.first + elapsed }

pub fn between(one: Elapsed, other: Elapsed) -> Period {
  Period { first: day_after(min(one, other)), last: day_after(max(one, other)) }
}

pub const two_days = Question {
  base: during("2025-01-01", "2025-01-01"),
  comparison: during("2025-01-02", "2025-01-02"),
}

// Day 0 is the base period of `two_days`, and day 1 its comparison.
pub type EitherDay = Int where 0 <= it <= 1

pub type FewUnits = Int where 1 <= it <= 9
pub type ManyUnits = Int where 1 <= it <= 999

pub fn sold(
  day: Elapsed,
  product: Product,
  units: Units,
  price: Paid,
  channel: Channel = :online,
  region: Region = :west,
) -> OrderLine {
  OrderLine {
    day: day_after(day),
    region: Int(region),
    channel: Int(channel),
    category: Int(product.category),
    product: Int(product),
    units,
    revenue: units * price,
  }
}

// Lines of a test's own, with the sample's names and timeline.
pub fn book_of(lines: [OrderLine]) -> Book {
  Book { origin: :sample, catalog: sample.names, timeline: two_years, lines }
}

pub fn bridge_of(lines: [OrderLine], question: Question) -> Bridge {
  Bridge(book_of(lines), question)
}

// The figures that are shown for these lines, from day 0 to day 1.
pub fn shown_for(lines: [OrderLine], rounding: Rounding) -> Rounded {
  Rounded(bridge_of(lines, two_days), rounding)
}

pub fn filter_of(
  regions: [Region] = [],
  channels: [Channel] = [],
  categories: [Category] = [],
) -> Filter {
  Filter {
    regions: regions.map(it => Size(Int(it))),
    channels: channels.map(it => Size(Int(it))),
    categories: categories.map(it => Size(Int(it))),
  }
}

pub fn point_at_date(tab: BrowserTab, lane: Str, date: Str, timeline: Period = two_years) {
  width = tab.bounding_box(lane).width
  tab.point_at(lane, (F64(on(date) - timeline.first) + 0.5) * width / F64(timeline.days()), 20.0)
}

// Presses on one date and moves to another, without letting go.
pub fn start_brushing(
  tab: BrowserTab,
  lane: Str,
  from: Str,
  to: Str,
  timeline: Period = two_years,
) {
  point_at_date(tab, lane, from, timeline: timeline)
  tab.pointer_down()
  point_at_date(tab, lane, to, timeline: timeline)
}

pub fn brush_over(tab: BrowserTab, lane: Str, from: Str, to: Str, timeline: Period = two_years) {
  start_brushing(tab, lane, from, to, timeline: timeline)
  tab.pointer_up()
}

pub fn shown_dates(tab: BrowserTab) -> List<Text> { tab.texts(css(".dates")) }

pub fn shown_amounts(tab: BrowserTab) -> List<Text> { tab.texts(css(".step .amount")) }

// The amounts that are written on the chart, to be read by step.
pub type Chart { amounts: List<Text> }

pub fn shown_chart(tab: BrowserTab) -> Chart { Chart { amounts: shown_amounts(tab) } }

pub fn Chart.text(self, step: Step) -> Text { @amounts[Int(step)] }

pub fn Chart.totals(self) -> (Text, Text) { (@text(:base), @text(:comparison)) }

// This counts whichever the chart is written in: cents, or whole dollars.
pub fn Chart.amount(self, step: Step) -> Int { cents(@text(step)) }

pub fn Chart.sum_of_causes(self) -> Int { causes.sum(it => @amount(it)) }

pub fn Chart.change(self) -> Int { @amount(:comparison) - @amount(:base) }

pub fn click_segment(tab: BrowserTab, name: Str) { tab.click(css(".segment .name", text: name)) }

// Clicks "Copy summary", and gives the lines that were copied.
pub fn copy_summary(tab: BrowserTab) -> List<Text> {
  tab.click("Copy summary")
  copied = tab.copied() else panic("nothing was copied")
  copied.lines().map(it => "{it}")
}

// A summary ends with a line for each cause, in the chart's order.
pub fn line_for(step: Step, summary: [Text]) -> Text {
  place = causes.find(step) else panic("a total has no line of its own")
  summary[summary.size - causes.size + place]
}

// Clicks "Download CSV", and gives the file's text.
pub fn download_sheet(tab: BrowserTab) -> Text {
  earlier = tab.downloads().size
  tab.click("Download CSV")
  tab.downloads()[earlier].text()
}

pub fn cents(shown: Str) -> Int {
  digits = shown.replace("−", "-").replace("$", "").replace(",", "").replace(".", "")
  digits.to_int() else panic("{shown} isn't an amount")
}

// A small file. It ends with a line break only if its last row is empty.
pub fn file_of<Row: Shown>(rows: [Row], columns: Str = "date,product,units,revenue") -> Text {
  "{columns}\n{rows.map(it => "{it}").join("\n")}"
}

// A hardware shop's export, with the untidy cells that real ones have.
pub const shop = file_of(
  [
    "1,2023-01-01,East,Web,Tools,Hammer,10,$100.00",
    `2,2/15/2023,North_West & Isles,Store,Tools,"Saw, 20""",5,150`,
    "3,2023-03-10,East,Store,Paint,Primer,4,48.00",
    `4,2023-03-20,East,Web,Tools,Hammer,100,"$1,000.00"`,
    ",,,,,,,",
    "5,2024-01-05,east,Web,Tools, hammer ,3,35.00",
    `6,2024-02-29,North_West & Isles,Store,Garden,"Saw, 20""",8,232`,
    "7,2024-03-10,,Web,Garden,Hose,2,50.5",
  ],
  columns: "Order,Date,Region,Channel,Category,Product,Units,Revenue",
)

// The same, with four of its rows spoiled.
pub const bad_shop = shop
  .replace("2/15/2023", "15/2/2023")
  .replace(`"$1,000.00"`, "$1,000.00")
  .replace(",3,35", ",-3,35")
  .replace("Hose", "")

// Five days of one product, with prices and no lists.
pub const tea = file_of(
  [
    "2.50,4,Tea,2026-05-01", "2.50,4,Tea,2026-05-01", "9,1,Tea,2026-05-03",
    `3,"1,000",Tea,2026-05-05`, "",
  ],
  columns: "PRICE,units,product,date",
)

// This has the largest effects that the limits allow.
pub const extreme = file_of(
  ["2026-01-01,A,1,100000", "2026-01-02,A,99999999,0.01"],
  columns: "date,product,units,price",
)

// A file that's at every limit on size, unless it's given other sizes. Its prices are uneven.
pub data FullFile {
  lines: Int = 200_000,
  products: Int = 2000,
  regions: Int = 60,
  channels: Int = 60,
  categories: Int = 60,
  months: Int = 60,
}

pub fn FullFile.text(self) -> Text {
  var rng = random.new(8), text = "date,region,channel,category,product,units,revenue\n"
  for at in 0..@lines {
    (month, product, units) = (at * @months / @lines, at % @products, rng.between(1, 500))
    text.add("{month % 12 + 1}/{at % 28 + 1}/{2021 + month / 12},")
    text.add(
      "Region {at % @regions},Channel {rng.below(@channels)},Category {product % @categories},"
    )
    text.add("Product {product},{units},{units * rng.between(5, 90)}.{rng.between(10, 99)}\n")
  }

  text
}

pub fn choose_file(tab: BrowserTab, name: Str, contents: [u8]) {
  tab.add_file(name, "text/csv", contents)
  tab.type("Open a file", name)
}

pub fn open_file(tab: BrowserTab, name: Str, contents: [u8]) {
  choose_file(tab, name, contents)
  expect becomes_true(30s, () => tab.count(css(".reading")) == 0)
}

pub fn tab_with(name: Str, contents: [u8]) -> BrowserTab {
  tab = open_tab("/")
  open_file(tab, name, contents)
  tab
}

// Gives the name at the top of the page, and the headline below it.
pub fn shown_result(tab: BrowserTab) -> List<Text> { tab.texts(css(".source, .result h2")) }
