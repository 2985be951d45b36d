import ./bridge { Bridge }
import ./helpers { EitherDay, Elapsed, FullFile, between, day_after, file_of, shop }
import ./orders { Question }
import ./origin
import ./pairs
import ./periods { date_of, during }
import ./ranking
import ./report
import ./rounding { Rounded, Rounding }
import ./steps { causes }
import ./waterfall

fn open_rows(rows: [Str]) -> Book {
  open("a.csv", file_of(rows, columns: "date,product,units,price,category"))
}

fn categories_in(book: Book) -> List<Text> {
  book.catalog.products.map(it => "{it.name}: {book.catalog.categories[it.category]}")
}

test "the shop's file has its own name, dates and lists" {
  book = open("shop.csv", shop)
  expect book.origin == :file("shop.csv") and book.lines.size == 7
  expect book.timeline == during("2023-01-01", "2024-03-10")
  expect book.catalog.regions == ["(none)", "East", "North_West & Isles"]
  expect book.catalog.channels == ["Store", "Web"]
  expect categories_in(book)
    == ["Hammer: Tools", "Hose: Garden", "Primer: Paint", `Saw, 20": Garden`]
}

test "a product's category is that of its latest row, the last on a tie, and no other is listed" {
  rows = [
    "1/1/2026,A,1,1,TEA", "1/3/2026,A,1,1,Tied", "1/3/2026,a,1,1,tea", "1/2/2026,A,1,1,Earlier",
    "1/1/2026,B,1,1,Old", "1/2/2026,B,1,1,",
  ]
  book = open_rows(rows)
  expect categories_in(book) == ["A: TEA", "B: (none)"]
  expect book.catalog.categories == ["(none)", "TEA"]
}

test "ties in a ranking go alphabetically, in a gain and in a loss" {
  rows = [
    "1/1/2026,Z,1,1,", "1/1/2026,y,1,1,", "1/2/2026,C,1,1,", "1/2/2026,a,1,1,", "1/2/2026,B,1,1,",
  ]
  book = open_rows(rows)
  bridge = Bridge(book, Question {
    base: during("2026-01-01", "2026-01-01"),
    comparison: during("2026-01-02", "2026-01-02"),
  })

  ranked = ranking.rank(bridge, :added) + ranking.rank(bridge, :dropped)
  expect ranked.map(it => book.catalog.products[it.product].name) == ["a", "B", "C", "y", "Z"]
}

test "there must be two different dates" {
  expect open_rows([]) fails :no_lines
  expect open_rows(["1/2/2026,A,1,1,", "2026-01-02,B,1,1,"]) fails :one_date
}

test "a file opens at the limits on units, revenue and months, and is refused just past each" {
  first_row = "1/31/2021,A,1,100000,"
  for (limit, last_row, one_more) in [
    (Limit.units, "2/1/2021,A,99999999,0.01,", "2/1/2021,A,1,0,"),
    (Limit.revenue, "2/1/2021,A,99999,100000,", "2/1/2021,A,1,0.01,"),
    (Limit.months, "12/31/2025,A,1,1,", "1/1/2026,A,1,1,"),
  ] {
    expect open_rows([first_row, last_row]).lines.size == 2
    expect open_rows([first_row, last_row, one_more]) fails Refusal.over(limit)
  }
}

test "rows whose revenue would overflow a sum are refused" {
  pair = ["1/1/2026,A,100000000,100000,", "1/2/2026,A,100000000,100000,"]
  expect open_rows(List.filled_by(10_000, at => pair[at % 2])) fails :over(:units)
}

test "a file with full lists opens, and one more product, name or month is refused" {
  full = FullFile { lines: 2001 }
  Catalog { products, regions, channels, categories } = open("a.csv", full.text()).catalog
  expect [products.size, regions.size, channels.size, categories.size] == [2000, 60, 60, 60]
  expect open("a.csv", FullFile { ..full, products: 2001 }.text()) fails :over(:products)
  expect open("a.csv", FullFile { ..full, regions: 61 }.text()) fails :over(:regions)
  expect open("a.csv", FullFile { ..full, channels: 61 }.text()) fails :over(:channels)
  expect open("a.csv", FullFile { ..full, categories: 61 }.text()) fails :over(:categories)
  expect open("a.csv", FullFile { ..full, months: 61 }.text()) fails :over(:months)
}

test "200,000 order lines open, however many empty rows there are, and one more is refused" {
  set_time_limit(120s)
  text = FullFile {}.text() + ",,,\n\n"
  expect open("a.csv", text).lines.size == 200_000
  expect open("a.csv", text + "1/1/2022,Region 1,Channel 1,,Product 1,1,1") fails :over(:lines)
}

test "whatever order a file's rows are in, each period's revenue is theirs" (
  drawn: List<(Elapsed, u8, u8, u16)>,
  ends: [Elapsed; 4],
) {
  question = Question { base: between(ends[0], ends[1]), comparison: between(ends[2], ends[3]) }
  var rows: List<Text> = ["1/1/2025,A,1,0", "12/31/2026,A,1,0"]
  var before = 0, after = 0
  for (elapsed, product, more, cents) in drawn {
    day = day_after(elapsed)
    rows.push("{date_of(day)},{product},{Int(more) + 1},{cents / 100}.{(cents % 100).zero_pad(2)}")
    if question.base.has(day) { before += cents }
    if question.comparison.has(day) { after += cents }
  }

  bridge = Bridge(open("a.csv", file_of(rows)), question)
  expect (bridge.amount(:base), bridge.amount(:comparison)) == (before, after)
}

// Each is a row's units and revenue, at one extreme or another.
const extremes = [
  "1,0", "1,100000", "3,0.01", "49000,4900000000", "49000001,0.01", "49000003,4900000000.01", "7,1",
]

test "any file that opens can be split, drawn and reported, however extreme its amounts" (
  drawn: List<(EitherDay, u8, Bool, u8)>,
) {
  columns = "date,product,channel,units,revenue"
  var rows: List<Text> = ["1/1/2026,A,,1,0", "1/2/2026,A,,1,0"]
  var book = open("a.csv", file_of(rows, columns: columns))
  for (day, product, channel, amounts) in drawn {
    rows.push("1/{day + 1}/2026,{product % 3},{channel},{extremes[amounts % extremes.size]}")
    book = open("a.csv", file_of(rows, columns: columns)) catch e {
      expect e is :over(:units | :revenue)
      _ = rows.pop()
      continue
    }
  }

  question = pairs.opening(book)
  bridge = Bridge(book, question)
  expect causes.sum(it => bridge.amount(it)) == bridge.change()
  expect waterfall.axis_for(waterfall.bars(bridge)).ticks().size is 1..=8
  for rounding in Rounding.all {
    expect report.summary(book, question, bridge, Rounded(bridge, rounding))
      .contains(origin.title(book))
  }

  expect report.spreadsheet(book, question, bridge).contains(origin.title(book))
}
