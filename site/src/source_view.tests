import test_tabs { css, open_tab }
import ./helpers {
  bad_shop, brush_over, choose_file, click_segment, file_of, open_file, shop, shown_amounts,
  shown_chart, shown_dates, shown_result, tab_with,
}
import ./periods
import ./steps { Step }

with test_tabs

test "the example in README.md gives the answer that's shown there" {
  rows = [
    "2026-05-01,Web,Tea,10,100", "2026-05-01,Shop,Tea,10,60", "2026-05-01,Web,Mug,5,90",
    "2026-05-01,Web,Spoon,3,9", "2026-05-02,Web,Tea,5,55", "2026-05-02,Shop,Tea,13,78",
    "2026-05-02,Web,Mug,2,36", "2026-05-02,Web,Pot,1,25",
  ]
  tab = tab_with("sales.csv", file_of(rows, columns: "date,channel,product,units,revenue"))
  expect shown_dates(tab) == ["May 1, 2026", "May 2, 2026"] and tab.count(css(".caution")) == 0
  expect tab.texts(css(".result header > *")) == ["Revenue fell $65.00", "−25.1%"]
  expect tab.texts(css(".step")) == [
    "Base $259.00", "Price +$5.00", "Channel −$16.00", "Volume −$50.00", "Mix −$20.00",
    "Added +$25.00", "Dropped −$9.00", "Comparison $194.00",
  ]
  expect tab.is_visible("Products behind the mix step")
  expect tab.texts(css(".ranking td :is(.product, .amount)")) == [
    "Mug Share 20.0% → 10.0%, at $18.00",
    "−$16.00",
    "Tea Share 80.0% → 90.0%, at $8.00",
    "−$4.00",
  ]
}

test "the shop's file opens afresh, on its own periods and names" {
  set_time_limit(120s)
  tab = open_tab("/?base=2025-01-01_2025-01-31&only=west&step=added")
  expect tab.count(css(".event")) == 7 and tab.screen().contains("Kestrel")
  open_file(tab, "shop.csv", "\u{feff}" + shop.replace("\n", "\r\n"))
  expect tab.count(css(".event, .damaged-link")) == 0 and not tab.screen().contains("Kestrel")
  expect shown_result(tab) == ["shop.csv · 7 order lines", "Revenue rose $19.50"]
  expect shown_dates(tab) == ["Jan 1 – Mar 10, 2023", "Jan 1 – Mar 10, 2024"]
  expect tab.texts(css(".caution b")) == ["Unequal periods: 69 days against 70."]
  expect shown_amounts(tab)
    == ["$298.00", "−$3.00", "$0.00", "−$66.67", "+$86.67", "+$50.50", "−$48.00", "$317.50"]
  expect tab.texts(css(".regions .segment"))
    == ["(none) +$50.50", "East −$113.00", "North_West & Isles +$82.00"]
  expect tab.is_visible("Products behind the mix step")
  tab.click(css(".step.price"))
  expect tab.texts(css(".ranking td :is(.product, .amount)")) == [
    `Saw, 20" Store $30.00 → $29.00 on 8 units`,
    "−$8.00",
    "Hammer Web $10.00 → $11.6667 on 3 units",
    "+$5.00",
  ]
  tab.click("Compare")
  expect tab.texts(css("[role=menuitemradio]"))
    == ["The last month against a year earlier", "The last three months against a year earlier"]
  tab.click("The last month against a year earlier")
  expect shown_dates(tab) == ["Mar 1 – Mar 10, 2023", "Mar 1 – Mar 10, 2024"]
}

test "a file's names can be chosen, and its periods typed and clicked" {
  set_time_limit(120s)
  tab = tab_with("shop.csv", shop)
  click_segment(tab, "Garden")
  expect shown_amounts(tab)
    == ["$150.00", "−$8.00", "$0.00", "+$90.00", "$0.00", "+$50.50", "$0.00", "$282.50"]
  tab.click("All categories")
  for (side, year) in [("base", 2023), ("comparison", 2024)] {
    tab.click(css(".{side} .dates"))
    tab.type("First day", "{year}-01-01")
    tab.type("Last day", "{year}-01-31")
    tab.click("Use these dates")
  }

  timeline = periods.during("2023-01-01", "2024-03-10")
  brush_over(tab, "Base period", "2023-03-15", "2023-03-15", timeline: timeline)
  brush_over(tab, "Comparison period", "2024-03-05", "2024-03-05", timeline: timeline)
  expect shown_dates(tab) == ["Mar 1 – Mar 31, 2023", "Mar 1 – Mar 10, 2024"]
  expect tab.is_visible("Revenue fell $997.50")
  expect tab.texts(css(".caution b")) == ["Unequal periods: 31 days against 10."]
}

test "a short file with prices and no lists opens on its halves, and is offered no pair" {
  tab = tab_with("tea.csv", helpers.tea)
  expect shown_dates(tab) == ["May 1 – May 2, 2026", "May 4 – May 5, 2026"]
  expect shown_amounts(tab)
    == ["$20.00", "+$500.00", "$0.00", "+$2,480.00", "$0.00", "$0.00", "$0.00", "$3,000.00"]
  expect tab.texts(css(".segment .name")) == ["(none)", "(none)", "(none)"]
  expect not tab.is_visible("Compare")
}

test "the largest effects are shown to the cent, and one more unit is refused" {
  tab = tab_with("a.csv", helpers.extreme)
  expect tab.is_visible("Revenue rose $899,999.99")
  expect [Step.price, :channel, :volume].map(it => shown_chart(tab).text(it))
    == ["−$9,999,998,900,000.01", "$0.00", "+$9,999,999,800,000.00"]
  open_file(tab, "a.csv", helpers.extreme.replace("99999999", "100000000"))
  expect tab.texts(css(".refusal p"))
    == ["a.csv wasn't opened. It's over the limit of 100 million units in all."]
}

test "a refused file leaves whatever was shown, under its own name" {
  set_time_limit(120s)
  tab = open_tab("/")
  if each(true, false) { open_file(tab, "shop.csv", shop) }
  before = (tab.screen(), tab.address())
  open_file(tab, "shop.csv", bad_shop)
  expect tab.texts(css(".refusal p")).map(it => "{it.cut(':').0}")
    == ["shop.csv wasn't opened. It has 4 bad rows.", "Row 3", "Row 5", "Row 7", "Row 9"]
  others: List<(List<u8>, Text)> = [
    ([], "It's empty."),
    (concat([shop.lines()[0]]), "It has no order lines below its first row."),
    (concat([shop.replace("Units", "Count")]), "Its first row has no units column."),
    (concat([shop, [0xe9]]), Refusal.not_text.reason()),
  ]
  for (contents, reason) in others {
    open_file(tab, "other.csv", contents)
    expect tab.texts(css(".refusal p")) == ["other.csv wasn't opened. {reason}"]
    expect before.0.contains(shown_result(tab)[0]) and before.0.contains(shown_result(tab)[1])
  }

  tab.click("Dismiss")
  expect (tab.screen(), tab.address()) == before
}

test "while it reads, the page says so, and keeps its answer under the old name" {
  tab = open_tab("/")
  before = shown_result(tab)
  choose_file(tab, "shop.csv", shop)
  expect tab.is_visible("Reading shop.csv…") and shown_result(tab) == before
}

test "the sample can be downloaded, even from a file's page, and opens with the same answer" {
  set_time_limit(120s)
  tab = open_tab("/")
  (dates, amounts, changes) = (shown_dates(tab), shown_amounts(tab), tab.texts(css(".segment")))
  open_file(tab, "shop.csv", shop)
  tab.click("Download the sample")
  saved = tab.downloads()[0]
  open_file(tab, saved.name, saved.body)
  expect shown_result(tab) == ["sample-orders.csv · 28,728 order lines", "Revenue fell $29,945.49"]
  expect shown_dates(tab) == dates and tab.count(css(".event, .caution")) == 0
  expect tab.texts(css(".segment")).sorted() == changes.sorted()
  for at, amount in shown_amounts(tab) {
    expect (helpers.cents(amount) - helpers.cents(amounts[at])).abs() <= 1
  }
}

const cut_off = file_of(
  ["2026-05-01,Tea,10,100,West,Web,Drinks", "2026-05-02,Tea,10,10"],
  columns: "date,product,units,revenue,region,channel,category",
)

test "an export that's cut off in its last row is refused, but one with blank cells opens" {
  tab = open_tab("/")
  before = (shown_result(tab), shown_amounts(tab))
  open_file(tab, "a.csv", cut_off)
  expect tab.texts(css(".refusal p")) == [
    "a.csv wasn't opened. It has 1 bad row.",
    "Row 3: too few cells (4, where the first row has 7).",
  ]
  expect (shown_result(tab), shown_amounts(tab)) == before
  open_file(tab, "a.csv", cut_off + "0,,,\n\n,,\n")
  expect shown_result(tab) == ["a.csv · 2 order lines", "Revenue didn't change"]
  expect tab.texts(css(".regions .segment .name")) == ["(none)", "West"]
}
