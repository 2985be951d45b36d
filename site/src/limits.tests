// Answers that could mislead, and that README.md gives as limits. If one changes, so must that.
import test_tabs { css, open_tab }
import ./helpers {
  click_segment, file_of, open_file, shown_amounts, shown_chart, shown_dates, shown_result,
  tab_with,
}

with test_tabs

test "a shift between regions with different prices reads as Price" {
  rows = [
    "2026-05-01,Tea,10,100,South", "2026-05-01,Tea,10,200,West", "2026-05-02,Tea,15,150,South",
    "2026-05-02,Tea,5,100,West",
  ]
  tab = tab_with("a.csv", file_of(rows, columns: "date,product,units,revenue,region"))
  expect tab.texts(css(".reasons")) == ["We lost $50.00 to lower prices."]
  for (region, volume) in [("South", "+$50.00"), ("West", "−$100.00")] {
    click_segment(tab, region)
    expect tab.texts(css(".step:is(.price, .volume)")) == ["Price $0.00", "Volume {volume}"]
    tab.click("All regions")
  }
}

test "two stray quotes make one cell of the rows between them, and the file opens without those" {
  rows = [
    "2026-05-01,Tea,10,100", "2026-05-02,Tea,10,100", `2026-05-02,"Saw,1,30`,
    "2026-05-02,Tea,50,500", `2026-05-02,Nail 3",1,5`,
  ]
  tab = tab_with("a.csv", file_of(rows))
  expect shown_result(tab) == ["a.csv · 3 order lines", "Revenue rose $5.00"]
  expect tab.texts(css(".step:has(.up, .down)")) == ["Added +$5.00"]
}

test "dates with the day first are read with the month first, if no day is over 12" {
  rows = List.filled_by(12, at => "01/{(at + 1).zero_pad(2)}/2026,Tea,10,100")
  tab = tab_with("a.csv", file_of(rows))
  expect shown_dates(tab) == ["Jan 1 – Jan 6, 2026", "Jan 7 – Jan 12, 2026"]
  expect tab.is_visible("Revenue didn't change")
  expect shown_chart(tab).totals() == ("$600.00", "$600.00")
}

test "a name that's spelled another way, even by a space inside it, is another name" {
  tab = tab_with("a.csv", file_of(["2026-05-01,Green Tea,10,100", "2026-05-02,Green  Tea,10,120"]))
  expect tab.texts(css(".step:is(.price, .added, .dropped)"))
    == ["Price $0.00", "Added +$120.00", "Dropped −$100.00"]
  rows = ["2026-05-01,Tea,10,100,Web", "2026-05-02,Tea,10,120,Website"]
  open_file(tab, "b.csv", file_of(rows, columns: "date,product,units,revenue,channel"))
  expect tab.texts(css(".step:is(.price, .channel)")) == ["Price $0.00", "Channel +$20.00"]
}

test "in whole dollars, a period's total depends on what it's compared with" {
  tab = open_tab("/?base=2026-07-01_2026-09-30&rounding=dollars")
  expect tab.is_visible("Revenue rose $29,121")
  expect shown_amounts(tab) == [
    "$426,890", "−$11,144", "+$4,604", "+$41,418", "−$15,324", "+$21,390", "−$11,823", "$456,011",
  ]
  tab.visit("/?rounding=dollars")
  expect tab.texts(css(".step.comparison")) == ["Comparison $456,012"]
}

test "a base that stops at February 28 doesn't run on to the 29th" {
  dates = [
    "2023-11-30", "2023-12-31", "2024-01-31", "2024-02-29", "2024-12-31", "2025-01-31",
    "2025-02-28",
  ]
  tab = tab_with("a.csv", file_of(dates.map(it => "{it},Tea,10,100")))
  expect shown_dates(tab) == ["Dec 1, 2023 – Feb 28, 2024", "Dec 1, 2024 – Feb 28, 2025"]
  expect shown_chart(tab).totals() == ("$200.00", "$300.00")
  expect tab.count(css(".caution")) == 0
}

test "with old Mac line endings, an unclosed quote takes in the rows after it" {
  text = file_of([`2026-05-01,"Saw,1,30`, "2026-05-02,Tea,x,100"])
  unclosed = "Row 2: a cell's quote is never closed."
  tab = tab_with("a.csv", text)
  expect tab.texts(css(".refusal p"))
    == ["a.csv wasn't opened. It has 2 bad rows.", unclosed, "Row 3: units “x” isn't a number."]
  open_file(tab, "a.csv", text.replace("\n", "\r"))
  expect tab.texts(css(".refusal p")) == ["a.csv wasn't opened. It has 1 bad row.", unclosed]
}

test "among very many products, Mix's shares can read 0.0%" {
  var rows: List<Text> = ["2026-05-01,Urn,2,2000", "2026-05-02,Urn,1,1000"]
  for at in 0..500 {
    rows.extend(["2026-05-01,Tea {at},10,100", "2026-05-02,Tea {at},10,100"])
  }

  tab = tab_with("a.csv", file_of(rows))
  expect tab.texts(css(".ranking .product"))[0] == "Urn Share 0.0% → 0.0%, at $1,000.00"
}
