import test_tabs { becomes_true, css, open_tab, wait }
import ./helpers {
  choose_file, open_file, click_segment, point_at_date, shop, shown_chart, shown_dates,
  shown_result, start_brushing, tab_with, tea,
}
import ./periods
import ./steps { Step }

with test_tabs

const kestrels: List<Text> = [
  "Kestrel Coffee · 28,728 made-up order lines",
  "Revenue fell $29,945.49",
]

const shops: List<Text> = ["shop.csv · 7 order lines", "Revenue rose $19.50"]
const teas: List<Text> = ["tea.csv · 4 order lines", "Revenue rose $2,980.00"]

test "after a reload the page asks for the file, and then answers the address's question" {
  set_time_limit(120s)
  tab = tab_with("shop.csv", shop)
  click_segment(tab, "North_West & Isles")
  tab.click(css(".step.price"))
  tab.reload()
  expect tab.is_visible("Open shop.csv to see this answer")
  expect ["$", "Kestrel", "Copy summary", "Download CSV"].all(it => not tab.screen().contains(it))
  open_file(tab, "shop.csv", shop)
  expect shown_chart(tab).totals() == ("$150.00", "$232.00")
  expect tab.is_visible("Products behind the price step") and tab.count(css(".damaged-link")) == 0

  // The same goes for a new version of the file, whether or not the old one is open.
  if each(true, false) { tab.reload() }
  open_file(tab, "shop.csv", shop.replace("North_West & Isles", "North"))
  expect shown_result(tab) == shops
  expect tab.texts(css(".damaged-link b")) == ["Part of this link couldn't be read: the filter."]
  hers = tab.screen()
  tab.click("Use the sample")
  expect tab.screen() == open_tab("/", browser: "colleague").screen()
  tab.back()
  expect tab.screen() == hers
  tab.forward()
  expect shown_result(tab) == kestrels
}

test "an address whose file is empty is about the sample" {
  expect shown_result(open_tab("/?file=")) == kestrels
}

test "periods that no longer fit the file fall back to its opening ones, with a notice" {
  tab = open_tab("/?file=tea.csv&base=2026-04-30_2026-05-01&comparison=2026-05-03_2026-05-03")
  open_file(tab, "tea.csv", tea)
  expect shown_dates(tab) == ["May 1 – May 2, 2026", "May 3, 2026"]
  expect tab.texts(css(".damaged-link b"))
    == ["Part of this link couldn't be read: the base period."]
}

test "another file starts afresh, and Back asks for the one that it replaced" {
  set_time_limit(120s)
  tab = tab_with("shop.csv", shop)
  click_segment(tab, "(none)")
  open_file(tab, "tea.csv", tea)
  expect shown_result(tab) == teas and tab.has_text(css(".scope"), "All regions")
  tab.back()
  expect tab.is_visible("Open shop.csv to see this answer") and not tab.screen().contains("$")
  tab.forward()
  expect shown_result(tab) == teas
}

test "any file's name, and any name in a filter, comes back from the address" {
  set_time_limit(120s)
  (name, text) = ("Q1 50% + #2 & é?.csv", shop.replace(",,Web", ",\"a+b%20=#~1_,\n\u{1}日本\",Web"))
  tab = tab_with(name, text)
  tab.click(css(".regions .segment", showing: "日本"))
  before = tab.screen()
  expect tab.is_visible("Revenue rose $50.50")
  tab.reload()
  open_file(tab, name, text)
  expect tab.screen() == before
}

test "of two files that are chosen at once, the later is opened" {
  tab = open_tab("/")
  choose_file(tab, "shop.csv", shop)
  choose_file(tab, "tea.csv", tea)
  wait(1s)
  expect shown_result(tab) == teas
  tab.back()
  expect shown_result(tab) == kestrels
}

test "going to the sample gives up on a file that's being read" {
  tab = tab_with("shop.csv", shop)
  choose_file(tab, "tea.csv", tea)
  tab.click("Use the sample")
  wait(1s)
  expect shown_result(tab) == kestrels
}

test "a drag and a hover are dropped when the timeline is replaced under them" {
  set_time_limit(120s)
  tab = tab_with("tea.csv", tea)
  tab.click("Use the sample")
  start_brushing(tab, "Base period", "2025-04-10", "2025-06-10")
  tab.back()
  expect shown_result(tab) == teas
  point_at_date(tab, "Base period", "2025-07-10")
  tab.pointer_up()
  expect shown_result(tab) == teas and tab.address() == "/?file=tea.csv"
}

test "a drag is dropped when Back takes its lane away" {
  set_time_limit(120s)
  tab = open_tab("/?file=tea.csv")
  tab.click("Use the sample")
  start_brushing(tab, "Base period", "2025-04-10", "2025-06-10")
  tab.back()
  tab.pointer_up()
  tab.forward()
  expect shown_result(tab) == kestrels
}

test "random use doesn't break the page while a file is open" {
  set_time_limit(120s)
  tab_with("a.csv", each(shop, tea)).run_random_steps(40)
}

test "a file at every limit on size opens, and its steps add up as a period is dragged" {
  set_time_limit(300s)
  tab = open_tab("/")
  choose_file(tab, "full.csv", helpers.FullFile {}.text())
  expect tab.is_visible("Reading full.csv…")
  expect becomes_true(30s, () => tab.is_visible("full.csv · 200,000 order lines"))
  timeline = periods.during("2021-01-01", "2025-12-28")
  helpers.brush_over(tab, "Base period", "2021-01-10", "2023-06-10", timeline: timeline)
  tab.click(css(".step.channel"))
  expect tab.is_visible("Products behind the channel step")
  helpers.brush_over(tab, "Comparison period", "2023-07-10", "2025-12-10", timeline: timeline)
  expect shown_dates(tab) == ["Jan 1, 2021 – Jun 30, 2023", "Jul 1, 2023 – Dec 28, 2025"]
  exact = shown_chart(tab)
  expect exact.sum_of_causes() == exact.change()
  expect tab.texts(css(".ranking footer")) == ["2,000 products in all {exact.text(:channel)}"]
  tab.click("Whole dollars")
  dollars = shown_chart(tab)
  expect dollars.sum_of_causes() == dollars.change()
  for step in Step.all {
    expect (100 * dollars.amount(step) - exact.amount(step)).abs() < 100
  }
}
