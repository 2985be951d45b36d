import test_tabs { css, open_tab }
import ./helpers { shown_dates }

with test_tabs

test "exact dates can be typed" {
  set_time_limit(120s)
  tab = open_tab("/")
  tab.click(css(".comparison .dates"))
  tab.type("First day", "2026-03-09")
  tab.type("Last day", "2026-03-09")
  tab.click("Use these dates")
  expect shown_dates(tab) == ["Oct 1 – Dec 31, 2025", "Mar 9, 2026"]
  expect tab.is_visible("Unequal periods: 92 days against 1.") and not tab.is_visible("First day")
}

test "dates that are backward, missing or out of range are refused, and then forgotten" {
  set_time_limit(120s)
  tab = open_tab("/")
  tab.click(css(".base .dates"))
  tab.type("First day", "2026-01-01")
  tab.click("Use these dates")
  expect tab.is_visible("The last day is before the first.")
  for date in ["2024-12-31", ""] {
    tab.type("First day", date)
    tab.click("Use these dates")
    expect tab.is_visible("Give two dates in Jan 1, 2025 – Dec 31, 2026.")
  }

  tab.press("escape")
  expect shown_dates(tab)[0] == "Oct 1 – Dec 31, 2025"
  tab.click(css(".base .dates"))
  expect tab.value("First day") == "2025-10-01"
}

test "a ready-made comparison sets both periods, and keeps the filter" {
  tab = open_tab("/?only=tea")
  tab.click("Compare")
  tab.click("2025 to 2026")
  expect shown_dates(tab) == ["Jan 1 – Dec 31, 2025", "Jan 1 – Dec 31, 2026"]
  expect tab.has_text(css(".scope"), "Tea")
}
