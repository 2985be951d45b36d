import test_tabs { css, open_tab }
import ./helpers { brush_over, click_segment, shown_dates }

test "periods and filters read back as they were written" (period: Period, filter: Filter) {
  expect read_period(period_text(period)) == period
  found = read_filter(filter_text(filter))
  expect all_segments.all(it => is_chosen(found, it) == is_chosen(filter, it))
}

test "the address shows someone else the same page" with test_tabs {
  set_time_limit(120s)
  tab = open_tab("/")
  tab.press_in("Comparison period", "left")
  click_segment(tab, "Tea")
  tab.click(css(".step.dropped"))
  other = open_tab(tab.address(), browser: "colleague")
  expect other.is_visible("Products dropped") and other.screen() == tab.screen()
}

test "Back undoes a click or a whole drag, and a drag that changed nothing isn't a step"
    with test_tabs {
  tab = open_tab("/")
  click_segment(tab, "Tea")
  brush_over(tab, "Base period", "2025-02-10", "2025-06-10")
  brush_over(tab, "Base period", "2025-04-10", "2025-04-12")
  tab.back()
  expect shown_dates(tab)[0] == "Oct 1 – Dec 31, 2025" and tab.has_text(css(".scope"), "Tea")
  tab.back()
  expect tab.has_text(css(".scope"), "All categories")
}

test "the parts of an address that make no sense are passed over" with test_tabs {
  tab = open_tab(
    "/?base=2025-03-01_2025-02-01&comparison=2026-12-01_2027-01-31&only=mars_west_west&step=luck"
  )
  expect shown_dates(tab) == ["Oct 1 – Dec 31, 2025", "Oct 1 – Dec 31, 2026"]
  expect tab.texts(css(".scope")) == ["West · All channels · All categories"]
  expect tab.is_visible("Products behind the mix step")
}
