import test_tabs { css, open_blank_tab, open_tab }
import ./helpers {
  filter_of, brush_over, point_at_date, shown_amounts, shown_dates, start_brushing,
}
import ./sample
import ./story { two_years }

with test_tabs

const opening_dates: List<Text> = ["Oct 1 – Dec 31, 2025", "Oct 1 – Dec 31, 2026"]

test "brushing each lane sets its period, and the waterfall follows" {
  set_time_limit(120s)
  tab = open_tab("/")
  brush_over(tab, "Base period", "2025-04-10", "2025-06-10")
  brush_over(tab, "Comparison period", "2026-06-20", "2026-05-05")
  expect shown_dates(tab) == ["Apr 1 – Jun 30, 2025", "May 1 – Jun 30, 2026"]
  expect tab.texts(css(".period h2")) == ["Base 91 days", "Comparison 61 days"]
  expect shown_amounts(tab) == [
    "$392,618.44", "+$14,469.97", "+$195.86", "−$126,596.34", "−$1,876.52", "+$21,494.92", "$0.00",
    "$300,306.33",
  ]
}

test "a period can be moved and stretched, and its band lies over its days" {
  set_time_limit(120s)
  tab = open_tab("/")
  brush_over(tab, "Base period", "2025-11-15", "2026-02-15")
  expect shown_dates(tab)[0] == "Jan 1 – Mar 31, 2026"
  tab.click("Days")
  brush_over(tab, "Base period", "2026-03-31", "2026-03-14")
  expect shown_dates(tab)[0] == "Jan 1 – Mar 14, 2026"

  // Those 73 days are a tenth of the lane, from its middle.
  (lane, band) = (tab.bounding_box("Base period"), tab.bounding_box(css(".base .band")))
  expect (band.x - lane.x - lane.width / 2.0).abs() < 0.5
  expect (band.width - lane.width / 10.0).abs() < 0.5
  expect (tab.bounding_box(css(".base .picked")).x - band.x).abs() < 0.5
}

test "a click outside the period picks a month, and a click on it changes nothing" {
  tab = open_tab("/")
  brush_over(tab, "Base period", "2025-11-15", "2025-11-15")
  brush_over(tab, "Base period", "2025-09-29", "2025-09-29")
  expect shown_dates(tab) == opening_dates
  point_at_date(tab, "Base period", "2025-02-15")
  tab.pointer_down()
  tab.pointer_up()
  expect shown_dates(tab)[0] == "Feb 1 – Feb 28, 2025"
}

test "the result follows a drag as it goes, and Escape puts it back" {
  tab = open_tab("/")
  before = shown_amounts(tab)
  start_brushing(tab, "Base period", "2025-04-10", "2025-06-10")
  expect shown_amounts(tab) != before
  tab.press("escape")
  point_at_date(tab, "Base period", "2025-07-10")
  tab.pointer_up()
  expect shown_dates(tab) == opening_dates and shown_amounts(tab) == before
}

test "a drag past the end of the lane stops at the first day" {
  tab = open_tab("/")
  start_brushing(tab, "Base period", "2025-04-10", "2025-03-10")
  tab.point_at("Base period", -60.0, 150.0)
  tab.pointer_up()
  expect shown_dates(tab) == ["Jan 1 – Apr 30, 2025", opening_dates[1]]
}

test "a touch that the browser takes over changes nothing" {
  tab = open_blank_tab()
  tab.add_touch_screen()
  tab.visit("/")
  tab.finger_down("Base period", 20.0, 20.0)
  tab.finger_move("Base period", 120.0, 20.0)
  expect shown_dates(tab) != opening_dates
  tab.cancel_touch()
  expect shown_dates(tab) == opening_dates
}

test "the arrow keys move a period by what it snaps to" {
  tab = open_tab("/")
  tab.press_in("Base period", "right")
  tab.click("Weeks")
  tab.press_in("Comparison period", "right")
  tab.press_in("Comparison period", "left")
  expect shown_dates(tab) == ["Nov 1, 2025 – Jan 31, 2026", "Sep 24 – Dec 24, 2026"]
}

test "pointing at a day shows its revenue" {
  tab = open_tab("/")
  point_at_date(tab, "Base period", "2025-03-14")
  expect tab.texts(css(".readout")) == ["Mar 14, 2025: $4,263.28"]
}

test "a flag on the timeline says what happened that day" {
  tab = open_tab("/")
  tab.click("Price rise")
  expect tab.is_visible("Feb 2, 2026: Single origins go up by 9%, and blends by 6%.")
}

test "a period that's let go off the lane stays there, and stops following the pointer" {
  tab = open_tab("/")
  start_brushing(tab, "Base period", "2025-11-15", "2025-08-15")
  tab.point_at("Base period", 5.0, 300.0)
  tab.pointer_up()
  point_at_date(tab, "Base period", "2026-06-10")
  expect shown_dates(tab) == ["Jan 1 – Mar 31, 2025", opening_dates[1]]
}

test "a second finger takes over, and the first one's drag is dropped" {
  tab = open_blank_tab()
  tab.add_touch_screen()
  tab.visit("/")
  tab.finger_down("Base period", 20.0, 20.0)
  tab.finger_move("Base period", 120.0, 20.0)
  tab.finger_down("Comparison period", 5.0, 20.0, finger: 2)
  tab.finger_up()
  tab.finger_up(finger: 2)
  expect shown_dates(tab) == [opening_dates[0], "Jan 1 – Jan 31, 2025"]
}

test "a right click on a lane picks nothing" {
  tab = open_tab("/")
  point_at_date(tab, "Base period", "2025-02-15")
  tab.right_click("Base period")
  expect shown_dates(tab) == opening_dates
}

test "each lane draws the curve of the orders that pass the filter" {
  set_time_limit(120s)
  tab = open_tab("/")
  helpers.click_segment(tab, "West")
  west = trend.smoothed(trend.daily_revenue(sample.book(), filter_of(regions: [:west])))

  for side in Side.all {
    expect tab.attribute(css(".lane.{side.name} .whole"), "points")
      == trend.outline(west, two_years, two_years)
  }
}

const black_fridays = "/?base=2025-11-24_2025-11-30&comparison=2026-11-23_2026-11-29"

test "a hand that slips on a week's edge doesn't turn it into a month" {
  tab = open_tab(black_fridays)
  brush_over(tab, "Base period", "2025-11-24", each("2025-11-23", "2025-11-26"))
  expect shown_dates(tab)[0] == "Nov 24 – Nov 30, 2025"
}

test "on a phone, an edge that's pulled to the left doesn't go to the right" {
  tab = open_tab("/")
  tab.resize(360, 800)
  brush_over(tab, "Base period", "2025-10-19", "2025-10-17")
  expect shown_dates(tab) == opening_dates
}

test "an edge that's held from a little way off can still be pulled to the first day" {
  tab = open_tab("/")
  tab.click("Days")
  start_brushing(tab, "Base period", "2025-09-28", "2025-09-18")
  expect shown_dates(tab)[0] == "Sep 21 – Dec 31, 2025"
  tab.point_at("Base period", -10.0, 20.0)
  tab.pointer_up()
  expect shown_dates(tab)[0] == "Jan 1 – Dec 31, 2025"
}

test "the browser's key for Back doesn't move a period" {
  tab = open_tab("/")
  tab.press_in("Base period", "alt+left")
  expect shown_dates(tab) == opening_dates
}

test "on a timeline of five days, an edge can be stretched, and a click beside it picks a day" {
  set_time_limit(120s)
  (tab, days) =
    (helpers.tab_with("tea.csv", helpers.tea), periods.during("2026-05-01", "2026-05-05"))
  tab.click("Days")
  tab.point_at("Base period", tab.bounding_box(css(".base .band")).width - 2.0, 20.0)
  tab.pointer_down()
  point_at_date(tab, "Base period", "2026-05-03", timeline: days)
  tab.pointer_up()
  expect shown_dates(tab)[0] == "May 1 – May 3, 2026"
  expect tab.texts(css(".readout")) == ["May 3, 2026: $9.00"]
  brush_over(tab, "Base period", "2026-05-04", "2026-05-04", timeline: days)
  expect shown_dates(tab)[0] == "May 4, 2026"
}
