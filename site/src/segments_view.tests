import test_tabs { css, open_tab }
import ./helpers { cents, click_segment, shown_amounts, shown_chart }

with test_tabs

test "clicks narrow the result, and each list goes by the other lists' filters" {
  set_time_limit(120s)
  tab = open_tab("/")
  for name in ["West", "South", "Grocery"] { click_segment(tab, name) }
  expect tab.texts(css(".scope")) == ["South, West · Grocery · All categories"]
  expect shown_amounts(tab) == [
    "$82,576.87", "+$2,276.20", "$0.00", "−$30,930.39", "−$3,140.20", "+$2,794.62", "−$4,086.06",
    "$49,491.04",
  ]
  expect tab.texts(css(".regions .segment"))
    == ["Northeast −$463.74", "South +$5,025.30", "Midwest +$1,325.51", "West −$38,111.13"]
}

test "for each segment, the steps on the screen add up to the change that's beside its name" {
  set_time_limit(120s)
  tab = open_tab("/")
  changes = tab.texts(css(".segment .amount"))
  expect changes.size == 13
  for at, name in tab.texts(css(".segment .name")) {
    click_segment(tab, name)
    chart = shown_chart(tab)
    expect chart.sum_of_causes() == cents(changes[at])
    expect chart.change() == cents(changes[at])
    click_segment(tab, name)
  }
}

test "with choices in every list, the chosen names' changes add up to the steps on the screen" {
  set_time_limit(120s)
  tab = open_tab("/?only=west_grocery_blends")
  for name in ["South", "Online", "Tea", "West", "Wholesale", "Blends", "Grocery"] {
    click_segment(tab, name)
    change = shown_chart(tab).sum_of_causes()
    for list in Dimension.all {
      chosen = tab.texts(css(".{list.name} .segment[aria-pressed=true] .amount"))
      expect chosen.sum(it => cents(it)) == change and change != 0
    }
  }
}

test "with choices in the other lists, a click moves the result by the change beside its name" {
  set_time_limit(120s)
  tab = open_tab("/?only=west_grocery_blends")
  names = tab.texts(css(".segment .name"))
  for name in ["Midwest", "Own shops", "Cold brew", "Northeast", "Online", "Brewing gear"] {
    promised = cents(tab.texts(css(".segment .amount"))[names.find(name) else panic("it's listed")])
    before = shown_chart(tab).sum_of_causes()
    click_segment(tab, name)
    expect shown_chart(tab).sum_of_causes() == before + promised and promised != 0
  }
}

test "clearing one list leaves the others" {
  tab = open_tab("/")
  for name in ["West", "South", "Online", "Tea"] { click_segment(tab, name) }
  tab.click("All regions")
  expect tab.texts(css(".segment[aria-pressed=true] .name")) == ["Online", "Tea"]
  tab.click("All categories")
  expect tab.texts(css(".scope")) == ["All regions · Online · All categories"]
}

test "the timeline follows the filter" {
  tab = open_tab("/")
  click_segment(tab, "West")
  helpers.point_at_date(tab, "Base period", "2025-03-14")
  expect tab.texts(css(".readout")) == ["Mar 14, 2025: $1,369.18"]
}

test "the regions' bars share a scale, with losses left of zero and gains right of it" {
  tab = open_tab("/")
  track = tab.bounding_boxes(css(".regions .meter"))[0]
  [_, south, _, west] = tab.bounding_boxes(css(".regions .meter span")) else panic("there are four")

  // The West lost $39,492.90, and the South gained $13,921.44.
  zero = track.x + track.width * 39_492.90 / 53_414.34
  expect (west.x - track.x).abs() < 0.5 and (west.x + west.width - zero).abs() < 0.5
  expect (south.x - zero).abs() < 0.5 and (south.width + west.width - track.width).abs() < 0.5
}
