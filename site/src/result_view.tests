import test_tabs { css, open_tab }
import ./helpers { shown_chart, shown_dates }
import ./steps { causes }

with test_tabs

test "the result says how far revenue fell, and why" {
  tab = open_tab("/")
  expect tab.texts(css(".result header > *")) == ["Revenue fell $29,945.49", "−6.2%"]
  expect tab.texts(css(".reasons")) == [
    "We lost $28,737.52 to a shift toward cheaper products, $22,313.34 to products sold only in "
      + "the base period and $19,603.70 to fewer units. We gained $22,962.53 from products sold "
      + "only in the comparison period, $14,760.32 from higher prices and $2,986.22 from a shift "
      + "toward dearer channels.",
  ]
  expect tab.count(css(".caution")) == 0
}

test "unequal periods are flagged beside the result, until they're evened out" {
  set_time_limit(120s)
  tab = open_tab("/")
  tab.press_in("Base period", "left")
  expect tab.texts(css(".result .caution p")) == [
    "Unequal periods: 91 days against 92. Length alone moves volume. "
      + "Per day, revenue went from $4,834.43 to $4,956.64.",
  ]
  tab.click("Make the base 92 days")
  expect shown_dates(tab) == ["Sep 1 – Dec 1, 2025", "Oct 1 – Dec 31, 2026"]
  expect tab.count(css(".caution")) == 0
}

test "February is made as long as March without running into it" {
  tab = open_tab("/?base=2026-02-01_2026-02-28&comparison=2026-03-01_2026-03-31")
  tab.click("Make the base 31 days")
  expect shown_dates(tab) == ["Jan 29 – Feb 28, 2026", "Mar 1 – Mar 31, 2026"]
  expect tab.count(css(".caution")) == 0
}

test "a base with no room before the comparison grows into it, and that's flagged" {
  tab = open_tab("/?base=2025-01-01_2025-01-10&comparison=2025-01-11_2025-02-10")
  tab.click("Make the base 31 days")
  expect shown_dates(tab) == ["Jan 1 – Jan 31, 2025", "Jan 11 – Feb 10, 2025"]
  expect tab.texts(css(".caution b")) == ["The periods share 21 days."]
}

test "periods that overlap are flagged, and a period doesn't differ from itself" {
  tab = open_tab("/?base=2026-10-01_2026-12-31")
  expect tab.texts(css(".caution b")) == ["The periods share 92 days."]
  expect tab.is_visible("Revenue didn't change")
  expect causes.all(it => shown_chart(tab).text(it) == "$0.00")
}

test "with no orders there's advice in place of a chart" {
  tab = open_tab(
    "/?base=2025-01-01_2025-01-01&comparison=2025-01-02_2025-01-02&only=midwest_wholesale_gear"
  )
  expect tab.is_visible("Try longer periods, or fewer filters.") and tab.count(css(".step")) == 0
  tab.click("All regions")
  expect tab.is_visible("Revenue rose $64.80") and tab.count(css(".step")) == 8
}

test "the flag on unequal periods lies between the headline and the chart, on any screen" {
  set_time_limit(120s)
  tab = open_tab("/?base=2025-10-01_2025-10-31")
  for width in [360, 1024, 1440] {
    tab.resize(width, 900)
    (headline, flag) = (tab.bounding_box(css(".result h2")), tab.bounding_box(css(".caution b")))
    expect headline.y + headline.height <= flag.y
    expect flag.y + flag.height <= tab.bounding_box(css(".waterfall")).y
  }
}

test "no shift between products is reported when every product kept its share" {
  // House Blend went from 21 units to 15, and Breakfast Roast from 14 to 10.
  tab = open_tab(
    "/?base=2026-08-27_2026-08-27&comparison=2025-04-26_2025-04-26&only=midwest_blends"
  )
  expect shown_chart(tab).text(:mix) == "$0.00"
  expect tab.is_visible("No product adds to this step.")
}

test "tea outside Online, whose prices never changed, has no price effect" {
  tab = open_tab("/?only=shops_grocery_wholesale_tea&step=price")
  expect tab.texts(css(".step.price")) == ["Price $0.00"]
  expect tab.has_text(css(".reasons"), "$184.27 from a shift toward dearer channels")
  expect tab.is_visible("No product adds to this step.")
}

test "brewing gear, whose only change was a bigger sale, lost to lower prices" {
  tab = open_tab("/?only=gear")
  expect tab.has_text(css(".reasons"), "$551.01 to lower prices")
  expect tab.texts(css(".step.channel")) == ["Channel +$630.82"]
}

test "one channel alone has no shift between channels" {
  tab = open_tab("/?only=grocery&step=channel")
  expect tab.texts(css(".step.price, .step.channel")) == ["Price +$5,298.10", "Channel $0.00"]
  expect tab.is_visible("Products behind the channel step")
  expect tab.is_visible("No product adds to this step.")
}

test "a channel that's new to a product is a shift between channels, and adds no product" {
  tab = open_tab("/?base=2025-08-25_2025-08-25&comparison=2026-08-24_2026-08-24&only=west_cold")
  expect tab.texts(css(".step.price, .step.added")) == ["Price $0.00", "Added $0.00"]
  for (step, amount) in [("channel", "−$33.32"), ("volume", "+$34.00")] {
    tab.click(css(".step.{step}"))
    expect tab.address().ends_with("&step={step}")
    expect tab.has_text(css(".ranking .product"), "Cold Brew Concentrate")
    expect tab.texts(css(".ranking td .amount")) == [amount]
  }
}
