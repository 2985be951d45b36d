import test_tabs { BrowserTab, css, open_tab, wait }

with test_tabs

test "the waterfall opens on the last two fourth quarters" {
  tab = open_tab("/")
  expect tab.texts(css(".step")) == [
    "Base $485,956.77",
    "Price +$17,746.55",
    "Volume −$19,603.70",
    "Mix −$28,737.53",
    "Added +$22,962.53",
    "Dropped −$22,313.34",
    "Comparison $456,011.28",
  ]
  expect tab.has_text(css("figcaption"), "The axis starts at $420k")
  expect tab.is_visible("The five steps add up to −$29,945.49.")
  expect tab.count(css(".bar.cut")) == 2
}

test "each bar is drawn between the right amounts on the axis" {
  set_time_limit(120s)
  tab = open_tab("/")
  tab.resize(1440, 900)
  wait(1s)
  expect tab.texts(css(".tick")) == ["$420k", "$440k", "$460k", "$480k", "$500k"]
  ticks = tab.bounding_boxes(css(".tick"))
  pixels_a_thousand = (ticks[0].y - ticks[4].y) / 80.0

  // These are each bar's bottom and top, in thousands of dollars.
  ends = [
    (420.0, 485.96), (485.96, 503.70), (484.10, 503.70), (455.36, 484.10), (455.36, 478.32),
    (456.01, 478.32), (420.0, 456.01),
  ]
  bars = tab.bounding_boxes(css(".step .bar"))
  for at, (bottom, top) in ends {
    expect (ticks[0].y - bars[at].y - (top - 420.0) * pixels_a_thousand).abs() < 1.5
    expect (bars[at].height - (top - bottom) * pixels_a_thousand).abs() < 1.0
  }
}
