import test_tabs { BrowserTab, css, open_tab, wait }
import ./helpers { cents, file_of, shown_amounts, tab_with }
import ./steps { Step }

with test_tabs

test "the waterfall opens on the last two fourth quarters" {
  tab = open_tab("/")
  expect tab.texts(css(".step")) == [
    "Base $485,956.77",
    "Price +$14,760.32",
    "Channel +$2,986.22",
    "Volume −$19,603.70",
    "Mix −$28,737.52",
    "Added +$22,962.53",
    "Dropped −$22,313.34",
    "Comparison $456,011.28",
  ]
  expect tab.has_text(css("figcaption"), "The axis starts at $420k")
  expect tab.is_visible("The six steps add up to −$29,945.49.")
  expect tab.count(css(".bar.cut")) == 2
}

test "each bar is drawn between the right amounts on the axis" {
  set_time_limit(120s)
  tab = open_tab("/")
  tab.resize(1440, 900)
  wait(1s)
  expect tab.texts(css(".tick")) == ["$420k", "$440k", "$460k", "$480k", "$500k"]
  ticks = tab.bounding_boxes(css(".tick"))
  pixels_a_thousand = (ticks[0].y - ticks[4].y) / 80.0

  // These are each bar's bottom and top, in thousands of dollars.
  ends = [
    (420.0, 485.96), (485.96, 500.72), (500.72, 503.70), (484.10, 503.70), (455.36, 484.10),
    (455.36, 478.32), (456.01, 478.32), (420.0, 456.01),
  ]
  bars = tab.bounding_boxes(css(".step .bar"))
  for at, (bottom, top) in ends {
    expect (ticks[0].y - bars[at].y - (top - 420.0) * pixels_a_thousand).abs() < 1.5
    expect (bars[at].height - (top - bottom) * pixels_a_thousand).abs() < 1.0
  }
}

// There's a screen for each kind of axis. `low` and `high` are its first and last ticks, in
// dollars.
table Screen | low: F64   | high: F64   | ticks: Str                         | address: Str {
  cut        | 420_000.0  | 500_000.0   | "$420k $440k $460k $480k $500k"    | "/"
  from_zero  | 0.0        | 500_000.0   | "$0 $100k $200k $300k $400k $500k" | "/?base=2026-10-01_2026-10-31&comparison=2025-10-01_2025-12-31"
  below_zero | -500_000.0 | 1_500_000.0 | "−$500k $0 $500k $1M $1.5M"        | "/?base=2026-03-01_2026-03-07&comparison=2025-01-01_2025-12-31"
}

// A bar is never drawn shorter than this many pixels, so that it can be seen.
const shortest_bar = 2.0

fn Screen.open(self, width: Int) -> BrowserTab {
  tab = open_tab(@address)
  tab.resize(width, 900)
  wait(1s)
  tab
}

// Each bar's lower and upper end, in dollars from the axis's start, going by the printed amounts.
fn Screen.bar_ends(self, tab: BrowserTab) -> List<(F64, F64)> {
  dollars = shown_amounts(tab).map(it => F64(cents(it)) / 100.0)
  List.filled_by(Step.all.size, at => {
    from = if Step.all[at].is_total { 0.0 } else { dollars[..at].sum() }
    to = from + dollars[at]
    (max(min(from, to) - @low, 0.0), max(from, to) - @low)
  })
}

fn is_near(pixels: F64, expected: F64) -> Bool { (pixels - expected).abs() < 0.25 }

test "upright, each bar lies between its amounts on any kind of axis" {
  set_time_limit(120s)
  screen = each(Screen.cut, :from_zero, :below_zero)
  tab = screen.open(1440)
  expect tab.texts(css(".tick")).join(" ") == screen.ticks
  ticks = tab.bounding_boxes(css(".tick")).map(it => it.y + it.height)
  length = ticks[0] - ticks[ticks.size - 1]
  for at, tick in ticks {
    expect is_near(ticks[0] - tick, length * F64(at) / F64(ticks.size - 1))
  }

  scale = length / (screen.high - screen.low)
  (bars, amounts) =
    (tab.bounding_boxes(css(".step .bar")), tab.bounding_boxes(css(".step .amount")))
  for at, (bottom, top) in screen.bar_ends(tab) {
    expect is_near(ticks[0] - bars[at].y, top * scale)
    expect is_near(bars[at].height, max((top - bottom) * scale, shortest_bar))
    expect is_near(amounts[at].y + amounts[at].height, bars[at].y)
    expect at == 0 or bars[at].x > bars[at - 1].x + bars[at - 1].width
  }
}

test "on a phone, the bars lie on their side and share one scale, on any kind of axis" {
  set_time_limit(120s)
  screen = each(Screen.cut, :from_zero, :below_zero)
  tab = screen.open(360)
  (bars, ends) = (tab.bounding_boxes(css(".step .bar")), screen.bar_ends(tab))
  (names, amounts) =
    (tab.bounding_boxes(css(".step .name")), tab.bounding_boxes(css(".step .amount")))

  // There are no ticks here, so the last bar sets the scale.
  track = tab.bounding_box(css(".step.comparison .track"))
  last = Int(Step.comparison)
  scale = (bars[last].x + bars[last].width - track.x) / ends[last].1
  expect bars.any(bar => bar.x + bar.width > track.x + 0.9 * track.width)
  for at, (left, right) in ends {
    (name, bar, amount) = (names[at], bars[at], amounts[at])
    expect is_near(bar.x - track.x, left * scale)
    expect is_near(bar.width, max((right - left) * scale, shortest_bar))

    // Each is on a row of its own, between its name and its amount.
    expect at == 0 or bar.y > bars[at - 1].y + bars[at - 1].height
    expect name.x + name.width <= bar.x and bar.x + bar.width <= amount.x
    expect [name, amount].all(it => it.y < bar.y < bar.y + bar.height < it.y + it.height)
  }
}

test "the totals are marked as cut, and the caption says so, just when the axis starts above zero" {
  set_time_limit(120s)
  screen = each(Screen.cut, :from_zero, :below_zero)
  tab = screen.open(360)
  expect tab.count(css(".bar.cut")) == if screen.low > 0.0 { 2 } else { 0 }
  expect tab.has_text(css("figcaption"), "The axis starts at") == (screen.low > 0.0)
}

test "a cause's bar is marked as a gain, a loss or neither" {
  set_time_limit(120s)
  tab = open_tab(Screen.below_zero.address)
  expect tab.texts(css(".step:has(.bar.up)")) == ["Volume +$1,660,779.11", "Added +$71,508.91"]
  expect tab.texts(css(".step:has(.bar.down)"))
    == ["Price −$95,317.41", "Channel −$6,262.96", "Mix −$2,195.91"]
  expect tab.texts(css(".step:has(.bar.flat)")) == ["Dropped $0.00"]
}

// The lines are pseudo-elements, which can't be measured, so this reads the style that places them.
test "the line to the next bar leaves from the top of a gain, and from the bottom of a loss" {
  tab = open_tab("/")
  for (step, edge) in [
    ("base", "end"), ("price", "end"), ("volume", "start"), ("dropped", "start"),
  ] {
    style = tab.attribute(css(".step.{step}"), "style") else panic("it has a style")
    expect percent_in(style, "level") == percent_in(style, edge)
  }
}

fn percent_in(style: Str, property: Str) -> Text {
  rest = style.cut_text("--{property}:").1 else panic("there's no {property} in {style}")
  rest.cut('%').0
}

test "a laptop's opening screen has all eight bars in view, with their names and amounts" {
  set_time_limit(120s)
  tab = open_tab(each("/", "/?rounding=dollars"))
  for (width, height) in [(1280, 720), (1265, 720), (1366, 768), (1280, 801), (1440, 900)] {
    tab.resize(width, height)
    wait(1s)
    boxes = tab.bounding_boxes(css(".step :is(.name, .bar, .amount)"))
    expect boxes.size == 3 * 8
    for box in boxes {
      expect 0.0 <= box.x < box.x + box.width <= F64(width)
      expect 0.0 <= box.y < box.y + box.height <= F64(height)
    }
  }
}

test "no label runs into another or into a bar, on any screen, even with the longest amounts" {
  set_time_limit(120s)
  expect_labels_apart(
    open_tab(
      each("/", "/?base=2026-09-30_2026-10-29&comparison=2025-01-01_2026-12-31&step=comparison")
    )
  )
}

const with_channels = "date,product,channel,units,price"

test "nor do the labels of a file whose amounts run to millions, billions or trillions" {
  set_time_limit(120s)
  (units, price) = each((10_000, 90), (16_000_000, 4), (99_000_000, 100_000))
  rows = [
    "1/1/2026,A,x,100,{price}", "1/1/2026,A,y,100,0", "1/1/2026,B,y,100,0",
    "1/1/2026,D,y,11000,{price}",
    "1/2/2026,A,x,{units},1", "1/2/2026,B,y,1,0", "1/2/2026,C,y,11000,{price}",
  ]
  expect_labels_apart(tab_with("a.csv", file_of(rows, columns: with_channels)))
}

test "nor do they with six figures in every bar, which is the most that stays upright" {
  set_time_limit(120s)
  rows = [
    "1/1/2026,A,x,1000,200", "1/1/2026,A,y,1000,0",
    "1/1/2026,B,y,2000,0", "1/1/2026,D,y,1000,200", "1/2/2026,A,x,6000,100", "1/2/2026,B,y,1,0",
    "1/2/2026,C,y,1000,200",
  ]
  tab = tab_with("a.csv", file_of(rows, columns: with_channels))
  expect shown_amounts(tab).all(it => cents(it).abs() >= 100_000_00)
  expect tab.count(css(".waterfall.long-amounts")) == 0
  expect_labels_apart(tab)
}

fn expect_labels_apart(tab: BrowserTab) {
  // The chart is at its narrowest upright at 600.
  for width in [320, 390, 600, 992, 1248, 1280, 1600] {
    tab.resize(width, 720)
    wait(1s)
    panel = tab.bounding_box(css(".result"))
    boxes = tab.bounding_boxes(css(".tick span, .step :is(.name, .bar, .amount)"))
    for at, box in boxes {
      expect box.width == 0.0 or panel.x < box.x < box.x + box.width < panel.x + panel.width
      for other in boxes[..at] {
        across = min(box.x + box.width, other.x + other.width) - max(box.x, other.x)
        down = min(box.y + box.height, other.y + other.height) - max(box.y, other.y)
        expect min(across, down) < 0.25
      }
    }

    for step in Step.all {
      expect not tab.overflows_horizontally(css(".step.{step.name} .name"))
      expect not tab.overflows_horizontally(css(".step.{step.name} .amount"))
    }
  }
}
