import test_tabs { BrowserTab, css, open_tab, wait }
import ./helpers

with test_tabs

test "the method can be read and put away" {
  tab = open_tab("/")
  tab.click("Method")
  expect tab.texts(css("dialog dt")) == ["Price", "Channel", "Volume", "Mix", "Added", "Dropped"]
  tab.press("escape")
  expect tab.count(css("dialog")) == 0
}

test "on a screen that's too short for it, the method opens at its beginning" {
  tab = open_tab("/")
  (width, height) = each((360, 640), (800, 360))
  tab.resize(width, height)
  tab.click("Method")
  wait(1s)
  expect tab.bounding_box(css("dialog h2")).y > tab.bounding_box(css("dialog")).y
}

test "the page, and the amounts in its ranking, fit a phone, a tablet and a desktop" {
  set_time_limit(120s)
  tab = open_tab("/?base=2025-01-01_2026-06-30")
  for width in [360, 1024, 1280] {
    tab.resize(width, 800)
    wait(1s)
    expect not tab.overflows_horizontally(css("html"))
    panel = tab.bounding_box(css(".ranking"))
    cell = tab.bounding_boxes(css(".ranking td:has(.amount)"))[0]
    expect cell.width > 100.0 and cell.x + cell.width <= panel.x + panel.width
  }
}

test "random use doesn't break the page" {
  set_time_limit(120s)
  open_tab("/").run_random_steps(60)
}

test "whatever is colored as a gain has a plus sign, and as a loss a minus" {
  tab = open_tab("/")
  for panel in [".filters", ".result", ".ranking"] {
    for (tone, sign) in [(".up", "+"), (".down", "−")] {
      figures = tab.texts(css("{panel} :is({tone} .amount, .amount{tone}, .percent{tone})"))
      expect not figures.is_empty() and figures.all(it => it.starts_with(sign))
    }
  }
}

test "wherever the focus is, an arrow that's pressed with Alt, Ctrl or Cmd changes no choice" {
  set_time_limit(120s)
  tab = open_tab("/")
  tab.focus("Open a file")

  // That's the page's first control, and this is its last.
  while not tab.is_focused(css("th button", text: "Effect")) {
    for modifier in ["alt", "ctrl", "meta"] {
      for arrow in ["left", "right"] {
        tab.press("{modifier}+{arrow}")
        expect tab.address() == "/"
      }
    }

    tab.press("tab")
  }
}

fn expect_within(tab: BrowserTab, panel: Str, parts: Str) {
  (outer, boxes) = (tab.bounding_box(css(panel)), tab.bounding_boxes(css("{panel} :is({parts})")))
  expect not boxes.is_empty()
  for box in boxes {
    expect outer.x <= box.x < box.x + box.width <= outer.x + outer.width
  }
}

test "on a phone, every list's names and amounts show without sideways scrolling" {
  set_time_limit(120s)
  tab = open_tab("/")
  for width in [320, 390, 600] {
    tab.resize(width, 800)
    expect not tab.overflows_horizontally(css("html"))
      and not tab.overflows_horizontally(css(".groups"))
    expect_within(tab, ".filters", "h2, .name, .amount")
  }
}

test "on a phone the result and its switch come before the lists, and on a tablet after them" {
  set_time_limit(120s)
  tab = open_tab(each("/", "/?rounding=dollars"))
  for (width, panels) in [
    (390, ["timeline", "result", "filters", "ranking"]),
    (768, ["timeline", "filters", "result", "ranking"]),
    (320, ["timeline", "result", "filters", "ranking"]),
  ] {
    tab.resize(width, 844)
    wait(1s)
    boxes = panels.map(it => tab.bounding_box(css(".panel.{it}")))
    for at in 1..boxes.size { expect boxes[at - 1].y + boxes[at - 1].height <= boxes[at].y }
    expect not tab.overflows_horizontally(css("html"))
    expect_within(tab, ".result", ".scope, .rounding, h2")
  }

  tab.resize(390, 844)
  wait(1s)
  for box in tab.bounding_boxes(css(".result :is(.rounding, h2)")) {
    expect 0.0 < box.y < box.y + box.height < 844.0
  }

  tab.focus(css(".step.comparison"))
  tab.press("tab")
  expect tab.is_focused(css(".segment", showing: "Northeast"))
}

test "long names, full lists, sixty months and huge amounts don't break the layout" {
  set_time_limit(120s)
  long = "W".repeat(120)
  text = helpers.FullFile { lines: 4000 }.text()
    + "11/1/2024,Region 1,Channel 1,Category 1,Product 1,1,100000\n11/1/2025,Region 1,Channel 1,Category 1,Product 1,90000000,1"
  chosen = List.filled_by(59, at => "regions.Region{long}{at}").join("_")
  tab = open_tab("/?file={long}.csv&only={chosen}&step=price")
  expect not tab.overflows_horizontally(css("html"))
  helpers.open_file(tab, "{long}.csv", text.replace(" ", long))
  helpers.open_file(tab, "{long}.csv", helpers.bad_shop.replace("15/2/2023", long))
  for width in [320, 700, 1024, 1280] {
    tab.resize(width, 800)
    wait(1s)
    for part in ["html", ".regions .names", ".scope", ".products", ".products .amount"] {
      expect not tab.overflows_horizontally(css(part))
    }

    expect_within(tab, ".filters", ".name, .amount")
    expect_within(tab, ".ranking", ".product, small, .amount")
    expect tab.bounding_box(css(".filters")).height < 900.0
      and tab.bounding_box(css(".scope")).height < 80.0
    labels = tab.bounding_boxes(css(".months span")).filter(it => it.width > 0.0)
    expect labels.size >= 5
    for at in 1..labels.size {
      expect labels[at - 1].x + labels[at - 1].width <= labels[at].x
    }
  }
}
