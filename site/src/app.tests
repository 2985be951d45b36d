import test_tabs { css, open_tab, wait }

with test_tabs

test "the method can be read and put away" {
  tab = open_tab("/")
  tab.click("Method")
  expect tab.texts(css("dialog dt")) == ["Price", "Channel", "Volume", "Mix", "Added", "Dropped"]
  tab.press("escape")
  expect tab.count(css("dialog")) == 0
}

test "on a screen that's too short for it, the method opens at its beginning" {
  tab = open_tab("/")
  (width, height) = each((360, 640), (800, 360))
  tab.resize(width, height)
  tab.click("Method")
  wait(1s)
  expect tab.bounding_box(css("dialog h2")).y > tab.bounding_box(css("dialog")).y
}

test "the page, and the amounts in its ranking, fit a phone, a tablet and a desktop" {
  set_time_limit(120s)
  tab = open_tab("/?base=2025-01-01_2026-06-30")
  for width in [360, 1024, 1280] {
    tab.resize(width, 800)
    wait(1s)
    expect not tab.overflows_horizontally(css("html"))
    panel = tab.bounding_box(css(".ranking"))
    cell = tab.bounding_boxes(css(".ranking td:has(.amount)"))[0]
    expect cell.width > 100.0 and cell.x + cell.width <= panel.x + panel.width
  }
}

test "random use doesn't break the page" {
  set_time_limit(120s)
  open_tab("/").run_random_steps(60)
}

test "whatever is colored as a gain has a plus sign, and as a loss a minus" {
  tab = open_tab("/")
  for panel in [".filters", ".result", ".ranking"] {
    for (tone, sign) in [(".up", "+"), (".down", "−")] {
      figures = tab.texts(css("{panel} :is({tone} .amount, .amount{tone}, .percent{tone})"))
      expect not figures.is_empty() and figures.all(it => it.starts_with(sign))
    }
  }
}

test "wherever the focus is, an arrow that's pressed with Alt, Ctrl or Cmd changes no choice" {
  set_time_limit(120s)
  tab = open_tab("/")
  tab.focus("Open a file")

  // That's the page's first control, and this is its last.
  while not tab.is_focused(css("th button", text: "Effect")) {
    for modifier in ["alt", "ctrl", "meta"] {
      for arrow in ["left", "right"] {
        tab.press("{modifier}+{arrow}")
        expect tab.address() == "/"
      }
    }

    tab.press("tab")
  }
}
